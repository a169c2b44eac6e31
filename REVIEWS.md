# Reviews
Each review is as it was written. Of their bugs, only the second review's 3 and 5 are still open.
README.md gives the limit on typed prices that remains of its bug 4.

## 2027-01-07, at 7f967d7
Three bugs were seen in the built program. No code was changed.

**Tried, and found sound:** 1,500 random five-day desks against a separate model, with names,
tolerances, releases and odd balances. 12,000 random sheet layouts, of which 8,114 were accepted and
run for four days, with no panic and no change on a repeat. Six runs at once, and 60 kills at random
moments. The largest numbers, odd dates, odd CSV headers, links, a register cut in mid-row, the
register as the fixings file, a copied sheet, and two contracts in one file. 10,000 fixings with a
register of 200,000 rows took 3 s. A power cut and an edit during a run weren't tried.

In the cases below, the factors are `MT,36.7437` and `lots,5000`, and the sheet is S-1, for Mills.
Unless it says otherwise, each shipment is 5,000 MT against March 2027 at +85 c/bu, with its own
`Price: [to be fixed]`. Feb is due on 29 Jan 2027 and Mar on 25 Feb. Fixings are Mills's, dated
2027-01-07, for March 2027 at 1000 c/bu.

### Bugs
1. **A wrong price in a shipment's clause is never reported if the contract has a clause too.**
   - Input: Feb and Mar, with `Price: [to be fixed for each shipment]` above them. Run F-1 for
     5000 MT, which completes Feb's clause at 398.67 USD/MT. Correct Feb's premium to `+60 c/bu`,
     and run with no fixings. Then run F-2 for 5000 MT.
   - Right: `PRICE NOT WRITTEN` for Feb at 389.48 USD/MT, with exit code 1, as happens without the
     contract's clause. NOTES.md says that every run reports a fully fixed shipment whose clause
     has a price "that a correction has made wrong".
   - Seen: exit code 0 and no warning, on those runs and later. The sheet ends with 389.48 for Feb
     in the contract's clause and 398.67 in Feb's own, which is 45,950 USD too much.
2. **Released tonnes can't be placed on a shipment that has some of the same fixing.** That's the
   usual case, since the latest fixing on a cargo is the one that spilled onto the next.
   - Input: Feb is `5,000 MT, 10% more or less`. Run F-1 for 6000 MT, so that Mar gets 1,000. Load
     Feb at 4600, which releases 400 MT. As README.md says, clear Mar's open tonnage, and write
     `Fixed: F-1; 2027-01-07; 400 MT; March 2027; 1000 c/bu` on it.
   - Right: Mar has 3,600 MT open and F-1 has no remainder. README.md and the weights ticket both
     say that released tonnes can be placed by hand on another shipment.
   - Seen: the whole run is refused, with "F-1 is on the shipment twice". Raising Mar's existing
     line to 1,400 MT is refused too, with "its line differs". It works only if the register's rows
     are also edited, which neither the messages nor README.md's steps for placing tonnes mention.
   - A named fixing meets the same refusal. Name Feb for 5400 MT, and then load Feb at 5400. The
     report says to place 400 MT by hand, but they can't go on the cargo that the buyer named,
     which has just 400 MT open.
3. **A wrong price in a contract's clause is missed if one shipment's name begins another's.** It
   also needs their right prices to be equal.
   - Input: one `Price: [to be fixed]` above `Cargo I` at +85 c/bu and `Cargo II` at +60 c/bu, which
     have no clauses of their own. Run F-1 for 10000 MT. Correct Cargo I's premium to `+60 c/bu`,
     and run with no fixings.
   - Right: `PRICE NOT WRITTEN` for Cargo I at 389.48 USD/MT, by the same rule as in bug 1.
   - Seen: "No sheet needed changing." and exit code 0. The clause still has 398.67 for Cargo I.

### For the owner to decide
Most of these follow from limits that README.md or NOTES.md gives. Each was tried, and ends with exit
code 0 and no warning.

1. **A tolerance on its own line is ignored.** With `10% more or less` indented under
   `Quantity: 5,000 MT`, the clause is completed before loading. A weight of 4600 is then refused.
2. **Headings that are nearly right name no cargo.** Under `contract,shipment`, as in the weights
   file, a fixing for Mar goes to Feb. So it does with underscores, doubled spaces or no-break spaces.
3. **Adding a name to a recorded fixing does nothing.** F-1 is on Feb, and is given again for Mar.
   It's "already recorded". If it was still pending, that run even writes it on Feb.
4. **A fixing of which nothing was assigned is forgotten,** despite rule 9 in NOTES.md. A late F-1
   for 500 MT that's then placed by hand as 5,000 MT is accepted, and leaves Mar fully fixed.
5. **A lost register isn't noticed.** If it's deleted, or cut at the end of a row, a filed-away
   sheet's fixing is entered again when it's given again.
6. **Some flat cargoes take fixings.** `Price: USD 400/MT flat` does. So does
   `Price: 400 USD/MT flat, freight [to be fixed later]`, whose freight becomes 398.67 USD/MT.
7. **Some negotiated wording is taken for the sheet's own lines.** A `Price: [to be fixed by
   arbitration]` that's level with `Washout:`, above the shipments, gets the cargo's price. A whole
   shipment that's indented under "Buyer's option, not yet declared:" takes fixings.
8. **Other wrong prices stay in a completed clause.** One is a price from a wrong factor (427.14
   from 39.368), after the factor is corrected. Others are 398.67 retyped as 389.67, and the old
   price on a shipment that's been reopened.
9. **Renumbering a contract and renaming its shipment together hides a remainder.** 5,000
   unassigned tonnes count as placed.
10. **Changing `Buyer:` keeps the old buyer's fixings,** which then go into the new buyer's price.
11. **Ditto marks lose a fixing.** If two rows in turn have a bare `"` in a notes column, CSV reads
    the second row as part of the first one's note. That fixing is neither entered nor reported.

## 2027-01-07, second review, at 153ae16
Six more bugs were seen in the built program. No code was changed, so the three above are still open.
This review looked mostly at hand-written lines, README.md's corrections, and trouble during a run.

**Tried, and found sound:** 1,500 random three-day desks, with 2,374 runs stopped by a full disk, an
I/O error or a kill at a chosen write. Each went straight on to the next day, and ended with the same
lines as a desk with no faults. Each file is synced before its rename, and the folder after, though
no real power cut was tried. Six kinds of edit during a run lost nothing (but see gap 8). The steps
for a wrong weight and for renumbering work. So do odd file names, file modes, a pipe for the
fixings, and ids and names that need quoting. Ragged rows and repeated columns are refused. 2,000
shipments under one clause took 1 s, as did 10,000 lines on one shipment, and listing 20,000
hand-written fixings took 4 s.

The cases have the same defaults as in the first review. "H-1's line" is
`Fixed: H-1; 2027-01-05; 5,000 MT; March 2027; 1000 c/bu`, written by hand.

### Bugs
1. **A filed-away, hand-written fixing is entered again if its contract gets a new sheet.**
   - Input: Feb has H-1's line. Run with no fixings, and file the sheet away. Add a new sheet for
     S-1 with just Mar, as for an extra cargo, and run. Then give H-1 in a fixings file.
   - Right: H-1 is already recorded, or the run is refused, as it is if H-1 was listed before the
     filing. That's rule 5, and README.md says that it's proved of hand-written fixings. Nobody
     deleted the line, and the new sheet has no Feb.
   - Seen: the second run drops H-1 from the register, and says "No sheet needed changing." The third
     enters all 5,000 MT on Mar and completes its clause. Both give exit code 0.
2. **One id is accepted with two prices, dates or buyers, if no fixings file has listed it.**
   - Input: Feb is `5,000 MT, 10% more or less`, and has H-1's line. Load it at 4600, which releases
     400 MT. Place those on Mar, but type 1100 c/bu for 1000. Run, and then run F-2 for 4600 MT.
   - Right: refused, as it is once H-1 has been listed. NOTES.md refuses an id that "is recorded with
     other details", and the register has H-1 at 1000 c/bu.
   - Seen: exit code 0, and Mar is completed at 401.61 USD/MT for 398.67, or 14,700 USD too much.
     H-1 is also accepted on Mills's sheet and another buyer's at once, against rule 2.
3. **Restoring a sheet as README.md says can change its releases and its final price.**
   - Input: S-1 has just Feb. Run F-1 for 6000 MT. Add S-2, with Mar as `5,000 MT, 10% more or less`,
     and run F-2 for 4000 MT at 1100 c/bu. Place F-1's other 1,000 MT on Mar, below F-2's line, and
     load Mar at 4600. That releases 400 MT of F-1, and completes the clause at 430.62 USD/MT. Now
     save the first copy of S-2 over it, make its two fixings' rows `pending`, and give the weight.
   - Right: the same release and price, since no trade or weight has changed, and the register has
     that release. Rule 11 says that no run enters a released tonne again.
   - Seen: F-1's 400 MT count as fixed again, and 400 MT of F-2 are released. The clause has 427.43,
     which is 14,674 USD less. The report calls the weight "already recorded", and gives the new
     release with exit code 1, but doesn't say that anything differs from before.
4. **A correction goes unreported once a price has been typed in,** which is one of README.md's two
   ways to clear `PRICE NOT WRITTEN`.
   - Input: run F-1 for 5000 MT on Feb. Change its premium to `+60 c/bu`, run, and type the reported
     389.48 over 398.67. Then find that +85 was right after all, put it back, and run.
   - Or: Feb at +85 and Mar at +60 have only the contract's clause, which is typed as
     `Price: 398.67 USD/MT for Feb and 389.48 USD/MT for Mar`. Run F-1 for 10000 MT. Then correct
     Feb's premium to +60, or swap the two premiums, and run.
   - Right: `PRICE NOT WRITTEN` for Feb, by NOTES.md's rule on a price "that a correction has made
     wrong".
   - Seen: "No sheet needed changing." and exit code 0, with Feb's price out by 45,950 USD.
5. **A mislabelled fixing is missed if anything follows its price.**
   - Input: Feb has no open tonnage yet, and has
     `Fixing: H-1; 2027-01-05; 1,000 MT; March 2027; 1020 c/bu.` Run F-1 for 5000 MT.
   - Right: refused, as it is without the full stop. NOTES.md refuses a fixing's details on a line
     that isn't labelled `Fixed:`.
   - Seen: Feb takes all 5,000 MT on top of H-1's 1,000, and is completed at 398.67 with exit code 0.
     The same happens with `(by phone)` after the price.
6. **Changing the capitals of a shipment's name raises a false alarm.**
   - Input: Feb at +85 and Mar at +60 have only the contract's `Price: [to be fixed]`. Run F-1 for
     10000 MT. Retype `Shipment: Feb` as `Shipment: FEB`, and run.
   - Right: exit code 0, since names match whatever their capitals, and the clause is right.
   - Seen: `PRICE NOT WRITTEN` for 398.67 USD/MT, which the clause already has, and exit code 1.

### For the owner to decide
Each was tried. All but the last end with exit code 0 and no warning.

1. **Only a shipment's own `Premium:` line counts.** `Premium: +60 c/bu` under "Amendment", below
   the shipments, is ignored. So is `plus 5 USD/MT for non-GMO`, indented under the premium. Either
   way the clause is completed at 398.67.
2. **A tolerance on the contract's `Quantity:`,** above the shipments, is ignored too, as in the
   first review's gap 1.
3. **An old copy of a sheet cancels a hand-written fixing** that no file has listed. H-1 leaves the
   register, and the next fixing takes its 5,000 MT. README.md says so, but the report doesn't.
4. **A changed factor isn't noticed.** With a third column for notes, the row `lots,5,000` is read
   as 5 bushels, so 20 lots are entered as 2.722 MT. Given again with the factor corrected, they're
   "already recorded" at 2.722 MT. And if `MT` becomes 36.74 between two shipments' last fixings,
   Feb has 398.67 in its own clause and 398.63 in the contract's.
5. **A second `--loaded` replaces the first,** so the first file's weights are never applied.
6. **Some negotiated wording is lost or cut,** as README.md warns. `[to be fixed, but not above
   950 c/bu]` is completed at 1000 c/bu, and the cap is deleted. After `Price: [to be fixed],
   adjusted as follows:`, the new lines come between the clause and its list.
7. **Some wording is taken for a weight or a flat price.** `Loaded weight: 4,500 MT`, with "at
   least, or deadfreight is due" indented under it, loads the cargo and lets its clause be completed.
   `Price: 31.25 USD/MT flat premium over March futures, to be fixed by buyer` counts as priced flat,
   so its fixing goes to a later cargo.
8. **An edit during a run can block the desk.** F-1 for 6000 MT is being entered while someone adds
   a 100 MT `Fixed:` line, or `Loaded weight: 4,600 MT`, to Feb. The run stops, and says "run again
   to finish". But that's refused, since the pending 5,000 MT no longer fit, and neither the message
   nor README.md says how to go on.
