# Reviews

## 2027-01-07, at 7f967d7
Three bugs were seen in the built program. No code was changed.

**Tried, and found sound:** 1,500 random five-day desks against a separate model, with names,
tolerances, releases and odd balances. 12,000 random sheet layouts, of which 8,114 were accepted and
run for four days, with no panic and no change on a repeat. Six runs at once, and 60 kills at random
moments. The largest numbers, odd dates, odd CSV headers, links, a register cut in mid-row, the
register as the fixings file, a copied sheet, and two contracts in one file. 10,000 fixings with a
register of 200,000 rows took 3 s. A power cut and an edit during a run weren't tried.

In the cases below, the factors are `MT,36.7437` and `lots,5000`, and the sheet is S-1, for Mills.
Unless it says otherwise, each shipment is 5,000 MT against March 2027 at +85 c/bu, with its own
`Price: [to be fixed]`. Feb is due on 29 Jan 2027 and Mar on 25 Feb. Fixings are Mills's, dated
2027-01-07, for March 2027 at 1000 c/bu.

### Bugs
1. **A wrong price in a shipment's clause is never reported if the contract has a clause too.**
   - Input: Feb and Mar, with `Price: [to be fixed for each shipment]` above them. Run F-1 for
     5000 MT, which completes Feb's clause at 398.67 USD/MT. Correct Feb's premium to `+60 c/bu`,
     and run with no fixings. Then run F-2 for 5000 MT.
   - Right: `PRICE NOT WRITTEN` for Feb at 389.48 USD/MT, with exit code 1, as happens without the
     contract's clause. NOTES.md says that every run reports a fully fixed shipment whose clause
     has a price "that a correction has made wrong".
   - Seen: exit code 0 and no warning, on those runs and later. The sheet ends with 389.48 for Feb
     in the contract's clause and 398.67 in Feb's own, which is 45,950 USD too much.
2. **Released tonnes can't be placed on a shipment that has some of the same fixing.** That's the
   usual case, since the latest fixing on a cargo is the one that spilled onto the next.
   - Input: Feb is `5,000 MT, 10% more or less`. Run F-1 for 6000 MT, so that Mar gets 1,000. Load
     Feb at 4600, which releases 400 MT. As README.md says, clear Mar's open tonnage, and write
     `Fixed: F-1; 2027-01-07; 400 MT; March 2027; 1000 c/bu` on it.
   - Right: Mar has 3,600 MT open and F-1 has no remainder. README.md and the weights ticket both
     say that released tonnes can be placed by hand on another shipment.
   - Seen: the whole run is refused, with "F-1 is on the shipment twice". Raising Mar's existing
     line to 1,400 MT is refused too, with "its line differs". It works only if the register's rows
     are also edited, which neither the messages nor README.md's steps for placing tonnes mention.
   - A named fixing meets the same refusal. Name Feb for 5400 MT, and then load Feb at 5400. The
     report says to place 400 MT by hand, but they can't go on the cargo that the buyer named,
     which has just 400 MT open.
3. **A wrong price in a contract's clause is missed if one shipment's name begins another's.** It
   also needs their right prices to be equal.
   - Input: one `Price: [to be fixed]` above `Cargo I` at +85 c/bu and `Cargo II` at +60 c/bu, which
     have no clauses of their own. Run F-1 for 10000 MT. Correct Cargo I's premium to `+60 c/bu`,
     and run with no fixings.
   - Right: `PRICE NOT WRITTEN` for Cargo I at 389.48 USD/MT, by the same rule as in bug 1.
   - Seen: "No sheet needed changing." and exit code 0. The clause still has 398.67 for Cargo I.

### For the owner to decide
Most of these follow from limits that README.md or NOTES.md gives. Each was tried, and ends with exit
code 0 and no warning.

1. **A tolerance on its own line is ignored.** With `10% more or less` indented under
   `Quantity: 5,000 MT`, the clause is completed before loading. A weight of 4600 is then refused.
2. **Headings that are nearly right name no cargo.** Under `contract,shipment`, as in the weights
   file, a fixing for Mar goes to Feb. So it does with underscores, doubled spaces or no-break spaces.
3. **Adding a name to a recorded fixing does nothing.** F-1 is on Feb, and is given again for Mar.
   It's "already recorded". If it was still pending, that run even writes it on Feb.
4. **A fixing of which nothing was assigned is forgotten,** despite rule 9 in NOTES.md. A late F-1
   for 500 MT that's then placed by hand as 5,000 MT is accepted, and leaves Mar fully fixed.
5. **A lost register isn't noticed.** If it's deleted, or cut at the end of a row, a filed-away
   sheet's fixing is entered again when it's given again.
6. **Some flat cargoes take fixings.** `Price: USD 400/MT flat` does. So does
   `Price: 400 USD/MT flat, freight [to be fixed later]`, whose freight becomes 398.67 USD/MT.
7. **Some negotiated wording is taken for the sheet's own lines.** A `Price: [to be fixed by
   arbitration]` that's level with `Washout:`, above the shipments, gets the cargo's price. A whole
   shipment that's indented under "Buyer's option, not yet declared:" takes fixings.
8. **Other wrong prices stay in a completed clause.** One is a price from a wrong factor (427.14
   from 39.368), after the factor is corrected. Others are 398.67 retyped as 389.67, and the old
   price on a shipment that's been reopened.
9. **Renumbering a contract and renaming its shipment together hides a remainder.** 5,000
   unassigned tonnes count as placed.
10. **Changing `Buyer:` keeps the old buyer's fixings,** which then go into the new buyer's price.
11. **Ditto marks lose a fixing.** If two rows in turn have a bare `"` in a notes column, CSV reads
    the second row as part of the first one's note. That fixing is neither entered nor reported.
