# Notes

## Open questions
None.

## Rules that must always hold
1. No shipment is fixed beyond its quantity. Once it's loaded, that's its loaded weight, and tonnes
   that were released don't count as fixed.
2. No shipment is fixed against the wrong market month, or with another buyer's fixing.
3. The earliest deadline is served first, unless the fixing names a shipment. Nothing is left
   unassigned that an eligible shipment has room for.
4. Assigned and unassigned amounts add up exactly to each fixing, even after a line is raised.
5. A fixing already recorded is never entered again, even after a crash, once its sheet is filed
   away, or if it was only written by hand.
6. Negotiated clauses stay as written.
7. A price clause is completed only when nothing remains open, at the weighted average plus the
   premium.
8. No fixing goes to a shipment that's priced flat.
9. Every fixing that a run has seen is remembered in full, and no tonne of it is counted twice.
10. A loaded shipment's fixed tonnes less those released, its odd balance and its open tonnage add
    up exactly to its loaded weight.
11. No released tonne is lost, counted twice or entered again by a run, even once its sheet is filed
    away.
12. No clause gets the price of a shipment with a tolerance before it's loaded.
13. No run assigns a tonne of a fixing that names a shipment to any other shipment.
14. A fixing that names none goes by deadline alone. No room is kept for a later one that names a
    shipment.
15. Each clause that the program completed has to be right by itself. If it's wrong for a fully
    fixed shipment, every run says so. No other clause or shipment's price excuses it.
16. Every line of one fixing has the same buyer, date, month and price, even on a sheet that's filed
    away.

## Other rules
- A shipment is eligible only if it's the buyer's own, and against the fixing's market month. If the
  fixing names a shipment, it has to be that one, whatever its deadline. If not, it has to be loaded
  or have its deadline on or after the fixing's date. Any other late fixing is left unassigned for a
  person to judge.
- The shipment that a fixing names isn't one of its details, and the register doesn't keep it. A
  recorded fixing that's given again with another name, or none, stays where it is and is reported
  as already recorded.
- A fixing that names another buyer's shipment, or one against another market month, stays wholly
  unassigned with that reason. It doesn't refuse the run.
- A named shipment that's priced flat has nothing more open, and one that's filed away counts as
  not in the folder.
- A fixing adds up exactly in tonnes. It's converted once, to the nearest kilogram, and nothing is
  rounded when it's divided.
- A later run never places the rest of a partly assigned fixing, since that would enter it again. A
  fixing of which nothing was assigned isn't recorded, so it can be given again.
- A raised line needs room on its sheet as that stands, before the day's weights. It may use tonnes
  that those release from the fixing's other lines, but not from a raised one. It's refused if the
  sheet's `Buyer:` is no longer the one that the register has for the fixing.
- A price clause that follows a blank line doesn't belong to the shipment above. It covers the whole
  contract, so it waits for every shipment.
- Fixings are taken oldest first, and in the file's order within a day.
- Equal deadlines go by contract number, compared as text, and then by order in the sheet.
- Names, ids, labels and units match whatever their capitals. Names and labels also ignore extra
  spaces, but nothing else: "Golden Mills" isn't "Golden Mills Ltd".
- A point is always the decimal mark, and commas only separate thousands. Dates are written as
  2027-02-25 or 25 Feb 2027. Halves round up.
- So that the arithmetic fits, tonnages go up to a billion, and prices, premiums and factors up to
  a million. A number with too many decimals is refused: tonnes on a sheet have 3, cents 4, dollars
  per tonne 2, and factors and a fixing's quantity 8.
- Until a shipment is loaded, its quantity is exact, so one open kilogram keeps the clause
  provisional. One with a tolerance, even of 0%, also waits for its loaded weight.
- A weight has to be within the tolerance, ends included, and nothing is rounded in its favor. In
  the weights file, a number with no unit is in MT.
- Tonnes fixed beyond the weight are released, latest fixing first: by date, and within a date from
  the bottom line up. A sheet's `Released fixing:` lines have to be just those, in any order.
- A loaded shipment with something fixed, and half a lot or less open, gets an odd balance. That's
  looked at before the day's fixings and after each one, so a hand-written line or a new factor can
  bring it about too. An `Odd balance:` on a sheet has to add up, but isn't compared with a lot.
- A `Loaded weight:` that begins with a price in `USD/MT`, as a completed clause may, is negotiated
  wording, like one that doesn't begin with a digit. So is an `Odd balance:` that isn't just a
  tonnage, and a `Released fixing:` that hasn't just a tonnage after its semicolon.
- A `Loaded weight:` that's written by hand counts. The three lines are refused on a flat shipment,
  outside the shipments, or if they're indented further than `Quantity:`.
- The register remembers each weight, so one that's given again is reported as recorded even after
  its sheet is filed away. Its releases still give exit code 1, even if they've been placed since.
- A run finishes and reports an interrupted run's weights, whether or not it's given them. But if a
  pending `Fixed:` line has to go above the others, and that would change what a new weight
  releases, the weight is refused until a run without it has written the line.
- The final price uses the factor that's supplied on the run that completes the clause. A completed
  clause is never rewritten, even if the shipment is reopened by hand.
- "Flat" has to be the next word after `USD/MT`, though a comma or a `(` may come between. If a
  shipment has several `Price:` clauses, one flat one is enough, unless another is provisional.
- A clause such as `400 USD/MT flat for any excess, and otherwise [to be fixed]` isn't flat, and
  doesn't become so when the program completes it.
- A figure that's indented further than `Quantity:` is refused on a flat shipment too.
- A price clause with no provisional wording is left alone. The program's wording is judged by its
  figure, which is right at today's factor or at the one in its own brackets.
- A contract's completed clause that names no shipment is the price of them all, even of one that's
  added later with a clause of its own. One that names its shipments says nothing of a later one.
- Any mistake in any input refuses the whole run. That includes an id that's listed twice or is
  recorded with other details, two sheets for one contract, a final price that isn't above zero,
  an open tonnage that isn't the quantity less the `Fixed:` lines, and an average price with no
  `Fixed:` line.
- So that a mistyped label can't hide a shipment or a fixing, a sheet is refused if it has a
  `Market month:` with a month or a `Fix by:` with a date outside the shipments, or a fixing's
  `; date; tonnes; month; price` on a line that isn't labelled `Fixed:`.
- If a shipment's closing "as follows:" is itself indented under `Fix by:`, new lines go just above
  `Fix by:`, since going below it would break rule 6.
- A figure is blank if it's empty or just `-`, `_` or `.`, with nothing indented under it. `none`
  is a blank average, but as an open tonnage it means 0 MT.
- A `Fixed:` line that's written by hand counts, even if it's dated after the deadline. Until a
  fixings file lists its id, the register has it as `unlisted`, and follows any correction to it.
  If its shipment's name has gone, it counts as renamed only if the same line is new to another
  shipment on that sheet. One line can't stand for two.
- A line's buyer is its sheet's `Buyer:`, or the register's once the sheet is filed away. Changing
  `Buyer:` is refused if it leaves one fixing's lines with two buyers, whether or not it's listed.
- A fixing that's given again is reported again, and its remainder still gives exit code 1. So is
  one that a run finishes for an interrupted one. Otherwise a remainder is only in the register.
- Subfolders, and files whose names begin with `.` or `~`, are ignored. A sheet that's a link is
  refused.
- A second run on the same folder waits for the first. If a person saves a sheet that a run is
  about to change, the run stops with exit code 3 and keeps their edit. An edit in the instant
  before the sheet is replaced can't be seen.
