# Notes

## Rules that must always hold
README.md's limits say where the program is known to fall short of these.

1. No shipment is fixed beyond its quantity, which is its loaded weight once it's loaded. Unless
   it's priced flat, its fixed tonnes less those released, its odd balance and its open tonnage add
   up exactly to that.
2. No shipment is fixed against the wrong market month, with another buyer's fixing, or if it's
   priced flat.
3. No run assigns a tonne of a fixing that names a shipment to any other. One that names none goes
   by deadline alone, earliest first, and no room is kept for a later one that names a shipment.
   Nothing is left unassigned that an eligible shipment has room for.
4. Assigned and unassigned amounts add up exactly to each fixing. No tonne is lost or counted twice,
   even after a line is raised, tonnes are released or a sheet is filed away.
5. Once any of a fixing is assigned, it's remembered in full, and no run enters it or its released
   tonnes again. That holds after a crash, once its sheet is filed away, and if it was only written
   by hand. A fixing that's wholly unassigned isn't kept, so it can be given again.
6. Negotiated clauses stay as written.
7. A price clause is completed at the weighted average plus the premium, and only when nothing under
   it remains open and each of its shipments that has a tolerance is loaded or priced flat.
8. Each clause that the program completed has to be right by itself. If it's wrong for a fully fixed
   shipment, every run says so. No other clause or shipment's price excuses it.
9. Every line of one fixing has the same buyer, date, month and price, even on a sheet that's filed
   away.

## Other rules

### Fixings
- Fixings of one date are taken in the file's order. Equal deadlines go by contract number, compared
  as text, and then by order in the sheet. A fixing on the day of the deadline is in time.
- A named shipment that's priced flat has nothing more open, and one that's filed away gets "no
  sheet has the named shipment".
- A fixing that's given again is reported again, whatever shipment it now names, and its remainder
  still gives exit code 1. So is one that a run finishes for an interrupted one. Otherwise a
  remainder is only in the register.

### Lines that are written by hand
- A hand-written `Fixed:` line counts, even if it's dated after the deadline. Until a fixings file
  lists its id, the register has it as `unlisted`, and follows any correction to it. If its
  shipment's name has gone, it counts as renamed only if the same line is new to another shipment on
  that sheet.
- A raised line may use tonnes that the day's weights release from the fixing's other lines, but not
  from a raised one. It's refused if the sheet's `Buyer:` is no longer the one that the register has
  for the fixing.
- A line's buyer is its sheet's `Buyer:`, or the register's once the sheet is filed away. Changing
  `Buyer:` is refused if it leaves one fixing's lines with two buyers, whether or not it's listed.

### Weights
- Until a shipment is loaded, its quantity is exact, so one open kilogram keeps the clause
  provisional. One with a tolerance of 0% still waits for its loaded weight.
- Both ends of a tolerance are inside it, and nothing is rounded in a weight's favor. In the weights
  file, a number with no unit is in MT.
- Among fixings of one date, tonnes are released from the bottom line up. A sheet's
  `Released fixing:` lines have to be just those that are due, in any order.
- An odd balance is looked for before the day's fixings and after each one, so a hand-written line
  or a new factor can bring it about too. An `Odd balance:` on a sheet has to add up, but isn't
  compared with a lot.
- A `Loaded weight:` that's written by hand counts. It, `Released fixing:` and `Odd balance:` are
  refused on a flat shipment, outside the shipments, or if they're indented further than
  `Quantity:`.
- A `Loaded weight:` that begins with a price in `USD/MT`, as a completed clause may, is negotiated
  wording. So is an `Odd balance:` that isn't just a tonnage, and a `Released fixing:` that hasn't
  just a tonnage after its semicolon.
- A weight that's given again is reported with its releases, even after its sheet is filed away.
  They still give exit code 1, even if they've been placed since.
- A run finishes and reports an interrupted run's weights, whether or not it's given them. But if a
  pending `Fixed:` line has to go above the others, and that would change what a new weight
  releases, the weight is refused until a run without it has written the line.

### Price clauses
- A price clause that follows a blank line doesn't belong to the shipment above. It covers the whole
  contract, so it waits for every shipment.
- The final price uses the factor that's supplied on the run that completes the clause. From then
  on, its figure is right at the factor in its own brackets, or at the one that a run is given.
- A contract's completed clause that names no shipment is the price of them all, even of one that's
  added later with a clause of its own. One that names its shipments says nothing of a later one.
- "Flat" has to be the next word after `USD/MT`, though a comma or a `(` may come between. If a
  shipment has several `Price:` clauses, one flat one is enough, unless another is provisional.
- A clause such as `400 USD/MT flat for any excess, and otherwise [to be fixed]` doesn't become flat
  when the program completes it.

### Reading
- Names, ids, labels and units match whatever their capitals. Names and labels also ignore extra
  spaces, but nothing else: "Golden Mills" isn't "Golden Mills Ltd".
- A point is always the decimal mark, and commas only separate thousands. Dates are written as
  2027-02-25 or 25 Feb 2027. Halves round up.
- So that the arithmetic fits, tonnages go up to a billion, and prices, premiums and factors up to
  a million. A number with too many decimals is refused: tonnes on a sheet have 3, cents 4, dollars
  per tonne 2, and factors and a fixing's quantity 8.
- A figure is blank if it's empty or just `-`, `_` or `.`, with nothing indented under it. `none`
  is a blank average, but as an open tonnage it means 0 MT.
- Any mistake in any input refuses the whole run. That includes an id that's listed twice or is
  recorded with other details, two sheets for one contract, a final price that isn't above zero,
  an average price with no `Fixed:` line, and a figure that's indented further than `Quantity:`,
  even on a flat shipment.
- So that a mistyped label can't hide a shipment or a fixing, a sheet is refused if it has a
  `Market month:` with a month or a `Fix by:` with a date outside the shipments, or a fixing's
  `; date; tonnes; month; price` on a line that isn't labelled `Fixed:`.
- Subfolders, and files whose names begin with `.` or `~`, are ignored. A sheet that's a link is
  refused.

### Saving
- If a shipment's closing "as follows:" is itself indented under `Fix by:`, new lines go just above
  `Fix by:`, since going below it would break rule 6.
- A second run on the same folder waits for the first. If a person saves a sheet that a run is
  about to change, the run stops with exit code 3 and keeps their edit. An edit in the instant
  before the sheet is replaced can't be seen.
