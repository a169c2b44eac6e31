# Notes

## Open questions
SPEC.md is a brief, so these were decided without the desk.

- **What do the desk's sheets look like?** No sample was given. They're taken to be plain text, one
  contract to a file, with a few labelled lines among free wording.
- **Which words of a price clause are provisional?** Only those in square brackets that begin
  `[to be fixed`. Guessing where unmarked wording ends could delete a negotiated term.
- **Which shipments are eligible?** The buyer's own, against the fixing's market month, whose
  deadline is on or after the fixing's date. A late fixing is left unassigned for a person to judge.
- **In which unit does a fixing add up exactly?** In tonnes. It's converted once, to the nearest
  kilogram, and nothing is rounded when it's divided.
- **May a later run place the rest of a partly assigned fixing?** No, since that would enter it
  again. A fixing of which nothing was assigned isn't recorded, so it can be given again.

## Rules that must always hold
1. No shipment is fixed beyond its quantity.
2. No shipment is fixed against the wrong market month, or with another buyer's fixing.
3. The earliest deadline is served first, and nothing is left unassigned that could be placed.
4. Assigned and unassigned amounts add up exactly to each fixing.
5. A fixing already recorded is never entered again, even after a crash or once its sheet is filed
   away.
6. Negotiated clauses stay as written.
7. A price clause is completed only when nothing remains open, at the weighted average plus the
   premium.
