# Notes

## Open questions about the spec
- **Levels alone can't always tell a new cartridge from one that came back.** The spec says that
  reinserting never uses up a spare, so a doubtful jump uses none. The books may then show a spare
  that's gone, until someone counts that cupboard.
- **What is a cartridge that was never recorded as delivered?** One that's found in a cupboard counts
  as delivered on the day of the count. One that turns up in a printer is listed as untraced, and is
  on neither side of the balance.
- **What is "in transit"?** It's taken to mean on its way between two floors. A cartridge that the
  supplier has sent isn't on the books until the mailroom records it.

## Rules that must always hold
1. Taking a cartridge out and putting it back never uses up a spare.
2. No order is raised while a compatible, unclaimed spare is in the same building.
3. Cartridges delivered equal those installed, in cupboards, in transit and written off.
4. No spare is promised to two printers, or to one that it doesn't fit.
5. A printer that's running out always has a cartridge set aside, on its way or ordered, and never
   two orders waiting to be placed for one color.
6. A printer's token reports for that printer and does nothing else, and stops working when the
   printer is retired.
