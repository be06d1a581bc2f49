# Notes

## Open questions about the spec
None.

## Rules that must always hold
1. Taking a cartridge out and putting it back never uses up a spare, except that an old cartridge may pass
   for a new one where levels and pages can't tell them apart. A level under 70 is never a replacement unless
   enough pages were printed to bring a full cartridge down to it.
2. No order is raised while a compatible, unclaimed spare is in the same building.
3. Cartridges delivered equal those installed, in cupboards, in transit and written off. A void delivery adds
   nothing to that balance, and holds back no order.
4. No spare is promised to two printers, or to one that it doesn't fit.
5. A color that's running out always has a cartridge set aside, on its way or ordered, and never two orders
   waiting to be placed. That includes one that still reads 0 after an hour, and one that has read 1 to 5, until it
   reads over 25.
6. A printer's token reports for that printer and does nothing else. A token that's replaced, or whose printer
   is retired or whose account is removed, stops working, even for a request that was still arriving.
7. An unmeasured cyan, magenta or yellow that reads over 25 has no claim and no raised order after that
   reading.
8. Recording or voiding a delivery that arrived before a count never changes what's in that cupboard.
9. A page count that falls for one reading and comes back adds no pages that weren't printed.
10. A printer that has read 0 for a day never waits on a spare in a cupboard, unless that cupboard is listed
    in `GET /checks` or has been counted since.
11. A replacement is traced to one cartridge at most, and a cartridge to one replacement.
12. A void never reopens an order that another delivery closed, or that a later, standing delivery could have
    closed with a cartridge that it had left over.

## Other rules
**Replacements**
- A level is a replacement if it's at least 25 above the last level that wasn't 0, and either it's at
  least 70 or the pages since the reading just before could have brought a full cartridge down to it.
  That's the printer's last reading, even if it gave a 0 or no level for this color.
- A 0 may only mean that the cartridge is out. It's believed if it's the first level ever seen, or if
  the pages since the report before could have used up what was left. Then 95 or more is a replacement.
- Pages could have caused a fall if they would at three times the rated use. The rating is that of the
  model's first cartridge of that color.
- A fall of 25 points is a swap if the pages since the higher level was first shown can't explain it.
  Only a level 25 above that cartridge's is then a replacement, until one is as high again, or jumps to less than 25
  below it. So a printer has to send true page counts.
- If those pages explain it, but not the ones since the reading just before, it's a swap or a gauge's big step.
- The fullest cartridge that was, or may have been, swapped out is expected until one rise of 25 or more that isn't a
  replacement ends no more than 10 below it. Meanwhile a replacement has to be 25 above it, or read as a new cartridge
  would: 95 or more, or what the pages since the reading just before could bring a full one down to.
- Some gauges do fall in big steps, so the jump after such a fall counts if it reads as new, even if it was
  the old cartridge coming back. An example is 100 at 0, 100 at 2,600, 10 at 2,601, 100 at 2,601 (level at
  page count, rated for 3,000).
- An old cartridge can also pass for a new one under 70. That takes enough pages since the reading before,
  and one that reads 25 higher once it's shaken, or that comes back from a swap that wasn't seen as one (the
  fall was under 25, or the pages explained it). It's likeliest in a color printer, whose black pages count
  for every color. A count corrects the cupboard.
- A doubtful jump uses no spare. It errs the other way for a full cartridge that was out when the
  printer first reported, or after a long silence, and for one from another printer that looks new.
- A replacement uses a spare that fits from the printer's floor, or else one in transit to that floor,
  or else the one that it claimed on another floor. Otherwise it's untraced, and on neither side of the
  balance. It uses no unclaimed spare from another floor, unless a count traces it there.
- It goes by the books as they are when its reading comes in, even if the reading was taken before that
  spare was delivered, or before the printer moved. One that's reported after a count still takes its spare.
- A delivery accounts for its floor's untraced replacements since its `arrived_at`.

**Readings**
- One that's no later than the printer's last is answered with `is_new: false`, and changes nothing.
- A reading's or a delivery's time is refused if it's over five minutes ahead or over a year old.
- A page count that falls counts as no pages. The first count that's back at or above the one from just
  before the fall counts only the pages above that one, for forecasts and replacements alike. That goes for
  each fall, however long ago, so a counter that really was reset loses some pages as it passes its old count.
- Only what's inferred is kept, and not the readings.

**Forecasts and needs**
- A forecast is the pages left over the printer's pace in the last two to four weeks. Pages left go by
  the rating until the color is measured, if README.md's rule for color lets it have a forecast. There's
  none before a day has passed with some printing, or for more than ten years ahead.
- However seldom a printer reports, those weeks are the ones before its latest reading, or all of its readings if
  they cover less. Pages count as spread evenly between two readings, and over each span that an older build saved.
- Pages that are printed while a level stands still use up to one step of the gauge. That's the smallest
  fall that it has ever shown, or 10 points if that's more or it has never fallen.
- When a level falls 25 points or more between two readings, and then rises 25 or more without a replacement,
  that color's pages per cartridge and its gauge's step go back to what they were before the fall. If it was
  unmeasured, it is so again. This holds for black too.
- Only levels above 0 make such a fall or rise. The rise is from the lowest level since the fall, and may take
  several readings. Of several falls, it undoes each whose own lowest level it's 25 above.
- A rise undoes a big fall however long ago that was. So a cyan that really fell from 100 to 70, runs down to
  4 and is then shaken to 35 goes back to what it was before that fall.
- While a color's latest reading has no level, every page since the last reading that gave one, even a 0,
  comes off its pages left, down to none. Once a level is given again, the forecast goes by that. If it had
  already stopped when the service began to count these, they're all the pages since its level last changed.
- A color is running out at 5 points, or within 14 days of its forecast. It stays so until it's above 5
  with a forecast of over 28 days or none. A replacement, a swap or a rise of 25 points is judged afresh.
- But one that has read 1 to 5 stays running out until it reads over 25, and meanwhile no level above 5 measures its
  pages per cartridge. That leaves out one that was already back above 5 when the service began to keep this.
- A 0 is running out if the pages since the level last changed could have emptied it, or if a reading
  an hour later has a 0 or no level, and none in between was above 0.
- This is judged at each reading, so a silent printer starts no need, even once its forecast has passed.
- A need claims, in this order: a spare on its floor, one in transit to its floor, a spare on another
  floor, one in transit to another floor, its own placed order, and any other placed order. All of these
  are within its building. At each step, needs whose last given level is 5 or less, 0 included, go before
  the others. Within each group the oldest goes first, and a need keeps its age when it changes group.
- A printer that takes two types doesn't give up the nearer one to save another's order.
- A claim doesn't lock a spare. If it's moved, written off or used by another printer, the need claims
  another or gets an order.

**Orders and stock**
- An order is for one cartridge. Until it's placed, it's withdrawn if a spare turns up or the need ends.
- A placed order stays with its building, even if its printer moves or retires. A delivery of its type
  anywhere in that building closes it, unless its `arrived_at` is over five minutes before the order was
  raised. If the supplier sends another type, cancel it.
- A placed order never lapses, and a move doesn't close it.
- Moves are only suggested within a building, but staff may make one between buildings.
- "In transit" means between two floors. A cartridge that the supplier has sent isn't on the books until
  the mailroom records it.
- The spares that a count finds missing first account for the untraced replacements that still have that
  cupboard in doubt, one each, oldest first by `replaced_at`. Those are installed and `traced`, and the rest are
  written off. `missing` includes both. A rise is never traced, and a write-off traces nothing.
- A count takes any extra first from that type's moves in transit to that floor, oldest first. Only the rest
  are `found`, and booked as delivered that day.
- A move is listed as in transit until it's ended. Its arrival or loss leaves alone the cartridges that a
  count or a replacement has taken from it, and a loss writes off the others.
- A count stands against a delivery of its type to its floor whose `arrived_at` is before it, even if it
  corrected nothing. That delivery still closes orders and accounts for untraced replacements. Its other
  cartridges are matched with those that counts there have found since, earliest first and each only once,
  and the rest are written off. Counts from before the service began to save them don't stand.
- The balance has a matched cartridge delivered once, though the list of deliveries keeps both the find and
  the whole delivery.
- A spare is stranded if no active printer in its building takes it, even if none ever did.
- A delivery, a move or a write-off has up to 1,000 cartridges, and a count can find up to 1,000 more
  than the floor has or has been sent. A model takes up to 100 types, and its colors can't change.

**Voiding a delivery**
- It takes as many cartridges off the books as the delivery put on. They aren't written off, and it stays listed
  with its quantity. One that's already void, or that a count booked, gets 409.
- Cartridges of one type are alike, so any of its floor's spares will do. So will those that have been written off
  on that floor since its `arrived_at`, or that it brought, and those come off `written_off`.
- The spares go first, unless the cupboard has been counted since its `arrived_at`. Then the written-off ones go
  first, earliest first, so that a mistake which a count has corrected isn't corrected twice.
- If those two together are too few, it gets 409 `too_few_spares`. No replacement or move is ever undone.
- In a cupboard that's been counted since, the spares that it would take stay, as finds of the first such count. They're
  listed as a delivery with `is_found` true and that count's time.
- Cartridges that it was matched with stay on the books as a count's. Every other delivery keeps its matches, with
  the earliest finds that it can have been.
- The finds that a void makes or frees can be matched by any standing late delivery that arrived before their count.
  For one that's already recorded, earliest first, they replace cartridges that it wrote off as it was recorded. No
  other find does that, and no other write-off is replaced.
- If a void takes a late delivery's write-offs, that one gets those that are left of the void one's own. They're what
  a void delivery wrote off, and what was written off from its arrival until its first count.
- A delivery from before the service saved which were late is taken to be so, if all of its cartridges were installed or
  written off at one moment, after a count since it arrived.
- An order that it closed stays `delivered` if a standing delivery that was recorded after it could have closed that
  order, and has closed fewer than it has cartridges. That one has then closed it. The earliest recorded goes first,
  and takes its own floor's orders and then the oldest. A count's find closes none.
- Its other orders are `placed` again. One that was recorded before deliveries could be voided reopens none.
- A void isn't a count, so it only ends a cupboard's doubts if it leaves none there.

**Cupboards to count**
- A cupboard is one type on one floor. Being listed changes no spare, claim or order.
- `empty_printer` lasts while a color that has read 0 for 24 hours or more claims a spare there, and the cupboard
  hasn't been counted since the first of those 0s came in. The hours go by `taken_at`, from that 0 to the
  printer's latest reading, with no level above 0 between. So a printer that reads 0 once and goes silent
  lists nothing.
- An `untraced` replacement puts in doubt each cupboard in its building with a spare that fits, claimed or not.
- An `unexplained_rise` is a level that's at least 25 over the last one above 0, and isn't a replacement, even if
  it's a swapped cartridge coming back. It puts in doubt each cupboard on the printer's floor with a spare that
  fits, or if there's none, each such cupboard in the building.
- Both go by the books as they are when the reading comes in, and a cartridge in transit is in no cupboard.
- A doubt stays with its cupboard, even if the printer moves or retires, or its model stops taking that type.
  It ends for good when that cupboard is counted, whatever is found, or has none left on the books. It doesn't
  follow a spare that's moved.
- Once a replacement is traced, by a count or a late delivery, its doubts end on every cupboard.
- `stale` lasts while a spare there is claimed, and in the last 90 days the cupboard has had no count, no delivery
  that isn't void (by `arrived_at`), and no move to it that's marked as arrived (by `sent_at`). A move from it
  doesn't count.
- Replacements and rises from before the service had this list put nothing in doubt. A 0 from before then is
  taken to have come in at its `taken_at`.
