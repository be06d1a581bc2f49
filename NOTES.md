# Notes

## Open questions about the spec
None.

## Rules that must always hold
1. Taking a cartridge out and putting it back never uses up a spare, except that an old cartridge may pass
   for a new one where levels and pages can't tell them apart. A level under 70 is never a replacement unless
   enough pages were printed to bring a full cartridge down to it.
2. No order is raised while a compatible, unclaimed spare is in the same building.
3. Cartridges delivered equal those installed, in cupboards, in transit and written off. A void delivery adds
   nothing to that balance, and holds back no order.
4. No spare is promised to two printers, or to one that it doesn't fit.
5. A color that's running out always has a cartridge set aside, on its way or ordered, and never two orders
   waiting to be placed. That includes one that still reads 0 after an hour, and one that has read 1 to 5, until it
   reads over 25.
6. A printer's token reports for that printer and does nothing else. A token that's replaced, or whose printer
   is retired or whose account is removed, stops working, even for a request that was still arriving.
7. An unmeasured cyan, magenta or yellow that reads over 25 has no claim and no raised order after that
   reading.
8. Recording or voiding a delivery that arrived before a count never changes what's in that cupboard.
9. A page count that falls for one reading and comes back adds no pages that weren't printed.
10. A printer that has read 0 for a day never waits on a spare in a cupboard, unless that cupboard is listed
    in `GET /checks` or has been counted since.
11. A replacement is traced to one cartridge at most, and a cartridge to one replacement.
12. A void never reopens an order that another delivery closed, or that a later, standing delivery could have
    closed with a cartridge that it had left over.

## Other rules
README.md defines a cupboard, pages that *explain* a fall, and a level that *reads as new*.

**Readings**
- One that's no later than the printer's last is answered with `is_new: false`, and changes nothing.
- A reading's or a delivery's time is refused if it's over five minutes ahead or over a year old.
- A page count that falls counts as no pages. The first count that's back at or above the one from just
  before the fall counts only the pages above that one. That goes for each fall, however long ago, so a counter that
  really was reset loses some pages as it passes its old count.
- Only what's inferred is kept, and not the readings.
- A color's rating is that of its model's first cartridge of that color.

**Replacements**
- A replacement has to be at least 25 above the last level that wasn't 0, or else 95 or more after a cartridge has run
  dry. It also has to be 25 above a cartridge that was surely swapped out. Such a level counts if it reads as new, or if
  it's at least 70 and 25 above any cartridge that's expected back. No other does.
- The reading just before is the printer's last, even if it gave a 0 or no level for this color.
- A 0 may only mean that the cartridge is out. It has run dry if that's the first level ever seen, or if the reading
  just before had a level above 0, and the pages since then explain its fall.
- A cartridge was surely swapped out if the level falls 25 or more, and the pages since its level was first shown don't
  explain that. This is forgotten once a level is as high again, or rises 25 or more to less than 25 below it.
- It may have been swapped out if the pages since the reading just before don't explain that fall. The fullest that was
  or may have been is expected back, until one rise of 25 or more that isn't a replacement ends no more than 10 below it.
- A replacement uses a spare that fits from the printer's floor, or else one in transit to that floor, or else the one
  that it claimed on another floor. Otherwise it's untraced, and on neither side of the balance.
- It goes by the books as they are when its reading comes in, even if the reading was taken before a delivery, a count
  or the printer's move.
- A delivery accounts for its floor's untraced replacements since its `arrived_at`.

**Forecasts**
- A forecast is the pages left over the printer's pace. There's none before a day has passed with some printing, or for
  more than ten years ahead, and `runs_out_at` is then null.
- The pace is that of the two to four weeks before the latest reading, or of all the readings if they cover less. Pages
  count as spread evenly between two readings.
- Pages left go by the rating until the color is measured. It is once a cartridge has been seen to fall 10 points, over
  more than a twentieth of its rated pages, and that carries over to later cartridges. While a cartridge that has read
  1 to 5 hasn't read over 25, no level above 5 measures it.
- Pages that are printed while a level stands still use up to one step of the gauge. That's the smallest
  fall that it has ever shown, or 10 points if that's more or it has never fallen.
- A fall of 25 or more between two readings is undone by a rise of 25 or more without a replacement, however much later.
  The color's pages per cartridge and its gauge's step then go back to what they were before the fall, even to unmeasured.
- Only levels above 0 make such a fall or rise. The rise is from the lowest level since the fall, and may take
  several readings. Of several falls, it undoes each whose own lowest level it's 25 above.
- While a color's latest reading has no level, every page since the last reading that gave one, even a 0, comes off its
  pages left, down to none.

**Needs and claims**
- Besides rule 5's cases, a color is running out within 14 days of its forecast. It stays so until it has a forecast of
  over 28 days or none. A replacement, a swap or a rise of 25 points is judged afresh.
- A 0 of any color is running out if the pages since the level last changed explain it, or if a reading an hour later
  has a 0 or no level, and none in between was above 0.
- This is only judged at a reading, so a silent printer starts no need.
- A need claims, in this order: a spare on its floor, one in transit to its floor, a spare on another
  floor, one in transit to another floor, its own placed order, and any other placed order. All of these
  are within its building, and it takes the nearest even if that leaves another need to be ordered for.
- At each step, needs whose last given level is 5 or less, 0 included, go before the others. Within each group the oldest
  goes first, and a need keeps its age when it changes group.
- A claim doesn't lock a spare. If it's moved, written off or used by another printer, the need claims
  another or gets an order.

**Orders and stock**
- An order is for one cartridge. Until it's placed, it's withdrawn if a spare turns up or the need ends.
- A placed order stays with its building, even if its printer moves or retires. A delivery of its type
  anywhere in that building closes it, unless its `arrived_at` is over five minutes before the order was raised.
- Moves are only suggested within a building, but staff may make one between buildings.
- "In transit" means between two floors. A cartridge that the supplier has sent isn't on the books until
  the mailroom records it.
- A move is listed as in transit until it's ended. Its arrival or loss leaves alone the cartridges that a
  count or a replacement has taken from it, and a loss writes off the others.
- A spare is stranded if no active printer in its building takes it, even if none ever did.
- A delivery, a move or a write-off has up to 1,000 cartridges, and a count can find up to 1,000 more
  than the floor has or has been sent. A model takes up to 100 types, and its colors can't change.

**Counts and late deliveries**
- The spares that a count finds missing first account for the untraced replacements that still have that
  cupboard in doubt, one each, oldest first by `replaced_at`. Those are installed and `traced`, and the rest are
  written off. A rise is never traced, and a write-off traces nothing.
- A count takes any extra first from that type's moves in transit to that floor, oldest first. Only the rest
  are `found`, and booked as delivered that day.
- A count stands against a delivery to its cupboard whose `arrived_at` is before it, even if it corrected nothing. That
  delivery still closes orders and accounts for untraced replacements. Its other cartridges are matched with those that
  counts there have found since, earliest first and each only once, and the rest are written off.
- The balance has a matched cartridge delivered once, though the list of deliveries keeps both the find and
  the whole delivery.

**Voiding a delivery**
- It takes off as many cartridges as the delivery put on. Any of its cupboard's spares will do, and so will those that
  have been written off there since its `arrived_at`, or that it brought. If those together are too few, it's refused, and
  no replacement or move is undone to make up the number.
- The spares go first, unless the cupboard has been counted since its `arrived_at`. Then the written-off ones go first,
  earliest first, and the spares that it would take stay, as finds of the first such count. They're listed as a delivery
  with `is_found` true and that count's time.
- Cartridges that it was matched with stay on the books as a count's. Every other delivery keeps its matches, with
  the earliest finds that it can have been.
- The finds that a void makes or frees can be matched by any standing late delivery that arrived before their count.
  For one that's already recorded, earliest first, they replace cartridges that it wrote off as it was recorded. No
  other find does that, and no other write-off is replaced.
- If a void takes a late delivery's write-offs, that one gets those that are left of the void one's own. They're what
  a void delivery wrote off, and what was written off from its arrival until its first count.
- Of the later deliveries that could take over its orders by rule 12, the earliest recorded goes first, and takes its own
  floor's orders and then the oldest. It has then closed them. A count's find closes none.

**Cupboards to count**
- `GET /checks` lists those with an empty printer first, then others with a claim, and then the rest.
- `empty_printer` lasts while a color that has read 0 for 24 hours or more claims a spare there, and the cupboard
  hasn't been counted since the first of those 0s came in. The hours go by `taken_at`, from that 0 to the
  printer's latest reading, with no level above 0 between.
- An `untraced` replacement puts in doubt each cupboard in its building with a spare that fits, claimed or not.
- An `unexplained_rise` is a level that's at least 25 over the last one above 0, and isn't a replacement, even if
  it's a swapped cartridge coming back. It puts in doubt each cupboard on the printer's floor with a spare that
  fits, or if there's none, each such cupboard in the building.
- Both go by the books as they are when the reading comes in, and a cartridge in transit is in no cupboard.
- A doubt stays with its cupboard, whatever becomes of the printer, its model or one spare. It ends for good when that
  cupboard is counted or has none left on the books, or when its replacement is traced.
- `stale` lasts while a spare there is claimed, and in the last 90 days the cupboard has had no count, no delivery
  that isn't void (by `arrived_at`), and no move to it that's marked as arrived (by `sent_at`).

**Data that older builds saved**
- A count from before counts were saved stands against nothing. A delivery from before voids reopens no order.
- A delivery from before the service saved which were late is taken to be so, if all of its cartridges were installed or
  written off at one moment, after a count since it arrived.
- Replacements and rises from before `GET /checks` put nothing in doubt. A 0 from before then is taken to have come in at
  its `taken_at`.
- Rule 5 leaves out a color that was already back above 5 when the service began to remember shaking.
- For a color that had already stopped giving a level, all the pages since its level last changed come off.
- Pages count as spread evenly over each span of a pace that an older build saved.
