# Toner in Forgotten Cupboards

An HTTP service on Postgres that infers the spare cartridges on each office floor, and holds back
the orders that a nearby spare can fill. The mailroom records deliveries, and printers report their
page counts and toner levels. A jump in level is a replacement, which uses up a spare. A printer
that's forecast to run out claims the nearest spare in its building, or else gets an order.
[NOTES.md](NOTES.md) has the exact rules, and the questions that the spec leaves open.

## Running it

    stet build
    export ADMIN_TOKEN=$(openssl rand -hex 16)
    kit/bin/with-database tmp/main &

That serves http://127.0.0.1:8080 on a development database, and needs Postgres 14 or later to be
installed. To use your own database, set `DATABASE_URL` and run `tmp/main`. `HOST`, `PORT` and `HOSTS`
(the names that it answers to) are optional. Any number of copies can share a database. A build from before
deliveries could be voided still runs on it, but takes a void delivery for a real one in its balance and lists.
One from before a count stood against a void answers 500 to a void that would take counted spares, or reopen an
order that has come.

On an empty database, this sets up a printer on one floor and a spare on another:

    api() { path=$1; shift; curl -s "127.0.0.1:8080$path" -H "Authorization: Bearer ${TOKEN:-$ADMIN_TOKEN}" "$@"; echo; }
    api /buildings --json '{"name": "North"}'
    api /floors --json '{"building_id": 1, "name": "Ground"}'
    api /floors --json '{"building_id": 1, "name": "First"}'
    api /cartridge-types --json '{"sku": "CF258A", "color": "black", "rated_pages": 3000}'
    api /models --json '{"name": "LaserJet M404", "skus": ["CF258A"]}'
    api /printers --json '{"name": "By the kitchen", "model_id": 1, "floor_id": 2}'
    api /deliveries --json '{"floor_id": 1, "sku": "CF258A", "quantity": 1}'
    printer=$(api /printers/1/token -X POST | cut -d '"' -f 4)
    report() { (TOKEN=$printer; api /readings --json "{\"taken_at\": \"$(date -u -d "$1" +%FT%TZ)\", \"page_count\": $2, \"levels\": {\"black\": $3}}"); }

The printer runs low, and gets the spare in place of an order:

    report '10 days ago' 5000 50
    report '1 day ago' 6200 10
    api /forecasts          # It runs out in about a day.
    api /orders             # None is raised.
    api /suggested-moves    # One CF258A, from floor 1 to floor 2.
    api /moves --json '{"from_floor_id": 1, "to_floor_id": 2, "sku": "CF258A", "quantity": 1}'
    api /moves/1/arrive -X POST
    report now 6300 100     # "replaced": ["black"]
    api /balance            # One was delivered, and one is installed.

## Routes

Each takes a bearer token. Facilities may do all that the mailroom may, and an admin all that
facilities may. `ADMIN_TOKEN` is an admin's.

| Who | Route | Body, or what it lists |
|-|-|-|
| A printer | `POST /readings` | `taken_at`, `page_count`, and `levels` from 0 to 100 for `black`, `cyan`, `magenta` and `yellow`. A level that's unknown is null or left out |
| Mailroom | `POST /deliveries` | `floor_id`, `sku`, `quantity`, and `arrived_at` if it's recorded late |
| | `POST /deliveries/:id/void` | No body. It takes back a delivery that was recorded by mistake, which is then listed with `is_void` true |
| | `POST /counts` | `floor_id`, `sku`, and the `quantity` that's really there. Use it for the opening stock too. It answers how many were `found`, how many `missing`, and how many of those it `traced` |
| | `GET /checks` | The cupboards to count, each with `floor_id`, `sku`, the `quantity` on the books, how many are `claimed`, and its `reasons` |
| | `POST /moves`, `/moves/:id/arrive` | `from_floor_id`, `to_floor_id`, `sku`, `quantity` |
| | `GET /spares`, `/suggested-moves` | What's in each cupboard, and what to carry where |
| | `GET /deliveries`, `/moves`, `/buildings`, `/floors`, `/cartridge-types`, `/models` | |
| Facilities | `GET /orders` | Orders, each `raised`, `withdrawn`, `placed`, `delivered` or `canceled` |
| | `POST /orders/:id/place`, `/orders/:id/cancel` | Place a raised order here before you send it to the supplier, since until then it may be withdrawn |
| | `GET /forecasts` | When each color of each printer runs out, soonest first |
| | `GET /needs` | What's running out, and the cartridge that each has claimed. `stage` is null if its order is waiting to be placed |
| | `GET /stranded` | Spares that no printer in their building takes, and the buildings that could use them |
| | `GET /replacements`, `/balance`, `/printers` | An untraced replacement's `sku` is null |
| | `POST /write-offs`, `/moves/:id/lose` | `floor_id`, `sku`, `quantity` |
| | `POST /buildings`, `/floors` | `name`, and a floor's `building_id` |
| | `POST /cartridge-types` | `sku` in capitals, `color`, `rated_pages` |
| | `POST /models`, `PUT /models/:id/skus` | A new one's `name`, and the `skus` that fit. The first of each color is the one to order |
| | `POST /printers` | `name`, `model_id`, `floor_id` |
| | `POST /printers/:id/token`, `/printers/:id/retire`, `/printers/:id/relocate` | The last takes a `floor_id` |
| Admin | `POST /accounts`, `GET /accounts`, `DELETE /accounts/:id`, `POST /accounts/:id/token` | `name`, and a `role` of `mailroom`, `facilities` or `admin` |

A list returns up to 100 `items`, and a `next` to pass as `?after=`. Those about floors take
`?building_id=` or `?floor_id=`, and orders and moves take `?status=`. Staff can safely retry a
write by sending the same `Idempotency-Key` header. `GET /healthz` needs no token.

## When a color has a forecast

A printer has one page count, and its pages may be nearly all black. So **cyan, magenta and yellow have no
forecast** while both of these hold:
- That color's pages per cartridge haven't been *measured* in that printer. They are once a cartridge has
  been seen to fall 10 points, over more than a twentieth of its rated pages, and that carries over to later
  cartridges. A fall of 25 or more measures nothing if the level then rises 25 without a replacement.
- Its last level above 0 is over 25.

Its `runs_out_at` is then null, and it isn't running out, so a need that was open ends at the printer's next
reading. A 0 is still judged as for any color, and black has a forecast at any level.

**An unmeasured color at 25 or less can still be ordered early,** since it goes by its rating, as if every
page used it. So can one whose gauge falls in big steps, if it's first seen just before a step and that
measures it too low.

A gauge that moves in steps of over 10 points is forecast by the pages between its steps, once it has been
seen to take one. If it's first seen on its last step, it may get no order until it reads 0.

**Shaking a cartridge doesn't withdraw its order.** A color that has read 1 to 5 stays running out until it reads
over 25, whatever its forecast, and meanwhile no level above 5 measures it.

While a printer gives no level for a color, every page that it prints comes off that color's pages left.

## How often a printer has to report

**Have it report at least three times in a cartridge's life.** For one that's rated for 3,000 pages,
that's every 1,000 pages at the rated use, and every 333 at three times that. No replacement is missed if:
- It uses at most 37 points of toner between readings, counting both the old cartridge and the new.
- Each reading gives the true level, and enough new pages to explain the toner used at three times the
  rated use.
- A cartridge is only taken out to be replaced by a full one, and has at most 38 points left by then.

Otherwise a new cartridge is still missed if its first level is:
- Less than 25 over the last one above 0, as in 20 and then 44, or 40, 0 and then 62, or there has never
  been one above 0. But 95 or more counts if the old cartridge was seen to run dry.
- Under 70, with too few pages since the reading just before. That happens if the counter fell or has
  just passed a count that it once fell from, toner went at over three times the rated use, the cartridge
  was part used, or the pages were reported in an earlier reading that gave no level.
- Less than 25 over a cartridge that was swapped out, if no level since has been as high or has jumped to less than
  25 below it.
- Under 95, with too few pages since the reading just before, and less than 25 over a cartridge that's still
  *expected back*. That's the fullest from which the gauge suddenly fell 25 points or more, which may have been a swap.

**Which cartridge is expected back is a guess.** It's expected until one rise of 25 or more that isn't a replacement
ends no more than 10 below it, however many others go in meanwhile. So if it was thrown away, a later spare that
doesn't read as new can be taken for it, and is missed. And if another used one is taken for it, or several were out,
one that's put back after that can use a spare. A missed rise lists its cupboard in `GET /checks`, but a spare that's
wrongly used lists nothing, and only a count brings it back.

Two replacements between one reading and the next count as one at most. After a miss, the books show a
spare that's gone, and it holds back an order until someone counts that cupboard (`POST /counts`).

## How to correct a delivery

If one was recorded twice, or with the wrong floor, type or quantity:
1. **Void it** (`POST /deliveries/:id/void`, with its `id` from `GET /deliveries`). Its cartridges come off its floor's
   spares and off `delivered`, and the orders that it closed are `placed` again. But an order stays `delivered`
   if a delivery that was recorded later has a cartridge left over for it.
2. **Count that cupboard again,** if it has had a count, a write-off or a replacement since the delivery arrived.
3. **Record the right one,** if there is one, with the `arrived_at` when it really came.

A mistake that has already been counted or written off can still be voided, and then comes off `written_off`.
**A count stands against a void.** If the cupboard has been counted since the delivery arrived, its spares stay. Any that
the void would have taken are listed as found by that count, and the right delivery is matched with them.

A delivery that was recorded before there were voids reopens no orders. A void can't be undone, and these get 409:

| `code` | What to do |
|-|-|
| `wrong_status` | Nothing, since it's already void |
| `found_by_count` | A count booked it (`is_found`), so count again |
| `too_few_spares` | Some were installed or moved, and the floor has too few left. Move them back, or record the right delivery first if it's for that cupboard, and then void this one. Failing that, count the cupboard |

## When the books are wrong

A cartridge that's on the books and isn't there holds back an order, so staff have three things to do:
- **Work through `GET /checks` every day,** and count each cupboard on it, even if you find it as the books say.
- **Count a cupboard that you find empty** (`POST /counts`). Its spare may have been fetched for another floor,
  or gone into a printer unnoticed.
- **Cancel an order that isn't coming** (`POST /orders/:id/cancel`). A placed order never lapses, and a move
  doesn't close it. If it's still needed, another is raised.

The books go wrong less often if staff also:
- **Record each move promptly, and end it promptly.** One that's recorded after its cartridges were counted on their
  new floor is counted twice. One that nobody ends holds back an order, and isn't listed in `GET /checks`.
- **Give `arrived_at` its true time of day.** A delivery that's dated at midnight comes before all of that day's
  counts, so what those didn't find is written off.
- **Count a cupboard after recording its delivery late.** Some of its cartridges may have gone to another floor's
  printer meanwhile.

A cupboard is one type on one floor. Those with an empty printer are listed first, then others with a claim, and
then the rest.

| Reason | Why it's listed |
|-|-|
| `empty_printer` | A printer that has read 0 for 24 hours claims a spare there, and it hasn't been counted since the first 0 came in |
| `untraced` | A printer in its building got a cartridge that the books couldn't trace, and it had a spare that fits |
| `unexplained_rise` | A level rose 25 or more without a replacement, and it had a spare that fits. It's on that printer's floor, or in its building if that floor had none |
| `stale` | A spare there is claimed, and it has had no count, delivery or arrived move in 90 days |

The middle two last until the cupboard is counted or has none left, and `untraced` also ends when its replacement
is traced. The spares that a count finds missing are first taken to have gone to the untraced replacements that
have that cupboard in doubt, and only the rest are written off. There are two limits:
- **A spare that goes with no sign in any reading is only caught by `empty_printer` and `stale`.**
- **A count's trace is a guess,** since that spare may have gone elsewhere. If the cartridge was really from a
  delivery that's recorded later, it's then booked as a spare, so count that cupboard too.

A count stands against a delivery that had arrived by then and is recorded afterward, and against a move
that was recorded before it and is ended afterward. But **a late delivery with no `arrived_at` can still be counted
twice,** since it's taken to have just come.

A page count that falls and comes back adds no pages. But **a page count that's falsely high is believed.**
It can bring an early order, spoil that cartridge's forecast, or pass an old cartridge off as a new one.

## What's proved, checked and tested

Pages *explain* a fall in level if they could have caused it at three times the rated use. A level
*reads as new* if it's 95 or more, or the pages since the reading just before explain its fall from 100.

**Proved,** of a cartridge that has shown a level, leaves the printer, and comes back reading no more than 24 points
higher (src/gauge_rules.stet and src/reading_rules.stet):
- **Taken out and put back.** If the printer reads 0 or no level meanwhile, it isn't a replacement, however long
  it was out, and even if old readings arrive late or the counter is reset. The exception is one that comes back
  reading 95 or more, if the pages since it was last seen explain its fall to 0.
- **Swapped for one that's at least 25 points emptier, and put back.** It isn't a replacement if the pages since
  the reading just before the swap don't explain that fall, and the emptier one's level only falls. The exception
  is one that comes back reading as new, if its level had stood still for enough pages to explain the fall.
- **Swapped with several such emptier ones,** within a twelfth of the rated pages. Its return only counts if it
  reads 95 or more, or the pages since it was last seen explain that level's fall from 100.
- **Swapped for one that's at least 25 points emptier, and put back after any others, new or used.** If the pages
  since the reading just before the swap don't explain that fall, its return only counts if it reads as new. That
  holds until a rise of 25 that isn't a replacement ends no more than 10 below it.

In any other case an old cartridge may pass for a new one, and use a spare. Besides those exceptions, that includes
a swap whose fall is under 25 or is explained by the pages, a cartridge that reads 25 higher once it's shaken, and
**one that was taken out for a new one, and is put back later.**

**Proved,** of what counts as a replacement (src/gauge.stet and src/gauge_rules.stet):
- Every replacement is counted, and nothing else is, in a printer whose first level is above 0 and that
  has always kept to the three conditions under "How often a printer has to report".
- In any printer, a replacement has to be a *jump*: at least 25 over the last level above 0, and 25 over a
  cartridge that's remembered as swapped out. The exception is 95 or more after one is believed to have run dry.
- A jump that reads as new always counts.
- Any other jump counts if, and only if, it's to 70 or more, and is 25 over the cartridge that's expected back,
  if there is one.

These rules go by what the service remembers of earlier readings: how long a level has stood still, whether a
cartridge ran dry, and which was swapped out. Beyond the cases above, that it remembers those rightly is only tested.

**Proved,** of the way from a reading to a spare (src/meter.stet, src/reading_rules.stet, src/readings.stet,
src/replacements.stet, src/spare_choice.stet and src/main.stet):
- A valid reading is judged if, and only if, it's later than its printer's last. Its pages are how far the counter
  has risen since then, and none if it fell. If it's back at a count that it had fallen from, they're only
  the pages above that count.
- A counter that falls for one reading and comes back adds no pages that weren't printed. Longer falls are
  only tested.
- Each of the model's colors is judged once, by its own level, rating and saved gauge, for the printer
  that signed in. One replacement is recorded if the gauge finds one, and otherwise none.
- As it's recorded, a replacement uses at most one cartridge. That fits, and is from its floor's cupboard, or
  else in transit to that floor, or else from the cupboard that it claimed. It only uses none if none of those
  was found.
- No other route records a replacement. The only other code that installs a cartridge matches a late
  delivery, or a count's missing spares, with untraced replacements, and that's only tested.
- A reading asks for cupboards to be put in doubt for each replacement that uses no cartridge, and for each
  level that's 25 or more over the last one above 0 and isn't a replacement. Which cupboards those are, and
  when their doubts end, is only tested.

**Proved,** of needs and claims (src/slot.stet, src/slot_rules.stet, src/readings.stet, src/allocation.stet and
src/needs.stet):
- A color that reads 1 to 5, or still reads 0 after an hour, is running out. That it's running out any earlier,
  by its forecast, is only tested, and so is the forecast's date.
- Once it has read 1 to 5, it stays running out until it reads over 25, and meanwhile no level above 5 changes its
  pages per cartridge.
- A need is opened when a color starts running out, and closed when it stops.
- A need is marked as urgent while its last given level is 5 or less. That those claim first is only tested.
- An unmeasured cyan, magenta or yellow that reads over 25 isn't running out. While its last level above 0
  is over 25 it has no forecast, and only a 0 can make it run out. When a color counts as measured is only
  tested.
- A printer only claims a cartridge that fits it, and no cartridge is claimed twice.
- A printer is only left without one when every cartridge in its building that fits it has been claimed.
- An order is asked for each need that's left without, and for no other.

The last three hold of the needs and cartridges that a building's plan is given. That it's given all of them, and is
made again after every change, is only tested.

**The proofs stop at the SQL.** Finding and writing the right rows is only tested, apart from the checks below.

**Checked by the database** at every commit (src/database.stet):
- Each cartridge that was delivered and isn't voided is in exactly one place: installed, in a cupboard, in transit or
  written off. One that's installed stays so, and one that's written off can only leave the books, by a void or by
  being matched with a find. Which of a late delivery's cartridges a count had already put on the books is only tested.
- A void delivery has taken as many cartridges of its type off the books as it put on, for good. The only
  others that come off are write-offs that a late delivery is matched for. Which ones those are, how many spares a void
  books as found, and that the balance leaves it out, is only tested.
- No spare is voided for a delivery whose cupboard has been counted since it arrived. That its void adds none is only
  tested.
- A delivered order can't change unless the delivery that closed it is void. It can't be reopened while a later,
  standing delivery has a cartridge left over that could have closed it. Which delivery takes it over, and that a
  void reopens all the rest, is only tested.
- A replacement has one cartridge at most, which never changes, and no two have the same one.
- No order is raised, or stays raised, while a compatible, unclaimed spare is in its building. No
  printer has two raised orders for one color, or leaves one behind when it moves.
- Each claim has a cartridge or a placed order of its own, which fits its printer and is in or bound for
  its building. That printer is in use, and is running out of that color.

**Checked by the compiler** (package.stet): no route takes the library's callers, which admit anyone, or any
token, or one that ended while its request was arriving.

**Only tested:** reading a request and which of its levels is which color's, signing in, refusing a token
that has ended, which role may call what, raising and withdrawing the orders that a plan asks for,
late deliveries, that a count stands against those and against moves, voids, the balance's sums,
a printer's pace, forecasts' dates (also with no level, or after a dip), suggested moves, the stranded list and the
list of cupboards to count. Random runs with black and color printers compare the server with a plain version of the
books after every step (src/main.tests). Others check that a printer that has read 0 for a day only waits on a
cupboard that's listed or has been counted since (src/checks.tests). Other tests have requests that race, crashes
and lost replies. test/busy_company.py runs two copies of the built server under load.
