# Toner in Forgotten Cupboards

Printers ask for toner early, so a large company ends up with cupboards of unused cartridges. This HTTP service
works out which spares are on each office floor, and holds back the orders that a nearby spare can fill. It keeps
its data in Postgres.

The mailroom records deliveries, and printers report their page counts and their toner levels, from 0 to 100. A jump
in level is a *replacement*, which uses up a spare. A printer that's forecast to run out *claims* the nearest spare in
its building, or else gets an order. A *cupboard* is one type of cartridge on one floor, and the *books* say where
each cartridge is. [NOTES.md](NOTES.md) has the exact rules.

## Try it

You need Stet, Postgres 14 or later, openssl, curl and GNU date. The example needs an empty database, and you get
one each time that `DATA` names a new folder and `DATABASE_URL` isn't set. This starts the server on one:

    stet build
    unset DATABASE_URL
    export ADMIN_TOKEN=$(openssl rand -hex 16)
    DATA=$(mktemp -d) kit/bin/with-database tmp/main &
    curl -s --retry 30 --retry-delay 1 --retry-connrefused 127.0.0.1:8080/healthz; echo

This sets up a printer on one floor, and a spare on another:

    api() { path=$1; shift; curl -s "127.0.0.1:8080$path" -H "Authorization: Bearer ${TOKEN:-$ADMIN_TOKEN}" "$@"; echo; }
    api /buildings --json '{"name": "North"}'
    api /floors --json '{"building_id": 1, "name": "Ground"}'
    api /floors --json '{"building_id": 1, "name": "First"}'
    api /cartridge-types --json '{"sku": "CF258A", "color": "black", "rated_pages": 3000}'
    api /models --json '{"name": "LaserJet M404", "skus": ["CF258A"]}'
    api /printers --json '{"name": "By the kitchen", "model_id": 1, "floor_id": 2}'
    api /deliveries --json '{"floor_id": 1, "sku": "CF258A", "quantity": 1}'
    printer=$(api /printers/1/token -X POST | cut -d '"' -f 4)
    report() { (TOKEN=$printer; api /readings --json "{\"taken_at\": \"$(date -u -d "$1" +%FT%TZ)\", \"page_count\": $2, \"levels\": {\"black\": $3}}"); }

The printer runs low, and gets the spare in place of an order:

    report '10 days ago' 5000 50
    report '1 day ago' 6200 10
    api /forecasts          # It runs out in about a day.
    api /orders             # None is raised.
    api /suggested-moves    # One CF258A, from floor 1 to floor 2.
    api /moves --json '{"from_floor_id": 1, "to_floor_id": 2, "sku": "CF258A", "quantity": 1}'
    api /moves/1/arrive -X POST
    report now 6300 100     # "replaced": ["black"]
    api /balance            # One was delivered, and one is installed.

Stop the server with `kill $!`. To use your own database, set `DATABASE_URL` and `ADMIN_TOKEN`, and run `tmp/main`.
`HOST`, `PORT` and `HOSTS` (the names that it answers to) are optional. Any number of copies can share a database.

## What staff must do

**To begin with,** count each cupboard (`POST /counts`), and have each printer report at least three times in a
cartridge's life. For one that's rated for 3,000 pages, that's every 1,000 pages, or every 333 at three times the
rated use.

**From day to day,** keep the books true, since a spare that's on them and isn't there holds back an order.
- **Count each cupboard in `GET /checks` every day,** even if you find it as the books say. It lists those whose
  spares may have gone.
- **Count any cupboard that you find empty.**
- **Place an order here before you send it to the supplier,** since until then it may be withdrawn.
- **Cancel an order that isn't coming, or that came as another type.** A placed order never lapses, and a move doesn't
  close it. If it's still needed, another is raised.
- **Record each move promptly, and end it promptly.** One that's recorded after its cartridges were counted on their
  new floor is counted twice. One that nobody ends holds back an order, and isn't listed in `GET /checks`.
- **If you record a delivery late, give its true `arrived_at`, and then count that cupboard.** With no time it can be
  counted twice. If it's dated at midnight, whatever that day's counts didn't find is written off.

**To correct a delivery** that was recorded twice, or with the wrong floor, type or quantity:
1. Void it (`POST /deliveries/:id/void`), which can't be undone. Its cartridges come off the books, and the orders
   that it closed are placed again, unless a later delivery can have brought them.
2. Count that cupboard again, if it has had a count, a write-off or a replacement since the delivery arrived.
3. Record the right delivery, if there is one, with the `arrived_at` when it really came.

| If the void gets 409 with | Then |
|-|-|
| `wrong_status` | Do nothing, since it's already void |
| `found_by_count` | A count booked it (`is_found`), so count again |
| `too_few_spares` | Some were installed or moved. Move them back, or record the right delivery first if it's for that cupboard, and then void this one. Failing that, count the cupboard |

## Routes

Each route takes a bearer token. Facilities may do all that the mailroom may, and an admin all that
facilities may. `ADMIN_TOKEN` is an admin's.

| Who | Route | Body, or what it lists |
|-|-|-|
| A printer | `POST /readings` | `taken_at`, `page_count`, and `levels` from 0 to 100 for `black`, `cyan`, `magenta` and `yellow`. A level that's unknown is null or left out |
| Mailroom | `POST /deliveries` | `floor_id`, `sku`, `quantity`, and `arrived_at` if it's recorded late |
| | `POST /deliveries/:id/void` | No body. The delivery stays listed, with `is_void` true |
| | `POST /counts` | `floor_id`, `sku`, and the `quantity` that's really there. It answers how many were `found`, how many `missing`, and how many of those it `traced` |
| | `GET /checks` | The cupboards to count, the most pressing first, each with `floor_id`, `sku`, the `quantity` on the books, how many are `claimed`, and its `reasons` |
| | `POST /moves`, `/moves/:id/arrive` | `from_floor_id`, `to_floor_id`, `sku`, `quantity` |
| | `GET /spares`, `/suggested-moves` | What's in each cupboard, and what to carry where |
| | `GET /deliveries`, `/moves`, `/buildings`, `/floors`, `/cartridge-types`, `/models` | |
| Facilities | `GET /orders` | Orders, each `raised`, `withdrawn`, `placed`, `delivered` or `canceled` |
| | `POST /orders/:id/place`, `/orders/:id/cancel` | No body |
| | `GET /forecasts` | When each color of each printer runs out, soonest first |
| | `GET /needs` | What's running out, and the cartridge that each has claimed. `stage` is null if its order is waiting to be placed |
| | `GET /stranded` | Spares that no printer in their building takes, and the buildings that could use them |
| | `GET /replacements`, `/balance`, `/printers` | An untraced replacement's `sku` is null |
| | `POST /write-offs`, `/moves/:id/lose` | `floor_id`, `sku`, `quantity` |
| | `POST /buildings`, `/floors` | `name`, and a floor's `building_id` |
| | `POST /cartridge-types` | `sku` in capitals, `color`, `rated_pages` |
| | `POST /models`, `PUT /models/:id/skus` | A new one's `name`, and the `skus` that fit. The first of each color is the one to order |
| | `POST /printers` | `name`, `model_id`, `floor_id` |
| | `POST /printers/:id/token`, `/printers/:id/retire`, `/printers/:id/relocate` | The last takes a `floor_id` |
| Admin | `POST /accounts`, `GET /accounts`, `DELETE /accounts/:id`, `POST /accounts/:id/token` | `name`, and a `role` of `mailroom`, `facilities` or `admin` |

A list returns up to 100 `items`, and a `next` to pass as `?after=`. Those about floors take
`?building_id=` or `?floor_id=`, and orders and moves take `?status=`. Staff can safely retry a
write by sending the same `Idempotency-Key` header. `GET /healthz` needs no token.

## Limits

**Replacements are inferred, so some are wrong.** Only a count puts the books right again.
- A new cartridge can be missed if it doesn't read 25 points over the old one, or is first seen part used. Two
  replacements between one reading and the next count as one at most.
- A gauge that rounds down to quarters can have every replacement missed.
- An old cartridge can pass for a new one and use a spare, which lists no cupboard. It may have been taken out for a
  new one and put back later, swapped without that being seen, or shaken until it reads 25 higher. So can a full one
  that was out at a printer's first reading or after a long silence, or one from another printer. It's likeliest in a
  color printer, whose black pages count for every color.
- After a swap, the service guesses which cartridge is *expected back*. A wrong guess can miss a new cartridge, or
  use a spare for an old one.
- A spare that goes with no sign in any reading is only listed once a printer that claims it has been empty for a
  day, or nobody has seen its cupboard for 90 days.
- A count takes a missing spare to have gone to a replacement that the books couldn't trace. That's a guess, and if the
  cartridge was really from a delivery that's recorded later, it's then booked as a spare.

**Forecasts can be early or late.**
- Cyan, magenta and yellow have no forecast above 25 until the service has *measured* how many pages a cartridge lasts
  in that printer. From 25 down they go by their rating, as if every page used them, and can be ordered early.
- A gauge that falls in big steps can bring an early order if it's first seen just before a step. If it's first seen
  on its last step, it may get no order until it reads 0.
- A dip of under 25 can bring an early order.
- A false page count of 0 in a first reading spoils that cartridge's forecast. So can any count that's falsely high,
  which can also bring an early order or pass an old cartridge off as new.
- A printer that gives no level can lose its order some weeks after it stops printing.

**Some requests can fail.**
- A traced replacement or a lost move can stop a void, even after a count.
- With thousands of printers, changing their model's types is slow, and can time out.
- Older builds still run on today's database, but one from before voids takes a void delivery for a real one. One from
  before a count stood against a void answers 500 to a void that would take counted spares, or reopen an order that
  has come.

## What's proved, and what's only tested

`stet prove --thorough` checks the proofs, and `stet test --thorough --scripts` runs the tests. Below, pages *explain* a
fall in level if they could have caused it at three times the rated use. A level *reads as new* if it's 95 or more, or
the pages since the reading just before explain its fall from 100.

**It's proved that a cartridge that comes back isn't a replacement,** in these cases (src/gauge_rules.stet and
src/reading_rules.stet). In each it had shown a level, and comes back reading at most 24 points higher.
- It was out, and the printer read 0 or no level meanwhile. The exception is a return at 95 or more, if the pages since
  it was last seen explain its fall to 0.
- It was swapped for one at least 25 points emptier, and the pages since the reading just before don't explain that
  fall. The exception is a return that reads as new. This holds whatever went in meanwhile, until a rise of 25 that
  isn't a replacement ends no more than 10 below it.
- After such a swap, even a return that reads as new doesn't count if the emptier one's level only fell, unless the
  first one's level had stood still for enough pages to explain the swap's fall.
- It was swapped with several such emptier ones, within a twelfth of the rated pages. The exception is a return at 95 or
  more, or at a level whose fall from 100 is explained by the pages since it was last seen.

**It's proved that every replacement is counted, and nothing else is,** in a printer whose first level is above 0, and
that always keeps to these conditions:
- It uses at most 37 points of toner between readings, counting both the old cartridge and the new.
- Each reading gives the true level, and enough new pages to explain the toner used.
- A cartridge is only taken out to be replaced by a full one, and has at most 38 points left by then.

For any other printer, it's proved that a level is judged by the first rule under "Replacements" in NOTES.md
(src/gauge.stet). Beyond the cases above, what the service remembers of earlier readings is only tested.

**It's proved how a reading leads to a spare** (src/meter.stet, src/reading_rules.stet, src/readings.stet,
src/replacements.stet, src/spare_choice.stet and src/main.stet).
- A valid reading is judged just when it's later than its printer's last, and once for each of its model's colors.
- A page count that falls for one reading and comes back adds no pages that weren't printed.
- Only a reading records a replacement. That uses one cartridge that fits, from the nearest place that NOTES.md allows,
  or none if none was found there.
- A reading asks for cupboards to be put in doubt for each replacement that uses no cartridge, and for each rise of 25
  that isn't a replacement.

**It's proved when a color needs toner, and what it gets** (src/slot.stet, src/slot_rules.stet, src/readings.stet,
src/allocation.stet and src/needs.stet).
- A color is running out if it still reads 0 after an hour. Once it has read 1 to 5, it's running out until it reads
  over 25, and meanwhile no level above 5 measures it.
- An unmeasured cyan, magenta or yellow that reads over 25 isn't running out.
- A need is opened when a color starts running out, and closed when it stops. It's marked as urgent while its last
  given level is 5 or less.
- Among the needs and cartridges that a building's plan is given, a need only claims a cartridge that fits, and none is
  claimed twice. A need is only left without once all that fit are claimed, and an order is asked for just those needs.

**The database checks these at every commit.** `Rule` in src/database.stet lists each check.
- Each cartridge is in exactly one place, and one that's installed or written off is never a spare again. A replacement
  has one cartridge at most, and shares it with no other.
- No order is raised, or stays raised, while a compatible, unclaimed spare is in its building. No printer has two
  raised orders for one color.
- Each claim is for a printer in use that's running out, and has a cartridge or a placed order of its own, which fits
  and is in or bound for its building.
- A void takes off as many cartridges as its delivery put on, and no spare that a count has seen since. It reopens no
  order that another delivery closed, or that a later one has a cartridge left over for.

The compiler also checks that no route takes the library's callers, which would admit anyone, or any token, or one that
ended while its request was arriving (package.stet).

**Everything else is only tested,** since the proofs stop at the SQL. That includes tokens and roles, reading a
request, the dates of forecasts and the needs that come from them, when a color is measured, that urgent needs claim
first, that each change is followed by a complete plan, raising and withdrawing orders, late deliveries, counts, moves,
the rest of what a void does, the balance and every list. Random runs compare the server with a plain version of the
books after each step (src/main.tests). Other tests have races, crashes and lost replies, and test/busy_company.py runs
two copies of the built server under load.
