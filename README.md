# Toner in Forgotten Cupboards

An HTTP service on Postgres that infers the spare cartridges on each office floor, and holds back
the orders that a nearby spare can fill. The mailroom records deliveries, and printers report their
page counts and toner levels. A jump in level is a replacement, which uses up a spare. A printer
that's forecast to run out claims the nearest spare in its building, or else gets an order.
[NOTES.md](NOTES.md) has the exact rules, and the questions that the spec leaves open.

## Running it

    stet build
    export ADMIN_TOKEN=$(openssl rand -hex 16)
    kit/bin/with-database tmp/main &

That serves http://127.0.0.1:8080 on a development database, and needs Postgres 14 or later to be
installed. To use your own database, set `DATABASE_URL` and run `tmp/main`. `HOST`, `PORT` and `HOSTS`
(the names that it answers to) are optional. Any number of copies can share a database.

On an empty database, this sets up a printer on one floor and a spare on another:

    api() { path=$1; shift; curl -s "127.0.0.1:8080$path" -H "Authorization: Bearer ${TOKEN:-$ADMIN_TOKEN}" "$@"; echo; }
    api /buildings --json '{"name": "North"}'
    api /floors --json '{"building_id": 1, "name": "Ground"}'
    api /floors --json '{"building_id": 1, "name": "First"}'
    api /cartridge-types --json '{"sku": "CF258A", "color": "black", "rated_pages": 3000}'
    api /models --json '{"name": "LaserJet M404", "skus": ["CF258A"]}'
    api /printers --json '{"name": "By the kitchen", "model_id": 1, "floor_id": 2}'
    api /deliveries --json '{"floor_id": 1, "sku": "CF258A", "quantity": 1}'
    printer=$(api /printers/1/token -X POST | cut -d '"' -f 4)
    report() { (TOKEN=$printer; api /readings --json "{\"taken_at\": \"$(date -u -d "$1" +%FT%TZ)\", \"page_count\": $2, \"levels\": {\"black\": $3}}"); }

The printer runs low, and gets the spare in place of an order:

    report '10 days ago' 5000 50
    report '1 day ago' 6200 10
    api /forecasts          # It runs out in about a day.
    api /orders             # None is raised.
    api /suggested-moves    # One CF258A, from floor 1 to floor 2.
    api /moves --json '{"from_floor_id": 1, "to_floor_id": 2, "sku": "CF258A", "quantity": 1}'
    api /moves/1/arrive -X POST
    report now 6300 100     # "replaced": ["black"]
    api /balance            # One was delivered, and one is installed.

## Routes

Each takes a bearer token. Facilities may do all that the mailroom may, and an admin all that
facilities may. `ADMIN_TOKEN` is an admin's.

| Who | Route | Body, or what it lists |
|-|-|-|
| A printer | `POST /readings` | `taken_at`, `page_count`, and `levels` from 0 to 100 for `black`, `cyan`, `magenta` and `yellow`. A level that's unknown is null or left out |
| Mailroom | `POST /deliveries` | `floor_id`, `sku`, `quantity`, and `arrived_at` if it's recorded late |
| | `POST /counts` | `floor_id`, `sku`, and the `quantity` that's really there. Use it for the opening stock too |
| | `POST /moves`, `/moves/:id/arrive` | `from_floor_id`, `to_floor_id`, `sku`, `quantity` |
| | `GET /spares`, `/suggested-moves` | What's in each cupboard, and what to carry where |
| | `GET /deliveries`, `/moves`, `/buildings`, `/floors`, `/cartridge-types`, `/models` | |
| Facilities | `GET /orders` | Orders, each `raised`, `withdrawn`, `placed`, `delivered` or `canceled` |
| | `POST /orders/:id/place`, `/orders/:id/cancel` | Place a raised order here before you send it to the supplier, since until then it may be withdrawn |
| | `GET /forecasts` | When each color of each printer runs out, soonest first |
| | `GET /needs` | What's running out, and the cartridge that each has claimed. `stage` is null if its order is waiting to be placed |
| | `GET /stranded` | Spares that no printer in their building takes, and the buildings that could use them |
| | `GET /replacements`, `/balance`, `/printers` | An untraced replacement's `sku` is null |
| | `POST /write-offs`, `/moves/:id/lose` | `floor_id`, `sku`, `quantity` |
| | `POST /buildings`, `/floors` | `name`, and a floor's `building_id` |
| | `POST /cartridge-types` | `sku` in capitals, `color`, `rated_pages` |
| | `POST /models`, `PUT /models/:id/skus` | A new one's `name`, and the `skus` that fit. The first of each color is the one to order |
| | `POST /printers` | `name`, `model_id`, `floor_id` |
| | `POST /printers/:id/token`, `/printers/:id/retire`, `/printers/:id/relocate` | The last takes a `floor_id` |
| Admin | `POST /accounts`, `GET /accounts`, `DELETE /accounts/:id`, `POST /accounts/:id/token` | `name`, and a `role` of `mailroom`, `facilities` or `admin` |

A list returns up to 100 `items`, and a `next` to pass as `?after=`. Those about floors take
`?building_id=` or `?floor_id=`, and orders and moves take `?status=`. Staff can safely retry a
write by sending the same `Idempotency-Key` header. `GET /healthz` needs no token.

## How often a printer has to report

**Have it report at least three times in a cartridge's life.** For one that's rated for 3,000 pages,
that's every 1,000 pages at the rated use, and every 333 at three times that. No replacement is missed if:
- It uses at most 37 points of toner between readings, counting both the old cartridge and the new.
- Each reading gives the true level, and enough new pages to explain the toner used at three times the
  rated use.
- A cartridge is only taken out to be replaced by a full one, and has at most 38 points left by then.

Otherwise a new cartridge is still missed if its first level is:
- Less than 25 over the last one above 0, as in 20 and then 44, or 40, 0 and then 62, or there has never
  been one above 0. But 95 or more counts if the old cartridge was seen to run dry.
- Under 70, with too few pages since the reading just before. That happens if the counter fell, toner
  went at over three times the rated use, the cartridge was part used, or the pages were reported in an
  earlier reading that gave no level.
- Less than 25 over a cartridge that was swapped out and may come back.

Two replacements between one reading and the next count as one at most. After a miss, the books show a
spare that's gone, and it holds back an order until someone counts that cupboard (`POST /counts`).

## What's proved, checked and tested

**Proved,** of the code that judges levels (src/gauge.stet and src/gauge_rules.stet):
- A cartridge that has shown a level, is taken out, and comes back reading up to 24 points higher
  isn't a replacement, however long it was out. There's one exception. If the printer had printed a
  third of the pages that the cartridge had left since its last report, and it comes back reading 95
  or more, it may be taken for a new one.
- Nor is it a replacement if it's swapped for one that's 25 points emptier and comes back later,
  provided that too few pages were printed to explain that fall, and the emptier one's level only falls.
- A level of 70 or more that's 25 over the last one above 0 is a replacement, unless a cartridge that
  was swapped out may still come back.
- A level under 70 is a replacement if, and only if, it's at least 25 over the last one above 0, and the
  pages since the reading just before could have brought a full cartridge down to it at three times the
  rated use. If a cartridge that was swapped out may come back, it has to be 25 over that one too.
- Every replacement is counted, and nothing else is, in a printer whose first level is above 0 and that
  has always kept to the three conditions under "How often a printer has to report".

**Proved,** of the code that shares out a building's cartridges (src/allocation.stet):
- A printer only claims a cartridge that fits it, and no cartridge is claimed twice.
- A printer is only left without one when every cartridge that fits it has been claimed.

**Checked by the database** at every commit (src/database.stet):
- Each cartridge that was delivered is in exactly one place: installed, in a cupboard, in transit or
  written off. One that's installed or written off stays so.
- No order is raised while a compatible, unclaimed spare is in the printer's building, and no printer
  has two raised orders for one color.

**Only tested:** loading and saving what the proved code works on, working out the pages between two
readings, which spare a replacement uses, forecasts, withdrawing orders, suggested moves, the stranded
list, and who may call what. The tests include random runs, requests that race, crashes and lost
replies. test/busy_company.py runs two copies of the built server under load.
