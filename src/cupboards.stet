// What's in each cupboard, and where all the other cartridges have gone. Staff can
// correct what has been inferred, by counting a cupboard.
import error
import json { Json }
import sql { Row }
import server/db { Page, Tx }
import server/http
import server/row_ids { Id }
import server/verbs { Verbs }
import ./access { Bearer, Facilities, Mailroom }
import ./catalog
import ./counts
import ./doubts
import ./inputs { Paging }
import ./needs
import ./places { Area, Cupboard, Floors }
import ./replacements
import ./stock { Quantity }
import ./toner { Sku }

pub fn add_routes(edit router: http.Router<Bearer>) {
  router.read("GET /spares", list_spares)
  router.change("POST /counts", record_count)
  router.change("POST /write-offs", write_off)
  router.read("GET /balance", list_balances)
}

// How many spares the books have in a cupboard, and how many of those are claimed.
pub data Stocked is Row { cupboard: Cupboard, quantity: Int, claimed: Int }

// Those of an area's cupboards that have any. Postgres skips `claimed` for a caller that doesn't
// read it.
pub fn stocked(area: Area) -> sql.Rows<Stocked> {
  """
    select floor_id, sku, count(*) as quantity,
      (select count(*) from {needs.on_spares()}
        where need.source_floor_id = cartridge.floor_id and need.sku = cartridge.sku) as claimed
    from {stock.spares()} join {places.floors_in(area)} on floor.id = cartridge.floor_id
    group by floor_id, sku
    """
}

data Spares is Json, Row { floor_id: Id<Floors>, sku: Text, quantity: Int }

fn list_spares(_: Mailroom, area: Area, paging: Paging) -> Page<Spares> {
  rows: sql.Rows<Spares> = "select floor_id, sku, quantity from {stocked(area)} cupboard"
  db.page<Spares>(rows, "floor_id, sku", paging.page())
}

data Count is Json { floor_id: Id<Floors>, sku: Sku, quantity: Size }

// `traced` is how many of the missing were installed for untraced replacements.
data Correction is Json { found: Int, missing: Int, traced: Int }

// Makes the books agree with what someone has seen. This is also how to enter the opening stock.
fn record_count(_: Mailroom, edit tx: Tx, count: Count) -> Correction {
  floor = places.find_floor(edit tx, count.floor_id)
  catalog.check_sku(edit tx, count.sku)
  cupboard = Cupboard { floor_id: floor.id, sku: count.sku }
  now = Clock.now()
  var surplus = count.quantity - stock.quantity_in(edit tx, cupboard)
  if surplus > 0 { surplus -= stock.arrive_early(edit tx, cupboard, surplus) }

  var traced = 0
  if surplus > 0 {
    found =
      error.check_field("quantity", Quantity.of(surplus), "is over 1000 more than the books have")
    _ = stock.deliver(edit tx, cupboard, found, now, is_found: true)
  } else if surplus < 0 {
    missing = stock.pick(edit tx, cupboard, -surplus)
    traced = replacements.trace_missing(edit tx, cupboard, missing)
    stock.write_off(edit tx, missing[traced..])
  }

  counts.save(edit tx, cupboard, max(surplus, 0), now)
  doubts.end_for_cupboard(edit tx, cupboard)
  needs.plan(edit tx, floor.building_id)
  Correction { found: max(surplus, 0), missing: max(-surplus, 0), traced }
}

data WriteOff is Json { floor_id: Id<Floors>, sku: Sku, quantity: Quantity }

// For spares that are damaged, sent back or recycled.
fn write_off(_: Facilities, edit tx: Tx, wanted: WriteOff) {
  floor = places.find_floor(edit tx, wanted.floor_id)
  catalog.check_sku(edit tx, wanted.sku)
  cupboard = Cupboard { floor_id: floor.id, sku: wanted.sku }
  picked = stock.pick(edit tx, cupboard, wanted.quantity)
  stock.write_off(edit tx, picked)
  doubts.end_if_empty(edit tx, cupboard)
  needs.plan(edit tx, floor.building_id)
}

data Balance is Json, Row {
  sku: Text,
  delivered: Int,
  installed: Int,
  in_cupboards: Int,
  in_transit: Int,
  written_off: Int,
}

// The two sides come from different tables: one from the deliveries, and one from the cartridges.
fn list_balances(_: Facilities, paging: Paging) -> Page<Balance> {
  rows: sql.Rows<Balance> = """
    select cartridge_type.sku, counted.*,
      (select coalesce(sum(quantity - matched), 0)::bigint from {stock.standing_deliveries()}
        where delivery.sku = cartridge_type.sku) as delivered
    from {catalog.types()}, lateral (
      select count(*) filter (where place = 'installed') as installed,
        count(*) filter (where place = 'cupboard') as in_cupboards,
        count(*) filter (where place = 'in_transit') as in_transit,
        count(*) filter (where place = 'written_off') as written_off
      from {stock.cartridges()} where cartridge.sku = cartridge_type.sku) counted
    """
  db.page<Balance>(rows, "sku", paging.page())
}
