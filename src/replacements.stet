// When a printer shows a new cartridge, this works out which spare that was.
import json { Json }
import sql { Row }
import server/db { Page, Tx }
import server/http
import server/row
import server/row_ids { Id }
import server/tables
import server/verbs { Verbs }
import ./access { Facilities }
import ./catalog
import ./inputs { Paging }
import ./needs
import ./places { Area, Floors }
import ./printers { Printer, Printers }
import ./stock { Delivery }
import ./toner { Color }

pub fn add_routes(edit router: http.Router<Text>) {
  router.read("GET /replacements", list_replacements)
}

type Replacements {}
Replacements is tables.Shared { name = "replacement" }

// If the books have no spare that it could have been, the replacement is untraced and uses none.
pub fn record(edit tx: Tx, printer: Printer, color: Color, at: Moment) {
  cartridge_id = find_spare(edit tx, printer, color)
  if cartridge_id is some(id) { stock.install(edit tx, id, printer.floor_id) }
  tx.execute("""
    insert into {Replacements.rows()} (printer_id, color, floor_id, replaced_at, cartridge_id)
    values ({printer.id}, {color}, {printer.floor_id}, {at}, {cartridge_id})
    """)
}

// People look in their own floor's cupboard first. If that has nothing that fits, one that was on
// its way there must have arrived, or else they fetched the spare that was suggested. Of equals,
// the one that the printer claimed goes first, and then the oldest.
fn find_spare(edit tx: Tx, printer: Printer, color: Color) -> Int? {
  tx.one<Int>("""
    select cartridge.id from {stock.unused()}
    join {catalog.fits()} on fit.sku = cartridge.sku
    left join {needs.all()} on need.printer_id = {printer.id} and need.color = fit.color
    where fit.model_id = {printer.model_id} and fit.color = {color}
      and (floor_id = {printer.floor_id}
        or (need.stage = 'in_cupboard' and place = 'cupboard'
          and floor_id = need.source_floor_id and cartridge.sku = need.sku))
    order by floor_id <> {printer.floor_id}, place <> 'cupboard',
      cartridge.sku is distinct from need.sku, cartridge.id
    limit 1
    """)
}

// A printer that's empty gets its cartridge before anyone records the delivery. Those cartridges
// mustn't stay on the books as spares, where they would hold back the next order.
pub fn trace_to(edit tx: Tx, delivery: Delivery) {
  untraced = tx.all<Int>("""
    select replacement.id from {Replacements.rows()}
    join {printers.all()} on printer.id = replacement.printer_id
    join {catalog.fits()} on fit.model_id = printer.model_id and fit.color = replacement.color
    where cartridge_id is null and replacement.floor_id = {delivery.floor_id}
      and fit.sku = {delivery.sku} and replaced_at >= {delivery.arrived_at}
    order by replaced_at, replacement.id limit {delivery.quantity}
    """)
  for id in untraced {
    cartridge_id = row.required(
      tx.one<Int>(
        "select id from {stock.spares()} where delivery_id = {delivery.id} order by id limit 1"
      )
    )
    stock.install(edit tx, cartridge_id, delivery.floor_id)
    tx.must_change("update {Replacements.rows()} set cartridge_id = {cartridge_id} where id = {id}")
  }
}

data Replacement is Row {
  id: Int,
  printer_id: Id<Printers>,
  color: Color,
  floor_id: Id<Floors>,
  replaced_at: Moment,
  sku: Text?,  // It's none if the cartridge is untraced.
}

Replacement is Json { writes_null = true }

fn list_replacements(_: Facilities, area: Area, paging: Paging) -> Page<Replacement> {
  rows: sql.Rows<Replacement> = """
    select replacement.id, printer_id, color, replacement.floor_id, replaced_at, sku
    from {Replacements.rows()}
    join {places.floors_in(area)} on floor.id = replacement.floor_id
    left join {stock.cartridges()} on cartridge.id = replacement.cartridge_id
    """
  db.page<Replacement>(rows, "id desc", paging.page())
}
