// When a printer shows a new cartridge, this works out which spare that was.
import json { Json }
import sql { Row }
import server/db { Page, Tx }
import server/http
import server/row
import server/row_ids { Id }
import server/tables
import server/verbs { Verbs }
import ./access { Bearer, Facilities }
import ./catalog
import ./doubts
import ./inputs { Paging }
import ./needs
import ./places { Area, Cupboard, Floors }
import ./printers { Printer, Printers }
import ./spare_choice { Pile, Taker }
import ./stock { Delivery }
import ./toner { Color }

pub fn add_routes(edit router: http.Router<Bearer>) {
  router.read("GET /replacements", list_replacements)
}

type Replacements {}
Replacements is tables.Shared { name = "replacement" }

// If the books have no spare that it could have been, the replacement is untraced and uses none.
pub fn record(edit tx: Tx, printer: Printer, color: Color, at: Moment) {
  // It installs one cartridge from the pile that's chosen for this printer and color, and no other.
  claim before find_taker(_, whose, which) { whose == printer and which == color }
  claim before find_piles(_, whose) { find_taker returned whose }
  claim before spare_choice.choose(whose, found) {
    find_taker returned whose and find_piles returned found
  }

  claim before stock.install(_, installed, floor_id) {
    floor_id == printer.floor_id
      and any spare_choice.choose returned some(pile) { installed == pile.oldest_id }
  }

  claim if succeeds {
    stock.install.calls.size == if spare_choice.choose returned none { 0 } else { 1 }
  }

  // It puts cupboards in doubt just when it's untraced.
  claim if succeeds {
    (doubts.add_for_replacement(_, printer, color, _) returned _)
      == (spare_choice.choose returned none)
  }

  taker = find_taker(edit tx, printer, color)
  chosen = spare_choice.choose(taker, find_piles(edit tx, taker))
  if chosen is some(pile) {
    stock.install(edit tx, pile.oldest_id, printer.floor_id)
    doubts.end_if_empty(edit tx, Cupboard { floor_id: Id<Floors>(pile.floor_id), sku: pile.sku })
  }

  id = row.required(tx.execute_one<Int>("""
    insert into {Replacements.rows()} (printer_id, color, floor_id, replaced_at, cartridge_id)
    values ({printer.id}, {color}, {printer.floor_id}, {at}, {chosen?.oldest_id}) returning id
    """))
  if chosen is none { doubts.add_for_replacement(edit tx, printer, color, id) }
}

fn find_taker(edit tx: Tx, printer: Printer, color: Color) -> Taker {
  row.required(tx.one<Taker>("""
    select printer.floor_id, need.sku as claimed_sku,
      case when need.stage = 'in_cupboard' then need.source_floor_id end as claimed_cupboard,
      array(select fit.sku from {catalog.fits()}
        where fit.model_id = printer.model_id and fit.color = {color}) as skus
    from {printers.all()}
    left join {needs.all()} on need.printer_id = printer.id and need.color = {color}
    where printer.id = {printer.id}
    """))
}

fn find_piles(edit tx: Tx, taker: Taker) -> List<Pile> {
  tx.all<Pile>("""
    select floor_id, sku, place = 'cupboard' as is_in_cupboard, min(id) as oldest_id
    from {stock.unused()}
    where floor_id in ({taker.floor_id}, {taker.claimed_cupboard}) and sku = any({taker.skus}::text[])
    group by floor_id, place, sku
    """)
}

// Returns the ids of up to `most` of the untraced replacements that a delivery to that cupboard can
// have been used for, oldest first.
pub fn find_untraced(edit tx: Tx, cupboard: Cupboard, arrived_at: Moment, most: Int) -> List<Int> {
  tx.all<Int>("""
    select replacement.id from {Replacements.rows()}
    join {printers.all()} on printer.id = replacement.printer_id
    join {catalog.fits()} on fit.model_id = printer.model_id and fit.color = replacement.color
    where cartridge_id is null and replacement.floor_id = {cupboard.floor_id}
      and fit.sku = {cupboard.sku} and replaced_at >= {arrived_at}
    order by replaced_at, replacement.id limit {most}
    """)
}

// A printer that's empty gets its cartridge before anyone records the delivery. Those cartridges
// mustn't stay on the books as spares, where they would hold back the next order.
pub fn trace_to(edit tx: Tx, delivery: Delivery, untraced: [Int]) {
  for id in untraced {
    cartridge_id = row.required(
      tx.one<Int>(
        "select id from {stock.spares()} where delivery_id = {delivery.id} order by id limit 1"
      )
    )
    trace_one(edit tx, Untraced { id, floor_id: delivery.floor_id }, cartridge_id)
  }
}

// Takes the first of the spares that are missing from a cupboard to have gone to the replacements
// that have it in doubt, oldest first. Returns how many did.
pub fn trace_missing(edit tx: Tx, cupboard: Cupboard, missing: [Int]) -> Int {
  untraced = tx.all<Untraced>("""
    select replacement.id, replacement.floor_id from {Replacements.rows()}
    join {doubts.of_replacements()} on doubt.replacement_id = replacement.id
    where cartridge_id is null and doubt.floor_id = {cupboard.floor_id} and doubt.sku = {cupboard.sku}
    order by replaced_at, replacement.id limit {missing.size}
    """)
  for at, replacement in untraced { trace_one(edit tx, replacement, missing[at]) }
  untraced.size
}

data Untraced is Row { id: Int, floor_id: Id<Floors> }

fn trace_one(edit tx: Tx, replacement: Untraced, cartridge_id: Int) {
  stock.install(edit tx, cartridge_id, replacement.floor_id)
  tx.must_change(
    "update {Replacements.rows()} set cartridge_id = {cartridge_id} where id = {replacement.id}"
  )
  doubts.end_for_replacement(edit tx, replacement.id)
}

data Replacement is Row {
  id: Int,
  printer_id: Id<Printers>,
  color: Color,
  floor_id: Id<Floors>,
  replaced_at: Moment,
  sku: Text?,  // It's none if the cartridge is untraced.
}

Replacement is Json { writes_null = true }

fn list_replacements(_: Facilities, area: Area, paging: Paging) -> Page<Replacement> {
  rows: sql.Rows<Replacement> = """
    select replacement.id, printer_id, color, replacement.floor_id, replaced_at, sku
    from {Replacements.rows()}
    join {places.floors_in(area)} on floor.id = replacement.floor_id
    left join {stock.cartridges()} on cartridge.id = replacement.cartridge_id
    """
  db.page<Replacement>(rows, "id desc", paging.page())
}
