// The books. Each cartridge that was recorded has one row, which is always in exactly one place.
// Only this module writes those rows, and the database refuses to lose one.
import error
import json { Json }
import sql { Row }
import server/db { Tx }
import server/row
import server/row_ids { Id }
import server/tables
import ./places { Floors }
import ./toner { Sku }

pub type Quantity = Int where 1 <= it <= 1000

pub type Place = cupboard | in_transit | installed | written_off | voided
pub Place is Json
pub Place is Row

pub type Deliveries {}
Deliveries is tables.Shared { name = "delivery" }

pub Deliveries is row_ids.Table {
  Key = Int
  fn column() -> row_ids.Column { Deliveries.whole().ids_in("id") }
}

pub type Cartridges {}

Cartridges is tables.Shared {
  name = "cartridge"
  fixed = ["delivery_id", "sku"]
}

pub fn deliveries() -> sql.Rows<Deliveries> { Deliveries.rows().read_only() }

// Those that haven't been voided.
pub fn standing_deliveries() -> sql.Rows<Deliveries> { deliveries().where("not is_void") }

pub fn cartridges() -> sql.Rows<Cartridges> { Cartridges.rows().read_only() }

pub fn spares() -> sql.Rows<Cartridges> { cartridges().where("place = 'cupboard'") }

// Those that a printer could still use. One that's in transit has the floor that it's going to.
pub fn unused() -> sql.Rows<Cartridges> {
  cartridges().where("place in ('cupboard', 'in_transit')")
}

pub data Delivery is Row {
  id: Id<Deliveries>,
  floor_id: Id<Floors>,
  sku: Text,
  quantity: Int,
  arrived_at: Moment,
  is_found: Bool,  // Whether a count turned these up, and the mailroom hadn't recorded them.
  is_void: Bool,
  matched: Int = 0,  // How many of its cartridges a count had already put on the books.
}

pub Delivery is Json { skip matched }
pub Delivery is row_ids.Searchable

// Puts new cartridges in a floor's cupboard, apart from the `matched` ones that a count has found.
pub fn deliver(
  edit tx: Tx,
  floor_id: Id<Floors>,
  sku: Sku,
  quantity: Quantity,
  arrived_at: Moment,
  is_found: Bool = false,
  matched: Int = 0,
) -> Delivery {
  delivery = row.required(tx.execute_one<Delivery>("""
    insert into {Deliveries.rows()} (floor_id, sku, quantity, arrived_at, is_found, matched)
    values ({floor_id}, {sku}, {quantity}, {arrived_at}, {is_found}, {matched}) returning *
    """))
  tx.execute("""
    insert into {Cartridges.rows()} (delivery_id, sku, floor_id, place, since)
    select {delivery.id}, {sku}, {floor_id}, 'cupboard', {delivery.arrived_at}
    from generate_series(1, {quantity - matched})
    """)
  delivery
}

// Takes as many cartridges off the books as a delivery put on, from its floor's spares and from
// those that have been written off there since. If it's been counted since, that count has already
// written off what never came, so those go first.
pub fn void(edit tx: Tx, delivery: Delivery, is_counted: Bool) -> Delivery {
  added = delivery.quantity - delivery.matched
  ids = tx.all<Int>("""
    select id from {cartridges()}
    where floor_id = {delivery.floor_id} and sku = {delivery.sku} and (place = 'cupboard'
      or (place = 'written_off' and (since >= {delivery.arrived_at} or delivery_id = {delivery.id})))
    order by (place = 'written_off') <> {is_counted}, case when place = 'written_off' then since end,
      delivery_id <> {delivery.id}, id
    limit {added}
    """)
  if ids.size < added {
    fail error.conflict(
      "It added {added}, and its floor has only {ids.size} left to take back.",
      code: "too_few_spares",
    )
  }

  tx.execute("""
    update {Cartridges.rows()} set place = 'voided', voided_by = {delivery.id}, since = now()
    where id = any({ids})
    """)
  voided = Delivery { ..delivery, is_void: true }
  tx.save(Deliveries.rows(), delivery, voided)
  voided
}

// Returns the ids of the spares that a delivery brought, oldest first.
pub fn left_of(edit tx: Tx, delivery: Delivery) -> List<Int> {
  tx.all<Int>("select id from {spares()} where delivery_id = {delivery.id} order by id")
}

// `floor_id` is the printer's.
pub fn install(edit tx: Tx, cartridge_id: Int, floor_id: Id<Floors>) {
  tx.must_change("""
    update {Cartridges.rows()} set place = 'installed', floor_id = {floor_id}, move_id = null, since = now()
    where id = {cartridge_id}
    """)
}

pub fn count(edit tx: Tx, floor_id: Id<Floors>, sku: Sku) -> Int {
  row.required(
    tx.one<Int>("select count(*) from {spares()} where floor_id = {floor_id} and sku = {sku}")
  )
}

// Returns the ids of that many of a cupboard's spares, oldest first.
pub fn pick(edit tx: Tx, floor_id: Id<Floors>, sku: Sku, quantity: Int) -> List<Int> {
  ids = tx.all<Int>("""
    select id from {spares()} where floor_id = {floor_id} and sku = {sku} order by id limit {quantity}
    """)
  if ids.size < quantity {
    fail error.conflict("That floor has only {ids.size} on the books.", code: "too_few_spares")
  }

  ids
}

pub fn write_off(edit tx: Tx, ids: [Int]) {
  tx.execute(
    "update {Cartridges.rows()} set place = 'written_off', since = now() where id = any({ids})"
  )
}

pub fn send(edit tx: Tx, ids: [Int], move_id: Int, to: Id<Floors>) {
  tx.execute("""
    update {Cartridges.rows()}
    set place = 'in_transit', floor_id = {to}, move_id = {move_id}, since = now() where id = any({ids})
    """)
}

// Puts up to `most` of those that are in transit to a floor in its cupboard, from the oldest moves
// first, and returns how many.
pub fn arrive_early(edit tx: Tx, floor_id: Id<Floors>, sku: Sku, most: Int) -> Int {
  ids = tx.all<Int>("""
    select id from {cartridges()}
    where floor_id = {floor_id} and place = 'in_transit' and sku = {sku}
    order by move_id, id limit {most}
    """)
  tx.execute("""
    update {Cartridges.rows()} set place = 'cupboard', move_id = null, since = now()
    where id = any({ids})
    """)
  ids.size
}

// This leaves out any of the move's cartridges that have already turned up in a printer or a count.
pub fn end_transit(edit tx: Tx, move_id: Int, place: Place) {
  tx.execute("""
    update {Cartridges.rows()} set place = {place}, move_id = null, since = now()
    where move_id = {move_id}
    """)
}
