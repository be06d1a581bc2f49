// The books. Each cartridge that was recorded has one row, which is always in exactly one place.
// Only this module writes those rows, and the database refuses to lose one.
import error
import json { Json }
import sql { Row }
import server/db { Tx }
import server/row
import server/row_ids { Id }
import server/tables
import ./places { Cupboard, Floors }

pub type Quantity = Int where 1 <= it <= 1000

// The last two are off the books. A `duplicate` was written off by a late delivery, and has turned
// out to be a second row for a cartridge that a count found.
pub type Place = cupboard | in_transit | installed | written_off | voided | duplicate
pub Place is Row { duplicate as "matched" }

pub type Deliveries {}
Deliveries is tables.Shared { name = "delivery" }

pub Deliveries is row_ids.Table {
  Key = Int
  fn column() -> row_ids.Column { Deliveries.whole().ids_in("id") }
}

pub type Cartridges {}

Cartridges is tables.Shared {
  name = "cartridge"
  fixed = ["delivery_id", "sku"]
}

pub fn deliveries() -> sql.Rows<Deliveries> { Deliveries.rows().read_only() }

// Those that haven't been voided.
pub fn standing_deliveries() -> sql.Rows<Deliveries> { deliveries().where("not is_void") }

pub fn cartridges() -> sql.Rows<Cartridges> { Cartridges.rows().read_only() }

pub fn spares() -> sql.Rows<Cartridges> { cartridges().where("place = 'cupboard'") }

pub fn spares_in(cupboard: Cupboard) -> sql.Rows<Cartridges> {
  spares().where("floor_id = {cupboard.floor_id} and sku = {cupboard.sku}")
}

// Those that a printer could still use. One that's in transit has the floor that it's going to.
pub fn unused() -> sql.Rows<Cartridges> {
  cartridges().where("place in ('cupboard', 'in_transit')")
}

// ## Deliveries

pub data Delivery is Row {
  id: Id<Deliveries>,
  floor_id: Id<Floors>,
  sku: Text,
  quantity: Int,
  arrived_at: Moment,
  is_found: Bool,  // Whether a count turned these up, and the mailroom hadn't recorded them.
  is_void: Bool,
  matched: Int = 0,  // How many of its cartridges a count had already put on the books.
}

pub Delivery is Json { skip matched }
pub Delivery is row_ids.Searchable

pub fn Delivery.cupboard(self) -> Cupboard { Cupboard { floor_id: @floor_id, sku: @sku } }

// How many cartridges it has put on the books.
pub fn Delivery.added(self) -> Int { @quantity - @matched }

// Puts new cartridges in a cupboard, apart from the `matched` ones that a count has found.
pub fn deliver(
  edit tx: Tx,
  cupboard: Cupboard,
  quantity: Quantity,
  arrived_at: Moment,
  is_found: Bool = false,
  matched: Int = 0,
) -> Delivery {
  delivery = add_delivery(edit tx, cupboard, quantity, arrived_at, is_found, matched)
  add_cartridges(edit tx, delivery, :cupboard, since: delivery.arrived_at)
  delivery
}

fn add_delivery(
  edit tx: Tx,
  cupboard: Cupboard,
  quantity: Int,
  arrived_at: Moment,
  is_found: Bool,
  matched: Int = 0,
) -> Delivery {
  row.required(tx.execute_one<Delivery>("""
    insert into {Deliveries.rows()} (floor_id, sku, quantity, arrived_at, is_found, matched)
    values ({cupboard.floor_id}, {cupboard.sku}, {quantity}, {arrived_at}, {is_found}, {matched})
    returning *
    """))
}

fn add_cartridges(
  edit tx: Tx,
  delivery: Delivery,
  place: Place,
  since: Moment,
  voided_by: Id<Deliveries>? = none,
) {
  tx.execute("""
    insert into {Cartridges.rows()} (delivery_id, sku, floor_id, place, since, voided_by)
    select {delivery.id}, {delivery.sku}, {delivery.floor_id}, {place}, {since}, {voided_by}
    from generate_series(1, {delivery.added()})
    """)
}

// ## Spares, in and out of cupboards

// `floor_id` is the printer's.
pub fn install(edit tx: Tx, cartridge_id: Int, floor_id: Id<Floors>) {
  tx.must_change("""
    update {Cartridges.rows()} set place = 'installed', floor_id = {floor_id}, move_id = null, since = now()
    where id = {cartridge_id}
    """)
}

// How many spares the books have there.
pub fn quantity_in(edit tx: Tx, cupboard: Cupboard) -> Int {
  row.required(tx.one<Int>("select count(*) from {spares_in(cupboard)}"))
}

// Returns the ids of that many of a cupboard's spares, oldest first.
pub fn pick(edit tx: Tx, cupboard: Cupboard, quantity: Int) -> List<Int> {
  ids = tx.all<Int>("select id from {spares_in(cupboard)} order by id limit {quantity}")
  if ids.size < quantity {
    fail error.conflict("That floor has only {ids.size} on the books.", code: "too_few_spares")
  }

  ids
}

pub fn write_off(edit tx: Tx, ids: [Int]) {
  tx.execute(
    "update {Cartridges.rows()} set place = 'written_off', since = now() where id = any({ids})"
  )
}

pub fn send(edit tx: Tx, ids: [Int], move_id: Int, to: Id<Floors>) {
  tx.execute("""
    update {Cartridges.rows()}
    set place = 'in_transit', floor_id = {to}, move_id = {move_id}, since = now() where id = any({ids})
    """)
}

// Puts up to `most` of those that are in transit to a cupboard in it, from the oldest moves
// first, and returns how many.
pub fn arrive_early(edit tx: Tx, cupboard: Cupboard, most: Int) -> Int {
  ids = tx.all<Int>("""
    select id from {cartridges()}
    where floor_id = {cupboard.floor_id} and place = 'in_transit' and sku = {cupboard.sku}
    order by move_id, id limit {most}
    """)
  tx.execute("""
    update {Cartridges.rows()} set place = 'cupboard', move_id = null, since = now()
    where id = any({ids})
    """)
  ids.size
}

// This leaves out any of the move's cartridges that have already turned up in a printer or a count.
pub fn end_transit(edit tx: Tx, move_id: Int, place: Place) {
  tx.execute("""
    update {Cartridges.rows()} set place = {place}, move_id = null, since = now()
    where move_id = {move_id}
    """)
}

// ## Late deliveries, which a count has already seen

// Writes off the spares that a late delivery has just brought.
pub fn write_off_rest(edit tx: Tx, late: Delivery) {
  tx.execute("""
    update {Cartridges.rows()} set place = 'written_off', written_off_by = {late.id}, since = now()
    where delivery_id = {late.id} and place = 'cupboard'
    """)
}

// That many of the cartridges that a late delivery wrote off are ones that a count found.
pub fn match_write_offs(edit tx: Tx, late: Delivery, quantity: Int) {
  ids = tx.all<Int>("""
    select id from {cartridges()} where written_off_by = {late.id} and place = 'written_off'
    order by since, id limit {quantity}
    """)
  tx.execute(
    "update {Cartridges.rows()} set place = {Place.duplicate}, since = now() where id = any({ids})"
  )
  tx.save(Deliveries.rows(), late, Delivery { ..late, matched: late.matched + quantity })
}

// Makes a cartridge that's written off one of that late delivery's write-offs.
pub fn charge_write_off(edit tx: Tx, cartridge_id: Int, late_id: Id<Deliveries>) {
  tx.must_change(
    "update {Cartridges.rows()} set written_off_by = {late_id} where id = {cartridge_id}"
  )
}

// ## Voids, whose steps are in src/voids.stet

// Marks a delivery as void, and takes those cartridges off the books for it.
pub fn void(edit tx: Tx, delivery: Delivery, ids: [Int]) -> Delivery {
  tx.execute("""
    update {Cartridges.rows()} set place = 'voided', voided_by = {delivery.id}, since = now()
    where id = any({ids})
    """)
  voided = Delivery { ..delivery, is_void: true }
  tx.save(Deliveries.rows(), delivery, voided)
  voided
}

// Books that many of a void delivery's spares as found by the count `at`. They're in the cupboard
// already, so the find's own cartridges are voided in their place.
pub fn keep_as_found(edit tx: Tx, voided: Delivery, quantity: Int, at: Moment) {
  find = add_delivery(edit tx, voided.cupboard(), quantity, at, is_found: true)
  add_cartridges(edit tx, find, :voided, since: Clock.now(), voided_by: voided.id)
}
