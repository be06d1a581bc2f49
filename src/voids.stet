// The mailroom voids a delivery that it recorded by mistake, which takes as many cartridges off the
// books as that put on. Cartridges of one type are alike, so they needn't be the ones it brought.
import error
import sql { Row }
import server/db { Tx }
import server/http
import server/row_ids { Id }
import server/verbs { Verbs }
import ./access { Bearer, Mailroom }
import ./counts
import ./doubts
import ./needs
import ./orders
import ./places
import ./stock { Cartridges, Deliveries, Delivery }

pub fn add_routes(edit router: http.Router<Bearer>) {
  router.change("POST /deliveries/:id/void", void_delivery)
}

fn void_delivery(_: Mailroom, edit tx: Tx, id: Id<Deliveries>) -> Delivery {
  delivery = find_voidable(edit tx, id)
  voided = match counts.first_since(edit tx, delivery.cupboard(), delivery.arrived_at) {
    none => void_uncounted(edit tx, delivery)
    some(counted_at) => void_counted(edit tx, delivery, counted_at)
  }

  building_id = places.building_of(edit tx, delivery.floor_id)
  orders.take_back(edit tx, building_id, voided)
  doubts.end_if_empty(edit tx, delivery.cupboard())
  needs.plan(edit tx, building_id)
  voided
}

fn find_voidable(edit tx: Tx, id: Id<Deliveries>) -> Delivery {
  delivery = error.found(tx.find<Delivery>(stock.deliveries(), id))
  if delivery.is_void {
    fail error.conflict("It's already void.", code: "wrong_status")
  }

  if delivery.is_found {
    fail error.conflict("A count booked it, so correct it with another.", code: "found_by_count")
  }

  delivery
}

// Nobody has counted the cupboard since, so what never came is still among its spares. Those go
// first, and then write-offs.
fn void_uncounted(edit tx: Tx, delivery: Delivery) -> Delivery {
  spares = pick_spares(edit tx, delivery, delivery.added())
  write_offs = pick_write_offs(edit tx, delivery, delivery.added() - spares.size)
  check_enough(delivery, spares.size + write_offs.size)
  stock.void(edit tx, delivery, spares + write_offs)
}

// The first count since has written off what never came, so the write-offs go first. It saw the
// spares, so those stay as its finds.
fn void_counted(edit tx: Tx, delivery: Delivery, counted_at: Moment) -> Delivery {
  write_offs = pick_write_offs(edit tx, delivery, delivery.added())
  spares = pick_spares(edit tx, delivery, delivery.added() - write_offs.size)
  check_enough(delivery, write_offs.size + spares.size)

  voided = stock.void(edit tx, delivery, write_offs)
  if not spares.is_empty() {
    stock.keep_as_found(edit tx, voided, spares.size, counted_at)
  }

  hand_over_write_offs(edit tx, voided, counted_at)
  match_freed_finds(edit tx, voided)
  voided
}

// ## Which cartridges it takes

// Returns the ids of up to `most` of its cupboard's spares, its own first.
fn pick_spares(edit tx: Tx, delivery: Delivery, most: Int) -> List<Int> {
  if most == 0 { return [] }
  tx.all<Int>("""
    select id from {stock.spares_in(delivery.cupboard())}
    order by delivery_id = {delivery.id} desc, id limit {most}
    """)
}

// Its cupboard's write-offs since it arrived, and any there that it brought.
fn write_offs_for(delivery: Delivery) -> sql.Rows<Cartridges> {
  stock.cartridges().where("""
    floor_id = {delivery.floor_id} and sku = {delivery.sku} and place = 'written_off'
      and (since >= {delivery.arrived_at} or delivery_id = {delivery.id})
    """)
}

// Returns the ids of up to `most` of those, earliest first, and then its own first.
fn pick_write_offs(edit tx: Tx, delivery: Delivery, most: Int) -> List<Int> {
  if most == 0 { return [] }
  tx.all<Int>("""
    select id from {write_offs_for(delivery)}
    order by since, delivery_id = {delivery.id} desc, id limit {most}
    """)
}

fn check_enough(delivery: Delivery, picked: Int) {
  if picked < delivery.added() {
    fail error.conflict(
      "It added {delivery.added()}, and its floor has only {picked} left to take back.",
      code: "too_few_spares",
    )
  }
}

// ## What it leaves for the cupboard's late deliveries

// The write-offs that it took may have been another late delivery's. That one gets those that are
// left of the void one's own, which a void delivery wrote off, or which were gone by the count.
fn hand_over_write_offs(edit tx: Tx, voided: Delivery, counted_at: Moment) {
  owners = tx.all<Id<Deliveries>>("""
    select delivery.id from {stock.cartridges()}
    join {stock.standing_deliveries()} on delivery.id = cartridge.written_off_by
    where voided_by = {voided.id} order by delivery.id
    """)
  left = tx.all<Int>("""
    select cartridge.id from {write_offs_for(voided)}
    left join {stock.deliveries()} on delivery.id = cartridge.written_off_by
    where (delivery.is_void or (written_off_by is null and since <= {counted_at}))
    order by since, cartridge.id limit {owners.size}
    """)
  for n, cartridge_id in left { stock.charge_write_off(edit tx, cartridge_id, owners[n]) }
}

// The late deliveries that stand get the finds that the void has made or freed, in place of
// cartridges that they wrote off. No other find replaces a write-off.
fn match_freed_finds(edit tx: Tx, voided: Delivery) {
  var freed = counts.rematch(edit tx, voided.cupboard())
  for shortfall in shortfalls(edit tx, voided) {
    Shortfall { late, written_off } = shortfall
    quantity = counts.take_earliest(edit freed, late.arrived_at, written_off)
    if quantity > 0 {
      _ = counts.match_found(edit tx, late.cupboard(), late.arrived_at, quantity)
      stock.match_write_offs(edit tx, late, quantity)
    }
  }
}

// A late delivery, and how many of the cartridges that it wrote off still are so.
data Shortfall is Row { late: Delivery, written_off: Int }

// Returns those of the standing deliveries to a void one's cupboard, earliest recorded first.
fn shortfalls(edit tx: Tx, voided: Delivery) -> List<Shortfall> {
  tx.all<Shortfall>("""
    select delivery.*, gone.written_off from {stock.standing_deliveries()}
    join (select written_off_by, count(*) as written_off from {stock.cartridges()}
      where cartridge.floor_id = {voided.floor_id} and cartridge.sku = {voided.sku}
        and place = 'written_off'
      group by written_off_by) gone on gone.written_off_by = delivery.id
    order by delivery.id
    """)
}
