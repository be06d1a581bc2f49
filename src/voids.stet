// The mailroom voids a delivery that it recorded by mistake, which takes as many cartridges off the
// books as that put on. Cartridges of one type are alike, so they needn't be the ones it brought.
import error
import sql { Row }
import server/db { Tx }
import server/http
import server/row
import server/row_ids { Id }
import server/verbs { Verbs }
import ./access { Bearer, Mailroom }
import ./counts
import ./doubts
import ./needs
import ./orders
import ./places
import ./stock { Cartridges, Deliveries, Delivery }

pub fn add_routes(edit router: http.Router<Bearer>) {
  router.change("POST /deliveries/:id/void", void_delivery)
}

fn void_delivery(_: Mailroom, edit tx: Tx, id: Id<Deliveries>) -> Delivery {
  delivery = find_voidable(edit tx, id)
  choices = find_choices(edit tx, delivery)
  check_enough(delivery, choices)

  voided = match counts.first_since(edit tx, delivery.cupboard(), delivery.arrived_at) {
    none => void_uncounted(edit tx, delivery, choices)
    some(counted_at) => void_counted(edit tx, delivery, choices, counted_at)
  }

  building_id = places.building_of(edit tx, delivery.floor_id)
  orders.take_back(edit tx, building_id, voided)
  doubts.end_if_empty(edit tx, delivery.cupboard())
  needs.plan(edit tx, building_id)
  voided
}

fn find_voidable(edit tx: Tx, id: Id<Deliveries>) -> Delivery {
  delivery = error.found(tx.find<Delivery>(stock.deliveries(), id))
  if delivery.is_void {
    fail error.conflict("It's already void.", code: "wrong_status")
  }

  if delivery.is_found {
    fail error.conflict("A count booked it, so correct it with another.", code: "found_by_count")
  }

  delivery
}

// Nobody has counted the cupboard since, so what never came is still among its spares. Those go
// first, and then write-offs.
fn void_uncounted(edit tx: Tx, delivery: Delivery, choices: Choices) -> Delivery {
  stock.void(edit tx, delivery, (choices.spares + choices.write_offs).first_items(delivery.added()))
}

// The first count since has written off what never came, so the write-offs go first. It saw the
// spares, so any that would make up the rest stay as its finds.
fn void_counted(edit tx: Tx, delivery: Delivery, choices: Choices, counted_at: Moment) -> Delivery {
  voided = stock.void(edit tx, delivery, choices.write_offs)
  kept = delivery.added() - choices.write_offs.size
  if kept > 0 { stock.keep_as_found(edit tx, voided, kept, counted_at) }
  hand_over_write_offs(edit tx, voided, counted_at)
  match_freed_finds(edit tx, voided)
  voided
}

// ## Which cartridges it can take

// Each list has the ids of at most as many cartridges as the delivery added.
data Choices is Row { spares: List<Int>, write_offs: List<Int> }

// The earliest write-offs come first. Otherwise the delivery's own cartridges do.
fn find_choices(edit tx: Tx, delivery: Delivery) -> Choices {
  row.required(tx.one<Choices>("""
    select
      array(select id from {stock.spares_in(delivery.cupboard())}
        order by delivery_id = {delivery.id} desc, id limit {delivery.added()}) as spares,
      array(select id from {write_offs_for(delivery)}
        order by since, delivery_id = {delivery.id} desc, id limit {delivery.added()}) as write_offs
    """))
}

// Its cupboard's write-offs since it arrived, and any there that it brought.
fn write_offs_for(delivery: Delivery) -> sql.Rows<Cartridges> {
  stock.cartridges().where("""
    floor_id = {delivery.floor_id} and sku = {delivery.sku} and place = 'written_off'
      and (since >= {delivery.arrived_at} or delivery_id = {delivery.id})
    """)
}

fn check_enough(delivery: Delivery, choices: Choices) {
  left = choices.spares.size + choices.write_offs.size
  if left < delivery.added() {
    fail error.conflict(
      "It added {delivery.added()}, and its floor has only {left} left to take back.",
      code: "too_few_spares",
    )
  }
}

// ## What it leaves for the cupboard's late deliveries

// The write-offs that it took may have been another late delivery's. That one gets those that are
// left of the void one's own, which a void delivery wrote off, or which were gone by the count.
fn hand_over_write_offs(edit tx: Tx, voided: Delivery, counted_at: Moment) {
  owners = tx.all<Id<Deliveries>>("""
    select delivery.id from {stock.cartridges()}
    join {stock.standing_deliveries()} on delivery.id = cartridge.written_off_by
    where voided_by = {voided.id} order by delivery.id
    """)
  left = tx.all<Int>("""
    select cartridge.id from {write_offs_for(voided)}
    left join {stock.deliveries()} on delivery.id = cartridge.written_off_by
    where (delivery.is_void or (written_off_by is null and since <= {counted_at}))
    order by since, cartridge.id limit {owners.size}
    """)
  for n, cartridge_id in left { stock.charge_write_off(edit tx, cartridge_id, owners[n]) }
}

// The late deliveries that stand get the finds that the void has made or freed, in place of
// cartridges that they wrote off. No other find replaces a write-off.
fn match_freed_finds(edit tx: Tx, voided: Delivery) {
  var freed = counts.rematch(edit tx, voided.cupboard())
  for shortfall in shortfalls(edit tx, voided) {
    Shortfall { late, written_off } = shortfall
    quantity = counts.take_earliest(edit freed, late.arrived_at, written_off)
    if quantity > 0 {
      _ = counts.match_found(edit tx, late.cupboard(), late.arrived_at, quantity)
      stock.match_write_offs(edit tx, late, quantity)
    }
  }
}

// A late delivery, and how many of the cartridges that it wrote off still are so.
data Shortfall is Row { late: Delivery, written_off: Int }

// Returns those of the standing deliveries to a void one's cupboard, earliest recorded first.
fn shortfalls(edit tx: Tx, voided: Delivery) -> List<Shortfall> {
  tx.all<Shortfall>("""
    select delivery.*, gone.written_off from {stock.standing_deliveries()}
    join (select written_off_by, count(*) as written_off from {stock.cartridges()}
      where cartridge.floor_id = {voided.floor_id} and cartridge.sku = {voided.sku}
        and place = 'written_off'
      group by written_off_by) gone on gone.written_off_by = delivery.id
    order by delivery.id
    """)
}
