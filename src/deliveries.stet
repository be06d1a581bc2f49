// The mailroom records what it has taken to each floor, and voids what it recorded by mistake.
import error
import json { Json }
import server/db { Page, Tx }
import server/http { Created }
import server/row_ids { Id }
import server/verbs { Verbs }
import ./access { Bearer, Mailroom }
import ./catalog
import ./counts
import ./doubts
import ./inputs { Paging }
import ./needs
import ./orders
import ./places { Area, Floors }
import ./replacements
import ./stock { Deliveries, Delivery, Quantity }
import ./toner { Sku }

pub fn add_routes(edit router: http.Router<Bearer>) {
  router.change("POST /deliveries", add_delivery)
  router.read("GET /deliveries", list_deliveries)
  router.change("POST /deliveries/:id/void", void_delivery)
}

data NewDelivery is Json {
  floor_id: Id<Floors>,
  sku: Sku,
  quantity: Quantity,
  arrived_at: Moment? = none,
}

fn add_delivery(_: Mailroom, edit tx: Tx, new: NewDelivery) -> Created<Delivery> {
  arrived_at = new.arrived_at else Clock.now()
  inputs.check_recent("arrived_at", arrived_at)
  floor = places.find_floor(edit tx, new.floor_id)
  catalog.check_sku(edit tx, new.sku)
  untraced = replacements.find_untraced(edit tx, floor.id, new.sku, arrived_at, new.quantity)

  // A count since it arrived has seen all that's left of it, and the rest is gone. One with no time
  // comes after every count, even if another server's clock timed that.
  is_counted = new.arrived_at is not none
    and counts.first_since(edit tx, floor.id, new.sku, arrived_at) is not none
  matched = if is_counted {
    counts.match_found(edit tx, floor.id, new.sku, arrived_at, new.quantity - untraced.size)
  } else {
    0
  }

  delivery = stock.deliver(edit tx, floor.id, new.sku, new.quantity, arrived_at, matched: matched)
  replacements.trace_to(edit tx, delivery, untraced)
  if is_counted { stock.write_off_rest(edit tx, delivery) }

  orders.receive(edit tx, floor, delivery)
  needs.plan(edit tx, floor.building_id)
  Created(delivery)
}

fn void_delivery(_: Mailroom, edit tx: Tx, id: Id<Deliveries>) -> Delivery {
  delivery = error.found(tx.find<Delivery>(stock.deliveries(), id))
  if delivery.is_void {
    fail error.conflict("It's already void.", code: "wrong_status")
  }

  if delivery.is_found {
    fail error.conflict("A count booked it, so correct it with another.", code: "found_by_count")
  }

  counted_at = counts.first_since(edit tx, delivery.floor_id, delivery.sku, delivery.arrived_at)
  voided = stock.void(edit tx, delivery, counted_at)
  if counted_at is not none { counts.match_again(edit tx, delivery.floor_id, delivery.sku) }

  building_id = places.find_floor(edit tx, delivery.floor_id).building_id
  orders.take_back(edit tx, building_id, voided)
  doubts.end_if_empty(edit tx, delivery.floor_id, delivery.sku)
  needs.plan(edit tx, building_id)
  voided
}

fn list_deliveries(_: Mailroom, area: Area, paging: Paging) -> Page<Delivery> {
  rows = stock.deliveries().where("floor_id in (select floor.id from {places.floors_in(area)})")
  db.page<Delivery>(rows, "id desc", paging.page())
}
