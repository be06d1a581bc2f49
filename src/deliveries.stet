// The mailroom records what it has taken to each floor. src/voids.stet takes back a mistake.
import json { Json }
import server/db { Page, Tx }
import server/http { Created }
import server/row_ids { Id }
import server/verbs { Verbs }
import ./access { Bearer, Mailroom }
import ./catalog
import ./counts
import ./inputs { Paging }
import ./needs
import ./orders
import ./places { Area, Cupboard, Floors }
import ./replacements
import ./stock { Delivery, Quantity }
import ./toner { Sku }

pub fn add_routes(edit router: http.Router<Bearer>) {
  router.change("POST /deliveries", add_delivery)
  router.read("GET /deliveries", list_deliveries)
}

data NewDelivery is Json {
  floor_id: Id<Floors>,
  sku: Sku,
  quantity: Quantity,
  arrived_at: Moment? = none,
}

fn NewDelivery.cupboard(self) -> Cupboard { Cupboard { floor_id: @floor_id, sku: @sku } }

fn add_delivery(_: Mailroom, edit tx: Tx, new: NewDelivery) -> Created<Delivery> {
  arrived_at = new.arrived_at else Clock.now()
  inputs.check_recent("arrived_at", arrived_at)
  floor = places.find_floor(edit tx, new.floor_id)
  catalog.check_sku(edit tx, new.sku)

  // One with no time comes after every count, even if another server's clock timed that.
  is_counted = new.arrived_at is not none
    and counts.first_since(edit tx, new.cupboard(), arrived_at) is not none
  delivery = book(edit tx, new, arrived_at, is_counted)

  orders.receive(edit tx, floor, delivery)
  needs.plan(edit tx, floor.building_id)
  Created(delivery)
}

// Its cartridges first account for the untraced replacements since it arrived, and the others are
// spares. But if a count has seen all that's left of it, they're that count's finds, or are gone.
fn book(edit tx: Tx, new: NewDelivery, arrived_at: Moment, is_counted: Bool) -> Delivery {
  (cupboard, quantity) = (new.cupboard(), new.quantity)
  untraced = replacements.find_untraced(edit tx, cupboard, arrived_at, quantity)
  matched = if is_counted {
    counts.match_found(edit tx, cupboard, arrived_at, quantity - untraced.size)
  } else {
    0
  }

  delivery = stock.deliver(edit tx, cupboard, quantity, arrived_at, matched: matched)
  replacements.trace_to(edit tx, delivery, untraced)
  if is_counted { stock.write_off_rest(edit tx, delivery) }
  delivery
}

fn list_deliveries(_: Mailroom, area: Area, paging: Paging) -> Page<Delivery> {
  rows = stock.deliveries().where("floor_id in (select floor.id from {places.floors_in(area)})")
  db.page<Delivery>(rows, "id desc", paging.page())
}
