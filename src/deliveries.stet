// The mailroom records what it has taken to each floor.
import json { Json }
import server/db { Page, Tx }
import server/http { Created }
import server/row_ids { Id }
import server/verbs { Verbs }
import ./access { Bearer, Mailroom }
import ./catalog
import ./inputs { Paging }
import ./needs
import ./orders
import ./places { Area, Floors }
import ./replacements
import ./stock { Delivery, Quantity }
import ./toner { Sku }

pub fn add_routes(edit router: http.Router<Bearer>) {
  router.change("POST /deliveries", add_delivery)
  router.read("GET /deliveries", list_deliveries)
}

data NewDelivery is Json {
  floor_id: Id<Floors>,
  sku: Sku,
  quantity: Quantity,
  arrived_at: Moment? = none,
}

fn add_delivery(_: Mailroom, edit tx: Tx, new: NewDelivery) -> Created<Delivery> {
  arrived_at = new.arrived_at else Clock.now()
  inputs.check_recent("arrived_at", arrived_at)
  floor = places.find_floor(edit tx, new.floor_id)
  catalog.check_sku(edit tx, new.sku)
  delivery = stock.deliver(edit tx, floor.id, new.sku, new.quantity, arrived_at)
  replacements.trace_to(edit tx, delivery)
  orders.receive(edit tx, floor, delivery)
  needs.plan(edit tx, floor.building_id)
  Created(delivery)
}

fn list_deliveries(_: Mailroom, area: Area, paging: Paging) -> Page<Delivery> {
  rows = stock.deliveries().where("floor_id in (select floor.id from {places.floors_in(area)})")
  db.page<Delivery>(rows, "id desc", paging.page())
}
