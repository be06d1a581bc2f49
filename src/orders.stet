// An order is for one cartridge. The service raises it for a need that nothing else can fill, and
// withdraws it if that changes before facilities have placed it with their supplier. A placed order
// stands until it's delivered or canceled, and any printer in its building may claim it.
import error
import json { Json }
import sql { Row }
import server/db { Page, Tx }
import server/http
import server/row
import server/row_ids { Id }
import server/tables
import server/verbs { Verbs }
import ./access { Bearer, Facilities }
import ./inputs { Paging }
import ./needs
import ./places { Area, Buildings, Floor, Floors }
import ./printers { Printers }
import ./stock { Delivery }
import ./toner { Color }

pub fn add_routes(edit router: http.Router<Bearer>) {
  router.read("GET /orders", list_orders)
  router.change("POST /orders/:id/place", place)
  router.change("POST /orders/:id/cancel", cancel)
}

pub type Orders {}

Orders is tables.Shared {
  name = "toner_order"
  fixed = ["printer_id", "color", "floor_id", "sku"]
}

pub Orders is row_ids.Table {
  Key = Int
  fn column() -> row_ids.Column { Orders.whole().ids_in("id") }
}

type Status = raised | withdrawn | placed | delivered | canceled
Status is Json
Status is Row

pub fn placed() -> sql.Rows<Orders> { Orders.rows().where("status = 'placed'").read_only() }

// What to order, and where it's to be delivered.
pub data Wanted is Row { printer_id: Id<Printers>, color: Color, floor_id: Id<Floors>, sku: Text }

data Raised is Row { id: Id<Orders>, wanted: Wanted }

// Makes the building's raised orders exactly `wanted`, and leaves alone those that it already has.
pub fn raise_only(edit tx: Tx, building_id: Id<Buildings>, wanted: [Wanted]) {
  raised = tx.all<Raised>("""
    select toner_order.* from {Orders.rows()}
    join {places.floors_in(Area { building_id })} on floor.id = toner_order.floor_id
    where status = 'raised'
    """)
  (to_keep, existing) = (Set.of(wanted), Set.of(raised.map(order => order.wanted)))
  for order in raised {
    if to_keep.has(order.wanted) { continue }
    tx.must_change("update {Orders.rows()} set status = 'withdrawn' where id = {order.id}")
  }

  for each in wanted {
    if not existing.has(each) { tx.insert(Orders.rows(), each) }
  }
}

// A delivery closes as many of its building's placed orders for that type as it has cartridges.
pub fn receive(edit tx: Tx, floor: Floor, delivery: Delivery) {
  _ = close(edit tx, placed(), floor.building_id, delivery, delivery.quantity)
}

// Has a delivery close up to `most` of `orders`, and returns how many. Those for its own floor go
// first, and then the oldest. It can't have been for one that was raised after it arrived.
fn close(
  edit tx: Tx,
  orders: sql.Rows<Orders>,
  building_id: Id<Buildings>,
  delivery: Delivery,
  most: Int,
) -> Int {
  ids = tx.all<Int>("""
    select toner_order.id from {orders}
    join {places.floors_in(Area { building_id })} on floor.id = toner_order.floor_id
    where sku = {delivery.sku} and raised_at <= {delivery.arrived_at + inputs.clock_error}
    order by floor_id <> {delivery.floor_id}, toner_order.id limit {most}
    """)
  tx.execute("""
    update {Orders.rows()} set status = 'delivered', closed_by = {delivery.id} where id = any({ids})
    """)
  ids.size
}

// `left_over` is how many more cartridges a delivery has than orders that it has closed.
data Surplus is Row { delivery: Delivery, left_over: Int }

// The orders that a void delivery had closed go to the later ones that can have brought them,
// earliest first. The rest are still to come.
pub fn take_back(edit tx: Tx, building_id: Id<Buildings>, voided: Delivery) {
  orders = Orders.rows().where("closed_by = {voided.id}")
  var left = row.required(tx.one<Int>("select count(*) from {orders}"))
  if left == 0 { return }

  surpluses = tx.all<Surplus>("""
    select * from (
      select delivery.*, quantity - (select count(*) from {Orders.rows()}
        where toner_order.closed_by = delivery.id) as left_over
      from {stock.standing_deliveries()}
      join {places.floors_in(Area { building_id })} on floor.id = delivery.floor_id
      where sku = {voided.sku} and delivery.id > {voided.id} and not is_found) later
    where left_over > 0 order by id
    """)
  for later in surpluses {
    left -= close(edit tx, orders.read_only(), building_id, later.delivery, later.left_over)
    if left == 0 { return }
  }

  tx.execute("update {orders} set status = 'placed', closed_by = null")
}

// ## Routes

data Order is Json, Row {
  id: Id<Orders>,
  status: Status,
  printer_id: Id<Printers>,
  color: Color,
  floor_id: Id<Floors>,
  sku: Text,
  raised_at: Moment,
}

data Filter is http.Query { status: Status? = none }

fn list_orders(_: Facilities, area: Area, filter: Filter, paging: Paging) -> Page<Order> {
  var rows = Orders.rows().where("floor_id in (select floor.id from {places.floors_in(area)})")
  if filter.status is some(status) { rows = rows.where("status = {status}") }
  db.page<Order>(rows, "id", paging.page())
}

fn place(_: Facilities, edit tx: Tx, id: Id<Orders>) -> Order {
  change_status(edit tx, id, :raised, :placed)
}

// For an order that the supplier won't fill. If it's still needed, another is raised.
fn cancel(_: Facilities, edit tx: Tx, id: Id<Orders>) -> Order {
  change_status(edit tx, id, :placed, :canceled)
}

fn change_status(edit tx: Tx, id: Id<Orders>, expected: Status, status: Status) -> Order {
  order = error.found(tx.find<Order>(Orders.rows(), id))
  if order.status != expected {
    fail error.conflict("The order is {order.status}, and not {expected}.", code: "wrong_status")
  }

  changed = Order { ..order, status }
  tx.save(Orders.rows(), order, changed)
  needs.plan(edit tx, places.building_of(edit tx, order.floor_id))
  changed
}
