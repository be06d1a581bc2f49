// An order is for one cartridge. The service raises it for a need that nothing else can fill, and
// withdraws it if that changes before facilities have placed it with their supplier.
import json { Json }
import sql { Row }
import server/db { Page, Tx }
import server/http
import server/row_ids { Id }
import server/tables
import server/verbs { Verbs }
import ./access { Facilities }
import ./inputs { Paging }
import ./places { Area, Buildings, Floors }
import ./printers { Printers }
import ./toner { Color }

pub fn add_routes(edit router: http.Router<Text>) { router.read("GET /orders", list_orders) }

pub type Orders {}

Orders is tables.Shared {
  name = "toner_order"
  fixed = ["printer_id", "color", "floor_id", "sku"]
}

pub Orders is row_ids.Table {
  Key = Int
  fn column() -> row_ids.Column { Orders.whole().ids_in("id") }
}

type Status = raised | withdrawn
Status is Json
Status is Row

// What to order, and where it's to be delivered.
pub data Wanted is Row { printer_id: Id<Printers>, color: Color, floor_id: Id<Floors>, sku: Text }

data Raised is Row { id: Id<Orders>, wanted: Wanted }

// Makes the building's raised orders exactly `wanted`, and leaves alone those that it already has.
pub fn raise_only(edit tx: Tx, building_id: Id<Buildings>, wanted: [Wanted]) {
  raised = tx.all<Raised>("""
    select toner_order.* from {Orders.rows()}
    join {places.floors_in(Area { building_id })} on floor.id = toner_order.floor_id
    where status = 'raised'
    """)
  for order in raised {
    if wanted.has(order.wanted) { continue }
    tx.must_change("update {Orders.rows()} set status = 'withdrawn' where id = {order.id}")
  }

  for each in wanted {
    if not raised.any(order => order.wanted == each) { tx.insert(Orders.rows(), each) }
  }
}

data Order is Json, Row {
  id: Id<Orders>,
  status: Status,
  printer_id: Id<Printers>,
  color: Color,
  floor_id: Id<Floors>,
  sku: Text,
  raised_at: Moment,
}

data Filter is http.Query { status: Status? = none }

fn list_orders(_: Facilities, area: Area, filter: Filter, paging: Paging) -> Page<Order> {
  var rows = Orders.rows().where("floor_id in (select floor.id from {places.floors_in(area)})")
  if filter.status is some(status) { rows = rows.where("status = {status}") }
  db.page<Order>(rows, "id", paging.page())
}
