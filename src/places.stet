// The company's buildings, their floors, and the cupboards on those.
import error
import json { Json }
import sql { Row }
import server/db { Page, Tx }
import server/http { Created }
import server/row_ids { Id }
import server/tables
import server/verbs { Verbs }
import ./access { Bearer, Facilities, Mailroom }
import ./inputs { Name, Paging }

pub fn add_routes(edit router: http.Router<Bearer>) {
  router.change("POST /buildings", add_building)
  router.read("GET /buildings", list_buildings)
  router.change("POST /floors", add_floor)
  router.read("GET /floors", list_floors)
}

// ## Buildings

pub type Buildings {}
Buildings is tables.Shared { name = "building" }

pub Buildings is row_ids.Table {
  Key = Int
  fn column() -> row_ids.Column { Buildings.whole().ids_in("id") }
}

data NewBuilding is Json { name: Name }
data Building is Json, Row { id: Id<Buildings>, name: Text }

fn add_building(_: Facilities, edit tx: Tx, new: NewBuilding) -> Created<Building> {
  added = tx.execute_one<Building>("""
    insert into {Buildings.rows()} (name) values ({new.name})
    on conflict (name) do nothing returning *
    """)
  Created(added else fail error.conflict("A building has that name.", code: "name_taken"))
}

fn list_buildings(_: Mailroom, paging: Paging) -> Page<Building> {
  db.page<Building>(Buildings.rows(), "id", paging.page())
}

// ## Floors

pub type Floors {}

Floors is tables.Shared {
  name = "floor"
  fixed = ["building_id"]
}

pub Floors is row_ids.Table {
  Key = Int
  fn column() -> row_ids.Column { Floors.whole().ids_in("id") }
}

data NewFloor is Json { building_id: Id<Buildings>, name: Name }
pub data Floor is Json, Row { id: Id<Floors>, building_id: Id<Buildings>, name: Text }

// Narrows a list to one building or one floor.
pub data Area is http.Query { building_id: Id<Buildings>? = none, floor_id: Id<Floors>? = none }

pub fn floors_in(area: Area) -> sql.Rows<Floors> {
  var rows = Floors.rows()
  if area.building_id is some(id) { rows = rows.where("building_id = {id}") }
  if area.floor_id is some(id) { rows = rows.where("id = {id}") }
  rows.read_only()
}

pub fn find_floor(edit tx: Tx, id: Id<Floors>) -> Floor {
  tx.find<Floor>(Floors.rows(), id) else fail error.not_found("There's no such floor.")
}

pub fn building_of(edit tx: Tx, floor_id: Id<Floors>) -> Id<Buildings> {
  find_floor(edit tx, floor_id).building_id
}

fn add_floor(_: Facilities, edit tx: Tx, new: NewFloor) -> Created<Floor> {
  building = tx.find<Building>(Buildings.rows(), new.building_id)
    else fail error.not_found("There's no such building.")
  added = tx.execute_one<Floor>("""
    insert into {Floors.rows()} (building_id, name) values ({building.id}, {new.name})
    on conflict (building_id, name) do nothing returning *
    """)
  Created(added else fail error.conflict("The building has that floor.", code: "name_taken"))
}

fn list_floors(_: Mailroom, area: Area, paging: Paging) -> Page<Floor> {
  db.page<Floor>(floors_in(area), "id", paging.page())
}

// ## Cupboards

// A cupboard is one type of cartridge on one floor, so a floor has one for each type. It has no
// table, and other rows name it by these two columns.
pub data Cupboard is Row { floor_id: Id<Floors>, sku: Text }
