// The company's buildings.
import error
import json { Json }
import sql { Row }
import server/db { Tx }
import server/http { Created }
import server/row_ids { Id }
import server/tables
import server/verbs { Verbs }
import ./access { Facilities }
import ./inputs { Name }

pub fn add_routes(edit router: http.Router<Text>) { router.change("POST /buildings", add_building) }

pub type Buildings {}
Buildings is tables.Shared { name = "building" }

pub Buildings is row_ids.Table {
  Key = Int
  fn column() -> row_ids.Column { Buildings.whole().ids_in("id") }
}

data NewBuilding is Json { name: Name }
data Building is Json, Row { id: Id<Buildings>, name: Text }

fn add_building(_: Facilities, edit tx: Tx, new: NewBuilding) -> Created<Building> {
  added = tx.execute_one<Building>("""
    insert into {Buildings.rows()} (name) values ({new.name})
    on conflict (name) do nothing returning *
    """)
  Created(added else fail error.conflict("A building has that name.", code: "name_taken"))
}
