// Staff carry spares from one floor to another, in the same building or not. From when they're sent
// until they arrive they're in transit, and count toward the floor that they're going to.
import error
import json { Json }
import sql { Row }
import server/db { Page, Tx }
import server/http { Created }
import server/row
import server/row_ids { Id }
import server/tables
import server/verbs { Verbs }
import ./access { Bearer, Facilities, Mailroom }
import ./catalog
import ./doubts
import ./inputs { Paging }
import ./needs
import ./places { Area, Cupboard, Floors }
import ./stock { Quantity }
import ./toner { Sku }

pub fn add_routes(edit router: http.Router<Bearer>) {
  router.change("POST /moves", send)
  router.read("GET /moves", list_moves)
  router.change("POST /moves/:id/arrive", arrive)
  router.change("POST /moves/:id/lose", lose)
}

pub type Moves {}
Moves is tables.Shared { name = "move" }

Moves is row_ids.Table {
  Key = Int
  fn column() -> row_ids.Column { Moves.whole().ids_in("id") }
}

pub fn arrived() -> sql.Rows<Moves> { Moves.rows().where("status = 'arrived'").read_only() }

type Status = in_transit | arrived | lost
Status is Json
Status is Row

data NewMove is Json {
  from_floor_id: Id<Floors>,
  to_floor_id: Id<Floors>,
  sku: Sku,
  quantity: Quantity,
}

data Move is Json, Row {
  id: Id<Moves>,
  status: Status,
  from_floor_id: Id<Floors>,
  to_floor_id: Id<Floors>,
  sku: Text,
  quantity: Int,
  sent_at: Moment,
}

// Staff may move spares that are claimed. The printers that claimed them then get others, or
// orders.
fn send(_: Mailroom, edit tx: Tx, new: NewMove) -> Created<Move> {
  error.check(new.from_floor_id != new.to_floor_id, "A move is between two different floors.")
  from = places.find_floor(edit tx, new.from_floor_id)
  to = places.find_floor(edit tx, new.to_floor_id)
  catalog.check_sku(edit tx, new.sku)

  move = row.required(tx.execute_one<Move>("""
    insert into {Moves.rows()} (status, from_floor_id, to_floor_id, sku, quantity, sent_at)
    values ('in_transit', {from.id}, {to.id}, {new.sku}, {new.quantity}, now()) returning *
    """))
  source = Cupboard { floor_id: from.id, sku: new.sku }
  picked = stock.pick(edit tx, source, new.quantity)
  stock.send(edit tx, picked, move.id.value, to.id)
  doubts.end_if_empty(edit tx, source)
  needs.plan_both(edit tx, from.building_id, to.building_id)
  Created(move)
}

fn arrive(_: Mailroom, edit tx: Tx, id: Id<Moves>) -> Move { finish(edit tx, id, is_lost: false) }

// Writes the cartridges off.
fn lose(_: Facilities, edit tx: Tx, id: Id<Moves>) -> Move { finish(edit tx, id, is_lost: true) }

fn finish(edit tx: Tx, id: Id<Moves>, is_lost: Bool) -> Move {
  move = error.found(tx.find<Move>(Moves.rows(), id))
  if move.status != :in_transit {
    fail error.conflict("The move has already ended.", code: "wrong_status")
  }

  ended = Move { ..move, status: if is_lost { :lost } else { :arrived } }
  tx.save(Moves.rows(), move, ended)
  stock.end_transit(edit tx, id.value, if is_lost { :written_off } else { :cupboard })
  needs.plan(edit tx, places.building_of(edit tx, move.to_floor_id))
  ended
}

data Filter is http.Query { status: Status? = none }

// `area` is where the cartridges are going.
fn list_moves(_: Mailroom, area: Area, filter: Filter, paging: Paging) -> Page<Move> {
  var rows = Moves.rows().where("to_floor_id in (select floor.id from {places.floors_in(area)})")
  if filter.status is some(status) { rows = rows.where("status = {status}") }
  db.page<Move>(rows, "id", paging.page())
}
