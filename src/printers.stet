// Facilities register printers, give each a token of its own, and say when one moves or retires.
import error
import json { Json }
import sql { Row }
import server/auth
import server/db { Page, Tx }
import server/http { Created }
import server/row
import server/row_ids { Id }
import server/tables
import server/verbs { Verbs }
import ./access { Bearer, Facilities }
import ./catalog { Models }
import ./inputs { Name, Paging }
import ./needs
import ./places { Area, Floors }

pub fn add_routes(edit router: http.Router<Bearer>) {
  router.change("POST /printers", add_printer)
  router.read("GET /printers", list_printers)
  router.change("POST /printers/:id/token", replace_token, key: :ignored)
  router.change("POST /printers/:id/relocate", relocate)
  router.change("POST /printers/:id/retire", retire)
}

pub type Printers {}

Printers is tables.Shared {
  name = "printer"
  fixed = ["model_id"]
}

pub Printers is row_ids.Table {
  Key = Int
  fn column() -> row_ids.Column { Printers.whole().ids_in("id") }
}

pub data Printer is Row {
  id: Id<Printers>,
  name: Text,
  model_id: Id<Models>,
  floor_id: Id<Floors>,
  retired_at: Moment?,
}

pub Printer is Json { writes_null = true }

pub fn all() -> sql.Rows<Printers> { Printers.rows().read_only() }

// The printers that haven't been retired.
pub fn active() -> sql.Rows<Printers> { Printers.rows().where("retired_at is null").read_only() }

pub fn find_by_token(hash: [u8; 32]) -> Printer? {
  Printers.whole().find_by_token<Printer>("token_hash", hash)
}

pub fn with_token(edit tx: Tx, hash: [u8; 32]) -> Printer? {
  tx.one<Printer>("select * from {active()} where token_hash = {hash}")
}

data NewPrinter is Json { name: Name, model_id: Id<Models>, floor_id: Id<Floors> }

fn add_printer(_: Facilities, edit tx: Tx, new: NewPrinter) -> Created<Printer> {
  catalog.check_model(edit tx, new.model_id)
  floor = places.find_floor(edit tx, new.floor_id)
  Created(row.required(tx.execute_one<Printer>("""
    insert into {Printers.rows()} (name, model_id, floor_id)
    values ({new.name}, {new.model_id}, {floor.id})
    returning id, name, model_id, floor_id, retired_at
    """)))
}

fn list_printers(_: Facilities, area: Area, paging: Paging) -> Page<Printer> {
  rows = Printers.rows().where("floor_id in (select floor.id from {places.floors_in(area)})")
  db.page<Printer>(rows, "id", paging.page())
}

fn find_active(edit tx: Tx, id: Id<Printers>) -> Printer {
  printer = error.found(tx.find<Printer>(Printers.rows(), id))
  if printer.retired_at is not none { fail error.conflict("It has been retired.", code: "retired") }
  printer
}

// The printer's last token stops working.
fn replace_token(_: Facilities, edit tx: Tx, id: Id<Printers>) -> http.Response {
  printer = find_active(edit tx, id)
  token = auth.new_token()
  tx.must_change("update {Printers.rows()} set token_hash = {token.hash} where id = {printer.id}")
  http.json_with_token(201, "token", token)
}

data Destination is Json { floor_id: Id<Floors> }

fn relocate(_: Facilities, edit tx: Tx, id: Id<Printers>, destination: Destination) -> Printer {
  printer = find_active(edit tx, id)
  from = places.find_floor(edit tx, printer.floor_id)
  to = places.find_floor(edit tx, destination.floor_id)
  moved = Printer { ..printer, floor_id: to.id }
  tx.save(Printers.rows(), printer, moved)
  needs.plan_both(edit tx, from.building_id, to.building_id)
  moved
}

// Its token ends, and whatever it had claimed is free for other printers.
fn retire(_: Facilities, edit tx: Tx, id: Id<Printers>) -> Printer {
  printer = find_active(edit tx, id)
  tx.must_change(
    "update {Printers.rows()} set retired_at = now(), token_hash = null where id = {id}"
  )
  needs.close_all(edit tx, id)
  needs.plan(edit tx, places.building_of(edit tx, printer.floor_id))
  row.required(tx.find<Printer>(Printers.rows(), id))
}
