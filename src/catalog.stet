// The kinds of cartridge, the models of printer, and which fits which.
import error
import json { Json }
import sql { Row }
import server/db { Page, Tx }
import server/http { Created }
import server/row
import server/row_ids { Id }
import server/tables
import server/verbs { Verbs }
import ./access { Bearer, Facilities, Mailroom }
import ./inputs { Name, Paging }
import ./needs
import ./toner { Color, RatedPages, Sku }

pub fn add_routes(edit router: http.Router<Bearer>) {
  router.change("POST /cartridge-types", add_type)
  router.read("GET /cartridge-types", list_types)
  router.change("POST /models", add_model)
  router.read("GET /models", list_models)
  router.change("PUT /models/:id/skus", replace_fits)
}

// ## Cartridge types

pub type Types {}

Types is tables.Shared {
  name = "cartridge_type"
  fixed = ["sku", "color"]
}

Types is row_ids.Table {
  Key = Int
  fn column() -> row_ids.Column { Types.whole().ids_in("id") }
}

pub fn types() -> sql.Rows<Types> { Types.rows().read_only() }

data NewType is Json { sku: Sku, color: Color, rated_pages: RatedPages }
data CartridgeType is Json, Row { id: Id<Types>, sku: Text, color: Color, rated_pages: Int }

fn add_type(_: Facilities, edit tx: Tx, new: NewType) -> Created<CartridgeType> {
  added = tx.execute_one<CartridgeType>("""
    insert into {Types.rows()} (sku, color, rated_pages)
    values ({new.sku}, {new.color}, {new.rated_pages})
    on conflict (sku) do nothing returning *
    """)
  Created(added else fail error.conflict("A cartridge type has that SKU.", code: "sku_taken"))
}

fn list_types(_: Mailroom, paging: Paging) -> Page<CartridgeType> {
  db.page<CartridgeType>(Types.rows(), "id", paging.page())
}

pub fn check_sku(edit tx: Tx, sku: Sku) {
  if tx.one<Int>("select id from {Types.rows()} where sku = {sku}") is none {
    fail error.not_found("There's no such cartridge type.")
  }
}

// ## Models

pub type Models {}
Models is tables.Shared { name = "model" }

pub Models is row_ids.Table {
  Key = Int
  fn column() -> row_ids.Column { Models.whole().ids_in("id") }
}

// A row for each cartridge type that fits a model. Of each color, the one with the lowest
// `position` is the one to order.
pub type Fits {}
Fits is tables.Shared { name = "fit" }

pub fn fits() -> sql.Rows<Fits> { Fits.rows().read_only() }

type Skus = List<Sku>
  where 1 <= it.size <= 100 and Set.of(it).size == it.size, "must be 1 to 100 different SKUs"

data NewModel is Json { name: Name, skus: Skus }
data Model is Json, Row { id: Id<Models>, name: Text, skus: List<Text> }

fn models() -> sql.Rows<Model> {
  """
    select id, name,
      array(select sku from {Fits.rows()} where model_id = model.id order by position) as skus
    from {Models.rows()}
    """
}

pub fn check_model(edit tx: Tx, id: Id<Models>) {
  if tx.find<Model>(models(), id) is none { fail error.not_found("There's no such model.") }
}

// A place for one cartridge in a model of printer. Levels don't say which of the types that fit is
// in it, so it has the rating of the one that's ordered.
pub data Bay is Row { color: Color, rated_pages: RatedPages }

pub fn bays(edit tx: Tx, model_id: Id<Models>) -> List<Bay> {
  tx.all<Bay>("""
    select distinct on (fit.color) fit.color, rated_pages
    from {Fits.rows()} join {Types.rows()} on cartridge_type.sku = fit.sku
    where model_id = {model_id} order by fit.color, position
    """)
}

fn add_model(_: Facilities, edit tx: Tx, new: NewModel) -> Created<Model> {
  added = tx.execute_one<Id<Models>>(
    "insert into {Models.rows()} (name) values ({new.name}) on conflict (name) do nothing returning id"
  )
  id = added else fail error.conflict("A model has that name.", code: "name_taken")
  add_fits(edit tx, id, new.skus)
  Created(row.required(tx.find<Model>(models(), id)))
}

fn add_fits(edit tx: Tx, model_id: Id<Models>, skus: Skus) {
  for position, sku in skus {
    check_sku(edit tx, sku)
    tx.execute("""
      insert into {Fits.rows()} (model_id, sku, position, color)
      values ({model_id}, {sku}, {position}, (select color from {Types.rows()} where sku = {sku}))
      """)
  }
}

data NewFits is Json { skus: Skus }

// For when the maker adds a cartridge or stops selling one. The colors have to stay, since each of
// the model's printers has a slot for each.
fn replace_fits(_: Facilities, edit tx: Tx, id: Id<Models>, new: NewFits) -> Model {
  check_model(edit tx, id)
  colors = bays(edit tx, id).map(bay => bay.color)
  tx.execute("delete from {Fits.rows()} where model_id = {id}")
  add_fits(edit tx, id, new.skus)
  if bays(edit tx, id).map(bay => bay.color) != colors {
    fail error.conflict("A model's colors can't change.", code: "other_colors")
  }

  needs.plan_for_model(edit tx, id)
  row.required(tx.find<Model>(models(), id))
}

fn list_models(_: Mailroom, paging: Paging) -> Page<Model> {
  db.page<Model>(models(), "id", paging.page())
}
