// What's in each floor's cupboard, and where all the other cartridges have gone.
import json { Json }
import sql { Row }
import server/db { Page }
import server/http
import server/row_ids { Id }
import server/verbs { Verbs }
import ./access { Facilities, Mailroom }
import ./catalog
import ./inputs { Paging }
import ./places { Area, Floors }
import ./stock

pub fn add_routes(edit router: http.Router<Text>) {
  router.read("GET /spares", list_spares)
  router.read("GET /balance", list_balances)
}

data Spares is Json, Row { floor_id: Id<Floors>, sku: Text, quantity: Int }

fn list_spares(_: Mailroom, area: Area, paging: Paging) -> Page<Spares> {
  rows: sql.Rows<Spares> = """
    select floor_id, sku, count(*) as quantity
    from {stock.spares()} join {places.floors_in(area)} on floor.id = cartridge.floor_id
    group by floor_id, sku
    """
  db.page<Spares>(rows, "floor_id, sku", paging.page())
}

data Balance is Json, Row {
  sku: Text,
  delivered: Int,
  installed: Int,
  in_cupboards: Int,
  in_transit: Int,
  written_off: Int,
}

// The two sides come from different tables: one from the deliveries, and one from the cartridges.
fn list_balances(_: Facilities, paging: Paging) -> Page<Balance> {
  rows: sql.Rows<Balance> = """
    select cartridge_type.sku, counted.*,
      (select coalesce(sum(quantity), 0)::bigint from {stock.deliveries()}
        where delivery.sku = cartridge_type.sku) as delivered
    from {catalog.types()}, lateral (
      select count(*) filter (where place = 'installed') as installed,
        count(*) filter (where place = 'cupboard') as in_cupboards,
        count(*) filter (where place = 'in_transit') as in_transit,
        count(*) filter (where place = 'written_off') as written_off
      from {stock.cartridges()} where cartridge.sku = cartridge_type.sku) counted
    """
  db.page<Balance>(rows, "sku", paging.page())
}
