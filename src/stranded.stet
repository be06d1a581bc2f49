// A spare is stranded when no printer that's still in use in its building can take it.
import json { Json }
import sql { Row }
import server/db { Page }
import server/http
import server/row_ids { Id }
import server/verbs { Verbs }
import ./access { Bearer, Facilities }
import ./catalog
import ./cupboards
import ./inputs { Paging }
import ./places { Area, Buildings, Floors }
import ./printers { Printers }

pub fn add_routes(edit router: http.Router<Bearer>) { router.read("GET /stranded", list_stranded) }

data Stranded is Json, Row {
  floor_id: Id<Floors>,
  sku: Text,
  quantity: Int,
  retired_printer_ids: List<Id<Printers>>,  // The printers in its building that used to take it.
  usable_in_building_ids: List<Id<Buildings>>,
}

// A row for each printer, and each type of cartridge that fits it.
data PrinterFit is Row { printer_id: Int, building_id: Int, sku: Text, is_retired: Bool }

fn printer_fits() -> sql.Rows<PrinterFit> {
  """
    select printer.id as printer_id, floor.building_id, fit.sku, retired_at is not null as is_retired
    from {printers.all()}
    join {places.floors_in(Area {})} on floor.id = printer.floor_id
    join {catalog.fits()} on fit.model_id = printer.model_id
    """
}

fn list_stranded(_: Facilities, area: Area, paging: Paging) -> Page<Stranded> {
  rows: sql.Rows<Stranded> = """
    select floor_id, sku, quantity,
      array(select printer_id from {printer_fits()} fitting
        where fitting.sku = cupboard.sku and fitting.building_id = cupboard.building_id
        order by printer_id) as retired_printer_ids,
      array(select distinct fitting.building_id from {printer_fits()} fitting
        where fitting.sku = cupboard.sku and not is_retired order by 1) as usable_in_building_ids
    from (
      select floor_id, sku, quantity,
        (select building_id from {places.floors_in(Area {})} where id = stocked.floor_id) as building_id
      from {cupboards.stocked(area)} stocked) cupboard
    where not exists (select 1 from {printer_fits()} fitting
      where fitting.sku = cupboard.sku and fitting.building_id = cupboard.building_id and not is_retired)
    """
  db.page<Stranded>(rows, "floor_id, sku", paging.page())
}
