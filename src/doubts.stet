// When a printer shows toner that the books can't explain, a spare may have gone unnoticed. The
// cupboards that it could have come from are then in doubt, until they're counted or empty.
import sql
import server/db { Tx }
import server/tables
import ./catalog
import ./places { Area, Cupboard }
import ./printers { Printer }
import ./stock
import ./toner { Color }

pub type Doubts {}
Doubts is tables.Shared { name = "doubt" }

pub fn of_replacements() -> sql.Rows<Doubts> {
  Doubts.rows().where("replacement_id is not null").read_only()
}

pub fn of_rises() -> sql.Rows<Doubts> { Doubts.rows().where("replacement_id is null").read_only() }

fn with_spare_for(printer: Printer, color: Color, area: Area) -> sql.Rows<Cupboard> {
  """
    select distinct floor_id, cartridge.sku
    from {stock.spares()}
    join {places.floors_in(area)} on floor.id = cartridge.floor_id
    join {catalog.fits()} on fit.sku = cartridge.sku
    where fit.model_id = {printer.model_id} and fit.color = {color}
    """
}

fn whole_building(edit tx: Tx, printer: Printer) -> Area {
  Area { building_id: places.building_of(edit tx, printer.floor_id) }
}

// An untraced cartridge may have come from any floor of the building.
pub fn add_for_replacement(edit tx: Tx, printer: Printer, color: Color, replacement_id: Int) {
  building = whole_building(edit tx, printer)
  tx.execute("""
    insert into {Doubts.rows()} (floor_id, sku, replacement_id)
    select floor_id, sku, {replacement_id} from {with_spare_for(printer, color, building)} cupboard
    """)
}

// If a rise was a new cartridge, it's from the printer's own floor, unless that had none.
pub fn add_for_rise(edit tx: Tx, printer: Printer, color: Color) {
  own_floor = Area { floor_id: printer.floor_id }
  has_spare = tx.one<Cupboard>(
    "select * from {with_spare_for(printer, color, own_floor)} cupboard limit 1"
  ) is not none
  area = if has_spare { own_floor } else { whole_building(edit tx, printer) }
  tx.execute("""
    insert into {Doubts.rows()} (floor_id, sku)
    select floor_id, sku from {with_spare_for(printer, color, area)} cupboard
    on conflict do nothing
    """)
}

pub fn end_for_replacement(edit tx: Tx, replacement_id: Int) {
  tx.execute("delete from {Doubts.rows()} where replacement_id = {replacement_id}")
}

pub fn end_for_cupboard(edit tx: Tx, cupboard: Cupboard) {
  tx.execute("""
    delete from {Doubts.rows()} where floor_id = {cupboard.floor_id} and sku = {cupboard.sku}
    """)
}

// Whatever takes spares from a cupboard calls this, so that no doubt falls on the next ones there.
pub fn end_if_empty(edit tx: Tx, cupboard: Cupboard) {
  tx.execute("""
    delete from {Doubts.rows()} where floor_id = {cupboard.floor_id} and sku = {cupboard.sku}
      and not exists (select 1 from {stock.spares_in(cupboard)})
    """)
}
