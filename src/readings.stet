// Printers report their page counts and toner levels, and facilities see what's forecast from them.
// A reading isn't stored. It's folded into its printer's meter, and into a slot for each color.
import error
import json { Json }
import sql { Row }
import server/db { Page, Tx }
import server/http
import server/row_ids { Id }
import server/tables
import server/verbs { Verbs }
import ./access { Device, Facilities }
import ./catalog
import ./gauge { Sample }
import ./inputs { Paging }
import ./meter { Advance, Meter }
import ./needs
import ./places { Area, Floors }
import ./printers { Printer, Printers }
import ./replacements
import ./slot { Slot }
import ./toner { Color, Level, PageCount }

pub fn add_routes(edit router: http.Router<Text>) {
  // A reading's time already tells a repeat from a new one.
  router.change("POST /readings", add_reading, key: :ignored)
  router.read("GET /forecasts", list_forecasts)
}

type Meters {}
Meters is tables.Shared { name = "meter" }

data StoredMeter { printer_id: Id<Printers>, meter: Meter }
StoredMeter is Row { keyed_by = ["printer_id"] }

type Slots {}
Slots is tables.Shared { name = "slot" }

data StoredSlot { printer_id: Id<Printers>, color: Color, slot: Slot }
StoredSlot is Row { keyed_by = ["printer_id", "color"] }

// ## Readings

data Levels is Json {
  black: Level? = none,
  cyan: Level? = none,
  magenta: Level? = none,
  yellow: Level? = none,
}

fn Levels.of(self, color: Color) -> Level? {
  match color {
    :black => @black
    :cyan => @cyan
    :magenta => @magenta
    :yellow => @yellow
  }
}

data Reading is Json { taken_at: Moment, page_count: PageCount, levels: Levels }

// `is_new` is false for a reading that's no later than the last one, which changes nothing.
data Receipt is Json { is_new: Bool, replaced: List<Color> = [] }

fn add_reading(device: Device, edit tx: Tx, reading: Reading) -> Receipt {
  printer = device.printer
  inputs.check_recent("taken_at", reading.taken_at)
  bays = catalog.bays(edit tx, printer.model_id)
  for color in Color.all {
    if reading.levels.of(color) is not none and not bays.any(bay => bay.color == color) {
      fail error.with_field(error.bad_request("has a color that this model lacks"), "levels")
    }
  }

  advance = advance_meter(edit tx, printer, reading) else return Receipt { is_new: false }
  var receipt = Receipt { is_new: true }, has_news = false
  for bay in bays {
    sample = Sample {
      level: reading.levels.of(bay.color),
      printed: advance.printed,
      rated: bay.rated_pages,
    }

    stored = find_or_add_slot(edit tx, printer, bay.color)
    (before, after) = (stored.slot, stored.slot.after(sample, advance.meter.pace, reading.taken_at))
    tx.save(Slots.rows(), stored, StoredSlot { ..stored, slot: after })

    is_replaced = before.gauge.is_replaced_by(sample)
    if is_replaced {
      replacements.record(edit tx, printer, bay.color, reading.taken_at)
      receipt.replaced.push(bay.color)
    }

    // A printer that's so busy that it needs another at once goes to the back of the line.
    if is_replaced or before.is_running_out != after.is_running_out {
      needs.close(edit tx, printer.id, bay.color)
      if after.is_running_out { needs.open(edit tx, printer.id, bay.color) }
      has_news = true
    }
  }

  if has_news {
    needs.plan(edit tx, places.find_floor(edit tx, printer.floor_id).building_id)
  }

  receipt
}

// Returns none if the reading isn't new.
fn advance_meter(edit tx: Tx, printer: Printer, reading: Reading) -> Advance? {
  stored = find_meter(edit tx, printer.id)
  advance = try meter.advance(stored?.meter, reading.taken_at, reading.page_count)
  save_meter(edit tx, stored, StoredMeter { printer_id: printer.id, meter: advance.meter })
  advance
}

fn find_meter(edit tx: Tx, printer_id: Id<Printers>) -> StoredMeter? {
  tx.find<StoredMeter>(Meters.rows(), printer_id)
}

fn save_meter(edit tx: Tx, before: StoredMeter?, after: StoredMeter) {
  match before {
    some(stored) => tx.save(Meters.rows(), stored, after)
    none => tx.insert(Meters.rows(), after)
  }
}

fn find_or_add_slot(edit tx: Tx, printer: Printer, color: Color) -> StoredSlot {
  tx.one<StoredSlot>(
    "select * from {Slots.rows()} where printer_id = {printer.id} and color = {color}"
  ) else {
    added = StoredSlot { printer_id: printer.id, color, slot: Slot {} }
    tx.insert(Slots.rows(), added)
    added
  }
}

// ## Forecasts

data Forecast is Row {
  printer_id: Id<Printers>,
  floor_id: Id<Floors>,
  color: Color,
  level: Int?,
  read_at: Moment,
  runs_out_at: Moment?,
  is_running_out: Bool,
}

Forecast is Json { writes_null = true }

// The soonest come first, and those with no forecast last.
fn list_forecasts(_: Facilities, area: Area, paging: Paging) -> Page<Forecast> {
  rows: sql.Rows<Forecast> = """
    select slot.printer_id, printer.floor_id, slot.color, slot.last_level as level, meter.read_at,
      slot.runs_out_at, slot.is_running_out
    from {Slots.rows()}
    join {Meters.rows()} on meter.printer_id = slot.printer_id
    join {printers.active()} on printer.id = slot.printer_id
    join {places.floors_in(area)} on floor.id = printer.floor_id
    """
  db.page<Forecast>(rows, "runs_out_at, printer_id, color", paging.page())
}
