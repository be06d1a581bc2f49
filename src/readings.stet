// Printers report their page counts and toner levels, and facilities see what's forecast from them.
// A reading isn't stored. It's folded into its printer's meter, and into a slot for each color.
import error
import json { Json }
import sql { Row }
import server/db { Page, Tx }
import server/http
import server/row_ids { Id }
import server/tables
import server/verbs { Verbs }
import ./access { Bearer, Device, Facilities }
import ./catalog { Bay }
import ./doubts
import ./gauge { Sample }
import ./inputs { Paging }
import ./meter { Advance, Meter }
import ./needs
import ./places { Area, Floors }
import ./printers { Printer, Printers }
import ./replacements
import ./slot { Slot }
import ./toner { Color, Level, PageCount }

pub fn add_routes(edit router: http.Router<Bearer>) {
  // A reading's time already tells a repeat from a new one.
  router.change("POST /readings", add_reading, key: :ignored)
  router.read("GET /forecasts", list_forecasts)
}

type Meters {}
Meters is tables.Shared { name = "meter" }

data StoredMeter { printer_id: Id<Printers>, meter: Meter }
StoredMeter is Row { keyed_by = ["printer_id"] }

type Slots {}
Slots is tables.Shared { name = "slot" }

data StoredSlot { printer_id: Id<Printers>, color: Color, slot: Slot }
StoredSlot is Row { keyed_by = ["printer_id", "color"] }

// One color of a printer that reads 0, and when the first of those 0s came in.
pub data Zero is Row { printer_id: Id<Printers>, color: Color, came_in_at: Moment }

// The colors that had read 0 for that long by their printer's latest reading.
pub fn empty_for(span: Duration) -> sql.Rows<Zero> {
  """
    select slot.printer_id, slot.color, coalesce(zero_came_in_at, zero_since) as came_in_at
    from {Slots.rows()} join {Meters.rows()} on meter.printer_id = slot.printer_id
    where meter.read_at - slot.zero_since >= {span}
    """
}

// ## Readings

data Levels is Json {
  black: Level? = none,
  cyan: Level? = none,
  magenta: Level? = none,
  yellow: Level? = none,
}

fn Levels.of(self, color: Color) -> Level? {
  match color {
    :black => @black
    :cyan => @cyan
    :magenta => @magenta
    :yellow => @yellow
  }
}

data Reading is Json { taken_at: Moment, page_count: PageCount, levels: Levels }

// `is_new` is false for a reading that's no later than the last one, which changes nothing.
data Receipt is Json { is_new: Bool, replaced: List<Color> = [] }

fn add_reading(device: Device, edit tx: Tx, reading: Reading) -> Receipt {
  // A printer reports for itself, and its meter moves once.
  claim before catalog.bays(_, model_id) { model_id == device.printer.model_id }
  claim before advance_meter(_, whose, given) { whose == device.printer and given == reading }
  claim advance_meter.calls.size <= 1

  // A color is only judged for a new reading, by its own level and rating, and the meter's pages.
  claim before update_slot(_, whose, color, sample, now) {
    whose == device.printer
      and sample.level == reading.levels.of(color)
      and (any catalog.bays returned bays { bays.has(Bay { color, rated_pages: sample.rated }) })
      and (any advance_meter returned some(advance) {
        advance == Advance { meter: now, printed: sample.printed }
      })
  }

  // Each of the model's colors is judged once.
  claim if succeeds { result.is_new == (advance_meter returned some(_)) }
  claim if succeeds and result.is_new {
    any catalog.bays returned bays {
      update_slot.calls.size == bays.size
        and every bay in bays { update_slot(color: bay.color) returned _ }
    }
  }

  printer = device.printer
  inputs.check_recent("taken_at", reading.taken_at)
  bays = catalog.bays(edit tx, printer.model_id)
  for color in Color.all {
    if reading.levels.of(color) is not none and not bays.any(bay => bay.color == color) {
      fail error.with_field(error.bad_request("has a color that this model lacks"), "levels")
    }
  }

  advance = advance_meter(edit tx, printer, reading) else return Receipt { is_new: false }
  var receipt = Receipt { is_new: true }, has_news = false
  for at, bay in bays {
    invariant update_slot.calls.size == at
    invariant every done in bays[..at] { update_slot(color: done.color) returned _ }

    sample = Sample {
      level: reading.levels.of(bay.color),
      printed: advance.printed,
      rated: bay.rated_pages,
    }

    change = update_slot(edit tx, printer, bay.color, sample, advance.meter)
    if change == :replaced { receipt.replaced.push(bay.color) }
    if change != :nothing { has_news = true }
  }

  if has_news {
    needs.plan(edit tx, places.building_of(edit tx, printer.floor_id))
  }

  receipt
}

// Returns none if the reading isn't new.
fn advance_meter(edit tx: Tx, printer: Printer, reading: Reading) -> Advance? {
  // It goes by the printer's saved meter, and saves the next one just when the reading is new.
  claim if succeeds {
    any find_meter(_, printer_id) returned stored {
      printer_id == printer.id
        and result == meter.advance(stored?.meter, reading.taken_at, reading.page_count)
    }
  }

  claim if succeeds {
    save_meter.calls.size == if result is none { 0 } else { 1 }
  }

  claim if succeeds and result is some(advance) {
    save_meter(after: StoredMeter { printer_id: printer.id, meter: advance.meter }) returned _
  }

  stored = find_meter(edit tx, printer.id)
  advance = try meter.advance(stored?.meter, reading.taken_at, reading.page_count)
  save_meter(edit tx, stored, StoredMeter { printer_id: printer.id, meter: advance.meter })
  advance
}

fn find_meter(edit tx: Tx, printer_id: Id<Printers>) -> StoredMeter? {
  tx.find<StoredMeter>(Meters.rows(), printer_id)
}

fn save_meter(edit tx: Tx, before: StoredMeter?, after: StoredMeter) {
  match before {
    some(stored) => tx.save(Meters.rows(), stored, after)
    none => tx.insert(Meters.rows(), after)
  }
}

// What a reading changed for one color, as far as the building's plan goes.
type Change = nothing | urgency | need | replaced

fn update_slot(edit tx: Tx, printer: Printer, color: Color, sample: Sample, now: Meter) -> Change {
  claim before find_or_add_slot(_, whose, which) { whose == printer and which == color }
  claim before replacements.record(_, whose, which, at) {
    whose == printer and which == color and at == now.read_at
  }

  // It records one replacement if the saved gauge finds one, and otherwise none.
  claim if succeeds {
    any find_or_add_slot returned stored {
      (result == :replaced) == stored.slot.gauge.is_replaced_by(sample)
    }
  }

  claim if succeeds {
    replacements.record.calls.size == if result == :replaced { 1 } else { 0 }
  }

  // It puts cupboards in doubt for a level that's 25 over the last one above 0 and isn't a
  // replacement, and for no other.
  claim if succeeds {
    any find_or_add_slot returned stored {
      last = stored.slot.gauge.level
      (doubts.add_for_rise(_, printer, color) returned _)
        == (last > 0 and (sample.level else 0) >= last + 25 and result != :replaced)
    }
  }

  // The next reading is judged by the gauge that this one leaves.
  claim if succeeds { save_slot returned _ }
  claim before save_slot(_, loaded, saved) {
    find_or_add_slot returned loaded and saved.gauge == loaded.slot.gauge.after(sample)
  }

  // What's saved is running out if it reads 1 to 5, or 0 an hour after it first did.
  claim before save_slot(_, loaded, saved) {
    zero_since = loaded.slot.zero_since else now.read_at
    match sample.level {
      some(0) =>
        saved.zero_since == zero_since and (now.read_at - zero_since < 1h or saved.is_running_out)
      some(level) => level > 5 or saved.is_running_out
      none => saved.zero_since == loaded.slot.zero_since
    }
  }

  // It stays so until it reads over 25. src/slot_rules.stet follows that through many readings.
  claim before save_slot(_, loaded, saved) {
    is_low = 1 <= saved.gauge.level <= if loaded.slot.has_run_low() { 25 } else { 5 }
    saved.has_run_low() == is_low
      and (not is_low or saved.is_running_out)
      and (not is_low
        or saved.gauge.level <= 5
        or saved.wear.measured_yield == loaded.slot.wear.measured_yield)
  }

  // A color has a need for just as long as it's running out.
  claim before needs.close { needs.open never called }
  claim needs.open.calls.size + needs.set_urgent.calls.size <= 1
  claim if succeeds {
    every save_slot(_, loaded, saved) returned _ {
      is_renewed = result is :need | :replaced
      (is_renewed or saved.is_running_out == loaded.slot.is_running_out)
        and (needs.close(_, printer.id, color) returned _) == is_renewed
        and (needs.open(_, printer.id, color, saved.is_urgent()) returned _)
          == (is_renewed and saved.is_running_out)
    }
  }

  // It's urgent for just as long as the last level that was given is 5 or less.
  claim before save_slot(_, loaded, saved) {
    saved.is_urgent()
      == if sample.level is some(level) { level <= 5 } else { loaded.slot.is_urgent() }
  }

  claim if succeeds and result is :nothing | :urgency {
    every save_slot(_, loaded, saved) returned _ {
      has_changed = saved.is_running_out and saved.is_urgent() != loaded.slot.is_urgent()
      (result == :urgency) == has_changed
        and (needs.set_urgent(_, printer.id, color, saved.is_urgent()) returned _) == has_changed
    }
  }

  // So a cyan, magenta or yellow that's unmeasured and reads over 25 is left with no need.
  claim before save_slot(_, _, saved) {
    if color != :black and saved.wear.measured_yield is none and (sample.level else 0) > 25 {
      not saved.is_running_out
    }
  }

  // While its last level above 0 is over 25, the only date that it can have is that of a 0.
  claim before save_slot(_, _, saved) {
    if color != :black and saved.wear.measured_yield is none and saved.gauge.level > 25 {
      if saved.is_running_out {
        saved.zero_since is some(since) and saved.runs_out_at == since
      } else {
        saved.runs_out_at is none
      }
    }
  }

  stored = find_or_add_slot(edit tx, printer, color)
  before = stored.slot
  after = before.after(color, sample, now.pace, now.read_at, came_in_at: Clock.now())
  save_slot(edit tx, stored, after)
  if before.gauge.is_unexplained_rise(sample) { doubts.add_for_rise(edit tx, printer, color) }

  is_replaced = before.gauge.is_replaced_by(sample)
  if not is_replaced and before.is_running_out == after.is_running_out {
    if not after.is_running_out or before.is_urgent() == after.is_urgent() { return :nothing }
    needs.set_urgent(edit tx, printer.id, color, after.is_urgent())
    return :urgency
  }

  if is_replaced { replacements.record(edit tx, printer, color, now.read_at) }

  // A printer that's so busy that it needs another at once goes to the back of the line.
  needs.close(edit tx, printer.id, color)
  if after.is_running_out { needs.open(edit tx, printer.id, color, after.is_urgent()) }
  if is_replaced { :replaced } else { :need }
}

fn save_slot(edit tx: Tx, stored: StoredSlot, after: Slot) {
  tx.save(Slots.rows(), stored, StoredSlot { ..stored, slot: after })
}

fn find_or_add_slot(edit tx: Tx, printer: Printer, color: Color) -> StoredSlot {
  tx.one<StoredSlot>(
    "select * from {Slots.rows()} where printer_id = {printer.id} and color = {color}"
  ) else {
    added = StoredSlot { printer_id: printer.id, color, slot: Slot {} }
    tx.insert(Slots.rows(), added)
    added
  }
}

// ## Forecasts

data Forecast is Row {
  printer_id: Id<Printers>,
  floor_id: Id<Floors>,
  color: Color,
  level: Int?,
  read_at: Moment,
  runs_out_at: Moment?,
  is_running_out: Bool,
}

Forecast is Json { writes_null = true }

// The soonest come first, and those with no forecast last.
fn list_forecasts(_: Facilities, area: Area, paging: Paging) -> Page<Forecast> {
  rows: sql.Rows<Forecast> = """
    select slot.printer_id, printer.floor_id, slot.color, slot.last_level as level, meter.read_at,
      slot.runs_out_at, slot.is_running_out
    from {Slots.rows()}
    join {Meters.rows()} on meter.printer_id = slot.printer_id
    join {printers.active()} on printer.id = slot.printer_id
    join {places.floors_in(area)} on floor.id = printer.floor_id
    """
  db.page<Forecast>(rows, "runs_out_at, printer_id, color", paging.page())
}
