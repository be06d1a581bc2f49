// When the colors of a color printer are forecast to run out, and get their orders.
import json
import keys
import server/db
import server/scenarios
import server/test_db
import ./scenes { TestPrinter, column, order_statuses, suggested_moves, with_server }
import ./toner { Color }
import ./upgrades

with scenarios
with Keys, KeyChecks = scenes.test_keys()

// The scene gets a new printer on floor 1 of two. It takes a WATCHED of `color`, rated for 2,000
// pages. Its other color is rated for 20,000, and reads 90 throughout.
fn with_printer(color: Color, scene: fn(TestPrinter)) {
  with_server(() => {
    other: Color = if color == :black { :cyan } else { :black }
    scenes.make_type("WATCHED", color.name, rated_pages: 2000)
    scenes.make_type("OTHER", other.name, rated_pages: 20_000)
    building = scenes.make_building("North")
    for name in ["Ground", "First"] { _ = scenes.make_floor(building, name) }
    printer = scenes.make_printer(scenes.make_model("Duo", ["WATCHED", "OTHER"]), 1)
    scene(TestPrinter { ..printer, color, steady: [(other, 90)] })
    expect not column("/orders", "sku").has("OTHER")
  })
}

// How long after `began` the color is forecast to run out.
fn runs_out(color: Color) -> Duration? {
  forecasts = json.parse(scenes.admin().get("/forecasts").body)
  for item in forecasts.at("items").items() {
    if item.at("color").text() != color.name { continue }
    return try item.at("runs_out_at").decode<Moment?>() - scenes.began()
  }

  panic("each color is listed once its printer has reported")
}

fn expect_no_forecast(color: Color) {
  expect runs_out(color) is none and not column("/forecasts", "is_running_out").has("true")
  expect column("/needs", "id") == [] and not order_statuses().has("raised")
}

test "a cyan that falls a point a week from 90 gets no order" {
  with_printer(:cyan, watched => {
    for n in 0..29 {
      expect not watched.report_at(day * n, 90 - n / 7, 200 * n)
      expect_no_forecast(:cyan)
      expect order_statuses() == [] and (runs_out(:black) is not none) == (n > 0)
    }
  })
}

test "an unmeasured color at 90 doesn't claim a spare" {
  with_printer(each(Color.cyan, Color.magenta, Color.yellow), watched => {
    scenes.deliver(2, "WATCHED", 1)
    expect watched.report_daily([(90, 0), (90, 200)]) == []
    expect_no_forecast(watched.color)
    expect suggested_moves() == []
  })
}

test "an unmeasured color goes by its rating from 25, and the next cartridge has no forecast" {
  with_printer(:cyan, watched => {
    expect watched.report_daily([(26, 0), (26, 200)]) == []
    expect runs_out(:cyan) is none and order_statuses() == []

    expect not watched.report_at(day * 2, 25, 400)
    expect runs_out(:cyan) == day * 2 + 60h and order_statuses() == ["raised"]

    expect watched.report_at(day * 3, 100, 600)
    expect_no_forecast(:cyan)
    expect order_statuses() == ["withdrawn"]
  })
}

test "a color has a forecast once it's measured, and so has the next cartridge" {
  with_printer(:cyan, watched => {
    expect watched.report_daily([(60, 0), (51, 200)]) == []
    expect runs_out(:cyan) is none and order_statuses() == []

    expect not watched.report_at(day * 2, 50, 400)
    expect runs_out(:cyan) == day * (2 + 10) and order_statuses() == ["raised"]

    expect watched.report_at(day * 3, 100, 600)
    expect runs_out(:cyan) == day * (3 + 20) and order_statuses() == ["withdrawn"]
  })
}

test "an unmeasured color that reads 0 for an hour has an order until it's back" {
  with_printer(:cyan, watched => {
    expect watched.report_daily([(90, 0), (0, 200)]) == []
    expect runs_out(:cyan) is none and order_statuses() == []

    expect not watched.report_at(day + 1h, 0, 200)
    expect runs_out(:cyan) == day and order_statuses() == ["raised"]

    expect not watched.report_at(day * 2, 90, 400)
    expect_no_forecast(:cyan)
    expect order_statuses() == ["withdrawn"]
  })
}

test "an unmeasured color that reads 0 has an order at once if the pages could have emptied it" {
  with_printer(:cyan, watched => {
    expect watched.report_daily([(90, 0), (90, 200), (90, 400), (0, 600)]) == []
    expect runs_out(:cyan) == day * 3 and order_statuses() == ["raised"]
  })
}

test "black goes by its rating at any level" {
  with_printer(:black, watched => {
    expect watched.report_daily([(90, 0), (90, 200)]) == []
    expect runs_out(:black) == day * (1 + 8) and order_statuses() == ["raised"]
    expect column("/orders", "color") == ["black"]
  })
}

test "a gauge that moves in quarters gets its order before it reads 0" {
  with_printer(:black, watched => {
    for n in 0..=90 by 5 {
      expect not watched.report_at(day * n, 100 - n / 25 * 25, 20 * n)
      expect order_statuses() == if n < 90 { [] } else { ["raised"] }
    }

    expect runs_out(:black) == day * 100
  })
}

test "a printer that stops giving a level gets an order by its pages, until it gives one again" {
  with_server(() => {
    office = scenes.make_office()
    printer = scenes.make_printer(office.mono, office.ground)
    _ = printer.post(0s, 0, `{"black":70}`)
    _ = printer.post(day * 6, 300, `{"black":60}`)
    expect runs_out(:black) == day * (6 + 36)

    _ = printer.post(day * 20, 1000, `{}`)
    expect runs_out(:black) == day * (20 + 22) and order_statuses() == []

    _ = printer.post(day * 30, 1500, `{}`)
    expect runs_out(:black) == day * (30 + 12) and order_statuses() == ["raised"]

    _ = printer.post(day * 31, 1550, `{"black":60}`)
    expect runs_out(:black) == day * (31 + 30) and order_statuses() == ["withdrawn"]
  })
}

test "an unmeasured color over 25 has no forecast, however long it gives no level" {
  with_printer(:cyan, watched => {
    expect watched.report_daily([(60, 0), (60, 200)]) == []
    expect not watched.report_at(day * 30, none, 6000)
    expect_no_forecast(:cyan)
  })
}

test "an unmeasured color that dips and comes straight back is unmeasured again" {
  with_printer(:cyan, watched => {
    expect not watched.report_at(0s, 90, 0) and not watched.report_at(day * 3, 90, 600)
    expect not watched.report_at(day * 3 + 6m, 20, 600) and order_statuses() == ["raised"]

    expect not watched.report_at(day * 3 + 12m, 90, 600)
    expect_no_forecast(:cyan)
    expect order_statuses() == ["withdrawn"]

    expect not watched.report_at(day * 4, 90, 800)
    expect_no_forecast(:cyan)
    expect order_statuses() == ["withdrawn"]
  })
}

test "a measured color that dips goes back to its measure, even after a restart" {
  with_printer(each(Color.black, Color.cyan), watched => {
    // It prints 100 pages a day, and uses a point for each 100.
    for (n, level) in [(0, 90), (10, 80), (20, 80)] {
      expect not watched.report_at(day * n, level, 100 * n)
    }

    expect not watched.report_at(day * 20 + 6m, 20, 2000)
    scenarios.kill()
    scenarios.start([])
    expect not watched.report_at(day * 21, 80, 2100)
    expect runs_out(watched.color) == day * (21 + 80) and not order_statuses().has("raised")
  })
}

// It's rated for 3,000 pages.
fn black_printer() -> TestPrinter {
  office = scenes.make_office()
  scenes.make_printer(office.mono, office.ground)
}

fn runs_out_between(earliest: Duration, latest: Duration) -> Bool {
  runs_out(:black) is some(at) and earliest <= at <= latest
}

test "a printer that's back from a long silence is forecast by its last weeks, and gets its order" {
  with_server(() => {
    var readings: List<(Int, Level, Int)> = [(-120, 60, 0)]
    for n in 0..=10 { readings.push((n - 10, 60 - 5 * n, 150 * n)) }
    expect black_printer().report_on_days(readings) == []
    expect runs_out_between(day * 28 / 10, day * 56 / 10) and order_statuses() == ["raised"]
  })
}

test "a printer that reports every 13 days is forecast by its last weeks, and gets its order" {
  with_server(() => {
    expect black_printer().report_on_days([(-39, 42, 0), (-26, 42, 0), (-13, 42, 0), (0, 12, 900)])
      == []
    expect runs_out_between(day * 56 / 10, day * 112 / 10) and order_statuses() == ["raised"]
  })
}

test "the pages between two readings that are months apart are spread evenly" {
  with_server(() => {
    expect black_printer().report_on_days([(-60, 90, 0), (0, 30, 1800)]) == []
    expect runs_out(:black) == day * 30 and order_statuses() == []
  })
}

test "a cartridge that's shaken keeps its measure and its order" {
  with_server(() => {
    printer = black_printer()
    expect printer.report_on_days([(0, 33, 0), (30, 3, 900)]) == []
    expect order_statuses() == ["raised"]
    _ = printer.post(day * 31, 930, `{"black":22}`)
    expect runs_out(:black) == day * (31 + 22) and order_statuses() == ["raised"]
  })
}

test "a cartridge that's shaken keeps its order until it reads over 25, whatever its forecast" {
  with_server(() => {
    printer = black_printer()
    expect printer.report_on_days([(0, 33, 0), (90, 3, 900), (91, 25, 910)]) == []
    expect runs_out(:black) == day * (91 + 75) and order_statuses() == ["raised"]
    expect column("/forecasts", "is_running_out") == ["true"]
    _ = printer.post(day * 91 + 1h, 910, `{"black":24}`)
    expect order_statuses() == ["raised"]
    _ = printer.post(day * 92, 920, `{"black":26}`)
    expect order_statuses() == ["withdrawn"]
  })
}

// What an earlier version saved for a printer that read 60 at 300, and then no level at 1,000.
const quiet_printer: Sql = """
  insert into printer (name, model_id, floor_id) values ('Printer', 1, 1);
  insert into meter values (1, '2026-12-11 09:00Z', 1000, '2026-11-21 09:00Z', 1000, '2026-12-11 09:00Z', 0);
  insert into slot (printer_id, color, state, level, pages_at_level, set_aside, first_level,
    pages_since_first, measured_yield, is_running_out, step)
  values (1, 'black', 'out', 60, 700, 0, 70, 1000, 3000, false, 10)
  """

test "a printer that stopped giving a level before an upgrade has those pages come off too" {
  upgrades.from_before("cupboard_count", quiet_printer, () => {
    printer = scenes.sign_in_printer(1)
    _ = printer.post(day * 30, 1500, `{}`)
    expect runs_out(:black) == day * (30 + 12) and order_statuses() == ["raised"]
  })
}

test "a pace from before an upgrade is cut to four weeks too" {
  upgrades.from_before("cupboard_count", quiet_printer, () => {
    printer = scenes.sign_in_printer(1)

    // Those have 750 of its first 1,000 pages, and 90 more, which is 30 a day.
    _ = printer.post(day * 33, 1090, `{}`)
    expect runs_out(:black) == day * 33 + day * (1800 - 790) / 30
  })
}

// Saves what an earlier version did when it forecast printer 1's cyan by its rating.
fn save_early_order() {
  with db.Pool = db.new_pool(), db.Db = test_db.of_scene() {
    _ = db.execute("""
      with early as (
        update slot set is_running_out = true, runs_out_at = now() where color = 'cyan'),
      needed as (insert into need (printer_id, color) values (1, 'cyan'))
      insert into toner_order (printer_id, color, floor_id, sku) values (1, 'cyan', 1, 'WATCHED')
      """)
  }
}

test "an unmeasured color's open need ends at the next reading, even one with no level for it" {
  with_printer(:cyan, watched => {
    expect watched.report_daily([(90, 0)]) == []
    save_early_order()
    expect column("/needs", "color") == ["cyan"] and order_statuses() == ["raised"]

    expect not watched.report_at(day, each(Level.of(90), Level.of(0), none), 200)
    expect_no_forecast(:cyan)
    expect order_statuses() == ["withdrawn"]
  })
}

type DailyPages = Int where 20 <= it <= 500
type NotBlack = Color where it != :black

// The printer's pages for each point of the color, whose rating says 20.
type PagesPerPoint = Int where 11 <= it <= 2000

// This goes by what's really in the cartridge, and not by how a forecast is made.
test "a color in steady use isn't ordered a month early over 25, or late once it has fallen 10" (
  color: NotBlack,
  first_level: Level,
  daily: DailyPages,
  per_point: PagesPerPoint,
) {
  set_time_limit(5m)
  with_printer(color, watched => {
    for n in 0..40 {
      pages_left = first_level * per_point - daily * n
      if pages_left <= 0 { break }
      level = pages_left.ceil_div(per_point)
      expect not watched.report_at(day * n, level, daily * n)

      is_ordered = order_statuses().has("raised")
      if level > 25 and pages_left > daily * 28 { expect not is_ordered }
      if level <= first_level - 10 and pages_left <= daily * 7 { expect is_ordered }
    }
  })
}
