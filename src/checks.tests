import json { Json }
import keys
import random
import tasks
import server/scenarios { day }
import ./scenes {
  TestPrinter, admin, balance, before_start, column, count, deliver, deliver_ago, send_move,
}
import ./toner { Level }
import ./upgrades

with scenarios
with Keys, KeyChecks = scenes.test_keys()

// Floors 1 to 4 are in building 1, and floor 5 is in another. Model 1 takes K1, and not K2.
fn with_building(scene: fn()) {
  scenes.with_server(() => {
    building = scenes.make_building("North")
    for n in 1..=4 { _ = scenes.make_floor(building, "{n}") }
    _ = scenes.make_floor(scenes.make_building("Annex"), "1")
    for sku in ["K1", "K2"] { scenes.make_type(sku, "black") }
    _ = scenes.make_model("Mono", ["K1"])
    scene()
  })
}

fn printer_on(floor_id: Int) -> TestPrinter { scenes.make_printer(1, floor_id) }

data Shown is Json { floor_id: Int, sku: Text, quantity: Int, claimed: Int, reasons: List<Text> }
data Listing is Json { items: List<Shown> }

fn listed(query: Str = "") -> List<Text> {
  json.decode<Listing>(admin().get("/checks{query}").body).items
    .map(c => "{c.floor_id}: {c.claimed} of {c.quantity} {c.sku}, {c.reasons.join(" ")}")
}

// ## Stale cupboards

test "an old spare is stale once it's claimed, and for 90 days after a count it isn't" {
  with_building(() => {
    deliver_ago(1, 1, day * 91)
    expect listed() == []

    printer_on(1).report([4])
    expect admin().get("/checks").json_at("items")
      == `[{"floor_id":1,"sku":"K1","quantity":1,"claimed":1,"reasons":["stale"]}]`

    _ = count(1, "K1", 1)
    scenarios.move_clock(day * 90 - 1m)
    expect listed() == []

    scenarios.move_clock(2m)
    expect listed() == ["1: 1 of 1 K1, stale"]
  })
}

test "a spare that was delivered 89 days ago isn't stale" {
  with_building(() => {
    deliver_ago(1, 1, day * 89)
    printer_on(1).report([4])
    expect listed() == []
  })
}

test "an old spare isn't stale once it has been moved, until 90 days after it was sent" {
  with_building(() => {
    deliver_ago(2, 1, day * 91)
    _ = send_move(2, 1, "K1", 1)
    on_the_way = each(0s, day * 10)
    scenarios.move_clock(on_the_way)
    expect admin().post("/moves/1/arrive", "").status() == 200
    printer_on(1).report([4])
    expect listed() == []

    scenarios.move_clock(day * 91 - on_the_way)
    expect listed() == ["1: 1 of 1 K1, stale"]
  })
}

test "a cupboard stays stale through other types, other floors and moves that haven't arrived" {
  with_building(() => {
    deliver_ago(1, 3, day * 91)
    printer_on(1).report([4])
    deliver(1, "K2", 1)
    _ = count(1, "K2", 1)
    _ = count(2, "K1", 2)
    for (from, to) in [(1, 2), (2, 1), (2, 1)] { _ = send_move(from, to, "K1", 1) }
    for path in ["/moves/1/arrive", "/moves/2/lose"] {
      expect admin().post(path, "").status() == 200
    }

    expect listed() == ["1: 1 of 2 K1, stale"]
  })
}

test "a void delivery no longer keeps its cupboard from being stale" {
  with_building(() => {
    deliver_ago(1, 1, day * 91)
    printer_on(1).report([4])
    expect listed() == ["1: 1 of 1 K1, stale"]

    deliver(1, "K1", 1)
    expect listed() == []
    expect scenes.void(2) == 200 and listed() == ["1: 1 of 1 K1, stale"]
  })
}

// ## Empty printers

fn read_0_for_23_hours(printer: TestPrinter) {
  expect not printer.report_at(before_start(day * 3), 4, 0)
  expect not printer.report_at(before_start(day * 2), 0, 200)
  expect not printer.report_at(before_start(day + 1h), 0, 200)
}

test "a printer that has read 0 for a day lists each cupboard that it claims, until that's counted" {
  with_building(() => {
    for floor_id in [1, 2] { deliver(floor_id, "K1", 1) }
    printer = printer_on(1)
    read_0_for_23_hours(printer)
    expect listed() == []

    expect not printer.report_at(before_start(day), none, 200)
    expect listed() == ["1: 1 of 1 K1, empty_printer"]

    _ = count(1, "K1", 0)
    expect listed() == ["2: 1 of 1 K1, empty_printer"]

    _ = count(2, "K1", 1)
    expect listed() == []

    expect not printer.report_at(before_start(0s), 0, 200)
    expect listed() == [] and column("/orders", "id") == []
  })
}

test "a count from before a 0 came in doesn't clear it, though the 0 was taken before that" {
  with_building(() => {
    _ = count(1, "K1", 1)
    printer = printer_on(1)
    read_0_for_23_hours(printer)
    expect not printer.report_at(before_start(day), 0, 200)
    expect listed() == ["1: 1 of 1 K1, empty_printer"]
  })
}

test "a color that's empty doesn't list the spare that its printer's other color claims" {
  with_building(() => {
    scenes.make_type("C1", "cyan")
    for sku in ["K1", "C1"] { deliver(1, sku, 1) }
    printer = scenes.make_printer(scenes.make_model("Duo", ["K1", "C1"]), 1)
    for after in [0s, day] { _ = printer.post(after, 0, `{"black":4,"cyan":0}`) }
    expect listed() == ["1: 1 of 1 C1, empty_printer"]
  })
}

// What an earlier version saved for two printers that have read 0 for two days, and each claim an
// old spare. Floor 1 was counted an hour after the first 0 was taken, and floor 2 an hour before.
const long_empty: Sql = """
  insert into floor (building_id, name) values (1, '2');
  insert into printer (name, model_id, floor_id) select 'Printer', 1, id from floor order by id;
  insert into meter select id, '2026-11-03 09:00Z', 0, '2026-11-01 09:00Z', 0, '2026-11-01 09:00Z', 0 from printer;
  insert into slot (printer_id, color, state, level, pages_at_level, set_aside, first_level,
    pages_since_first, last_level, zero_since, is_running_out)
  select id, 'black', 'dry', 0, 0, 0, 0, 0, 0, '2026-11-01 09:00Z', true from printer;
  with added as (
    insert into delivery (floor_id, sku, quantity, arrived_at)
    select id, 'K1', 1, '2026-10-01 09:00Z' from floor returning *)
  insert into cartridge (delivery_id, sku, floor_id, place, since)
  select id, sku, floor_id, 'cupboard', arrived_at from added;
  insert into need (printer_id, color, stage, source_floor_id, sku, is_urgent)
  select id, 'black', 'in_cupboard', floor_id, 'K1', true from printer;
  insert into cupboard_count (floor_id, sku, counted_at, unmatched)
  values (1, 'K1', '2026-11-01 10:00Z', 0), (2, 'K1', '2026-11-01 08:00Z', 0)
  """

test "a 0 from before an upgrade is taken to have come in when it was taken" {
  upgrades.from_before("zero_came_in_at", long_empty, () => {
    expected: List<Text> = ["2: 1 of 1 K1, empty_printer stale", "1: 1 of 1 K1, stale"]
    expect listed() == expected

    expect not scenes.sign_in_printer(1).report_at(before_start(0s), 0, 0)
    expect listed() == expected
  })
}

// A reading that was taken so many hours into a run, and came in at that step of it.
data Sent { step: Int, hour: Int, level: Level? }

// The step at which the first 0 came in, if these readings end with a day of 0s.
fn empty_since(sent: [Sent]) -> Int? {
  start = sent.find_last_where(r => (r.level else 0) > 0).map(at => at + 1) else 0
  first = try sent[start..].first_where(r => r.level == 0)
  if sent[sent.size - 1].hour - first.hour >= 24 { first.step } else { none }
}

data Need is Json { printer_id: Int, stage: Text?, source_floor_id: Int? }
data Needs is Json { items: List<Need> }

// This goes by every reading that was sent and by the order of the steps, and not by any clock.
test "a printer that has read 0 for a day never waits on a cupboard that isn't listed or counted" {
  set_time_limit(5m)
  var rng = random.new(each(1..=6))
  with_building(() => {
    printers = List.filled_by(3, at => printer_on(at + 1))
    var sent = List.filled(3, List<Sent>()), last_counted = [-1; 6], waits_seen = 0
    for floor_id in 1..=3 { deliver(floor_id, "K1", 1) }
    for step in 0..60 {
      (which, floor_id) = (rng.below(3), 1 + rng.below(5))
      match rng.below(12) {
        0 | 1 => {
          _ = count(floor_id, "K1", rng.below(3))
          last_counted[floor_id] = step
        }
        2 => deliver(floor_id, "K1", 1)
        3 => _ = send_move(floor_id, 1 + rng.below(5), "K1", 1)
        4 => _ =
          admin().post("/printers/{printers[which].id}/relocate", "\{\"floor_id\":{floor_id}}")
        else => {
          hour = (sent[which].last()?.hour else 0) + [1, 11, 12, 23, 24][rng.below(5)]
          levels: [Level?; 8] = [0, 0, 0, 0, none, none, 4, 100]
          level = levels[rng.below(8)]
          _ = printers[which].report_at(1h * hour, level, 0)
          sent[which].push(Sent { step, hour, level })
        }
      }

      var waited_on = Set<Int>()
      for need in json.decode<Needs>(admin().get("/needs").body).items {
        if need.stage != "in_cupboard" { continue }
        source = need.source_floor_id else panic("a claim has a floor")
        if empty_since(sent[need.printer_id - 1]) is some(first) and last_counted[source] < first {
          waited_on.add(source)
        }
      }

      shown = json.decode<Listing>(admin().get("/checks").body).items
      expect shown.count(check => check.reasons.has("empty_printer")) == waited_on.size
      expect shown[..waited_on.size].map(check => check.floor_id) == waited_on.keys().sorted()
      waits_seen += waited_on.size
    }

    expect waits_seen > 0
  })
}

// ## Untraced replacements

fn replace_yesterday(printer: TestPrinter) {
  expect not printer.report_at(before_start(day * 2), 60, 0)
  expect printer.report_at(before_start(day), 100, 10)
}

// Floor 2 has 2, floor 3 has 1 and the other building has 1. Printer 1 is on floor 1, and has had
// an untraced replacement.
fn with_untraced(scene: fn()) {
  with_building(() => {
    for (floor_id, quantity) in [(2, 2), (3, 1), (5, 1)] { deliver(floor_id, "K1", quantity) }
    replace_yesterday(printer_on(1))
    expect column("/replacements", "sku") == ["null"]
    expect listed() == ["2: 0 of 2 K1, untraced", "3: 0 of 1 K1, untraced"]
    scene()
  })
}

test "a count ends its own cupboard's doubt, and a late delivery ends the replacement's others" {
  with_untraced(() => {
    expect count(2, "K1", 2) == `{"found":0,"missing":0,"traced":0}`
    expect listed() == ["3: 0 of 1 K1, untraced"]

    expect count(2, "K1", 1) == `{"found":0,"missing":1,"traced":0}`
    deliver_ago(1, 1, day * 3)
    expect column("/replacements", "sku") == ["K1"] and listed() == []
  })
}

type Exit = written_off | moved | installed | fetched

test "a doubt ends for good with its cupboard's last spare, however that goes" {
  exit = each(Exit.all)
  with_untraced(() => {
    for left in [1, 0] {
      match exit {
        :written_off => expect admin().post("/write-offs", scenes.lot(2, "K1", 1)).status() == 204
        :moved => expect send_move(2, 5, "K1", 1).status() == 201
        :installed => printer_on(2).report([60, 100])
        :fetched => printer_on(4).report([4, 100])
      }

      expect scenes.spares(2, "K1") == left and listed("?floor_id=2").size == left
    }

    deliver(2, "K1", 1)
    expect listed() == ["3: 0 of 1 K1, untraced"]
  })
}

test "a void only ends a cupboard's doubts if it leaves none there" {
  with_building(() => {
    for floor_id in [2, 3, 3] { deliver(floor_id, "K1", 1) }
    replace_yesterday(printer_on(1))
    expect listed() == ["2: 0 of 1 K1, untraced", "3: 0 of 2 K1, untraced"]

    expect scenes.void(1) == 200 and scenes.void(3) == 200
    expect listed() == ["3: 0 of 1 K1, untraced"]

    deliver(2, "K1", 1)
    expect listed() == ["3: 0 of 1 K1, untraced"]
  })
}

test "a doubt stays with its cupboard, whatever becomes of the printer, its model or one spare" {
  with_untraced(() => {
    expect admin().post("/printers/1/relocate", `{"floor_id":5}`).status() == 200
    expect admin().post("/printers/1/retire", "").status() == 200
    expect admin().put("/models/1/skus", `{"skus":["K2"]}`).status() == 200
    _ = send_move(2, 4, "K1", 1)
    expect admin().post("/moves/1/arrive", "").status() == 200
    deliver(3, "K1", 2)
    expect listed() == ["2: 0 of 1 K1, untraced", "3: 0 of 3 K1, untraced"]
  })
}

test "the list has the claimed cupboards first, and can be paged and narrowed" {
  with_building(() => {
    for floor_id in [3, 2, 5] {
      for sku in ["K2", "K1"] { deliver(floor_id, sku, 1) }
    }

    printer_on(3).report([4])
    expect admin().put("/models/1/skus", `{"skus":["K1","K2"]}`).status() == 200
    for _ in 0..2 { replace_yesterday(printer_on(1)) }
    expect column("/checks?limit=1", "floor_id") == ["3", "2", "2", "3"]
    expect column("/checks?limit=1", "sku") == ["K1", "K1", "K2", "K2"]
    expect listed("?floor_id=3") == ["3: 1 of 1 K1, untraced", "3: 0 of 1 K2, untraced"]
    expect listed("?building_id=1") == listed() and listed("?building_id=2") == []
  })
}

// ## Unexplained rises

fn rise_from_20(printer: TestPrinter, level: Level) {
  expect not printer.report_at(before_start(day * 2), 20, 0)
  expect not printer.report_at(before_start(day * 2 - 1h), level, 10)
}

test "a rise that's no replacement puts its own floor's spare in doubt, until that's counted" {
  with_building(() => {
    for floor_id in [1, 2] { deliver(floor_id, "K1", 1) }
    rise_from_20(printer_on(1), 45)
    expect listed() == ["1: 0 of 1 K1, unexplained_rise"] and column("/replacements", "id") == []

    expect count(1, "K1", 0) == `{"found":0,"missing":1,"traced":0}`
    expect listed() == []
  })
}

test "a rise on a floor with no spare that fits puts the rest of its building in doubt" {
  with_building(() => {
    for floor_id in [2, 3, 5] { deliver(floor_id, "K1", 1) }
    deliver(1, "K2", 1)
    _ = send_move(3, 1, "K1", 1)
    rise_from_20(printer_on(1), 45)
    expect listed() == ["2: 0 of 1 K1, unexplained_rise"]
  })
}

test "a rise of 24, a first level, a return from 0 and a replacement put nothing in doubt" {
  with_building(() => {
    for floor_id in [1, 2] { deliver(floor_id, "K1", 2) }
    rise_from_20(printer_on(1), 44)
    printer_on(1).report([0, 60, 0, none, 60, 100])
    expect listed() == [] and column("/replacements", "sku") == ["K1"]
  })
}

test "two printers that rise at once both get through, and give their reason once" {
  with_building(() => {
    deliver(1, "K1", 1)
    pair = [printer_on(1), printer_on(2)]
    for printer in pair { expect not printer.report_at(before_start(day), 20, 0) }
    simulate(only: [], () => {
      _ = tasks.map_index(2, i => pair[i].report_at(before_start(0s), 45, 0))
    })

    expect listed() == ["1: 0 of 1 K1, unexplained_rise"]
  })
}

test "an empty printer's cupboard comes first, and each gives its reasons in order" {
  with_building(() => {
    for floor_id in [1, 2] { deliver(floor_id, "K1", 1) }
    deliver_ago(3, 1, day * 91)
    printer_on(2).report([4])
    empty = printer_on(3)
    read_0_for_23_hours(empty)
    expect not empty.report_at(before_start(day), none, 200)
    replace_yesterday(printer_on(4))
    expect listed() == [
      "3: 1 of 1 K1, empty_printer untraced stale",
      "2: 1 of 1 K1, untraced",
      "1: 0 of 1 K1, untraced",
    ]
    expect column("/orders", "id") == []
    expect scenes.add_staff("mailroom").get("/checks").body == admin().get("/checks").body
    expect empty.client.get("/checks").status() == 403

    rise_from_20(printer_on(3), 45)
    expect listed()[0] == "3: 1 of 1 K1, empty_printer untraced unexplained_rise stale"
    expect column("/checks?limit=1", "floor_id") == ["3", "2", "1"]
  })
}

// ## Counts that trace

test "a spare that a count finds missing accounts for an untraced replacement" {
  with_untraced(() => {
    expect count(2, "K1", 0) == `{"found":0,"missing":2,"traced":1}`
    expect column("/replacements", "sku") == ["K1"] and listed() == []
    expect balance("K1") == "4 = 1 installed + 2 spare + 0 moving + 1 written off"
  })
}

test "a write-off traces nothing, and a late delivery doesn't trace what a count has" {
  with_untraced(() => {
    expect admin().post("/write-offs", scenes.lot(3, "K1", 1)).status() == 204
    deliver(3, "K1", 1)
    expect listed() == ["2: 0 of 2 K1, untraced"]

    expect count(2, "K1", 1) == `{"found":0,"missing":1,"traced":1}`
    deliver_ago(1, 1, day * 3)
    expect scenes.spares(1, "K1") == 1
    expect balance("K1") == "6 = 1 installed + 4 spare + 0 moving + 1 written off"
  })
}

test "a count traces the replacement that was made first, even if it was reported last" {
  with_untraced(() => {
    earlier = printer_on(4)
    expect not earlier.report_at(before_start(day * 6), 60, 0)
    expect earlier.report_at(before_start(day * 5), 100, 10)
    expect count(2, "K1", 1) == `{"found":0,"missing":1,"traced":1}`
    expect column("/replacements?floor_id=4", "sku") == ["K1"]
    expect column("/replacements?floor_id=1", "sku") == ["null"]
    expect listed() == ["3: 0 of 1 K1, untraced"]
  })
}

test "two counts at once can't both trace one replacement" {
  with_untraced(() => {
    answers = simulate(only: [], () => tasks.map_index(2, i => count(2 + i, "K1", 0)))
    expect answers.count(answer => answer.contains(`"traced":1`)) == 1
    expect balance("K1") == "4 = 1 installed + 1 spare + 0 moving + 2 written off"
  })
}

test "a count and a late delivery at once can't both trace one replacement" {
  with_untraced(() => {
    (answer, _) =
      simulate(only: [], () => tasks.all(() => count(2, "K1", 1), () => deliver_ago(1, 1, day * 3)))
    expect balance("K1")
      == if answer.contains(`"traced":1`) {
        "5 = 1 installed + 4 spare + 0 moving + 0 written off"
      } else {
        "5 = 1 installed + 3 spare + 0 moving + 1 written off"
      }

    expect listed() == []
  })
}

test "a reading that races a write-off leaves no doubt on the cupboard that was emptied" {
  with_building(() => {
    deliver(2, "K1", 1)
    printer = printer_on(1)
    expect not printer.report_at(before_start(day), 60, 0)
    (status, _) = simulate(
      only: [],
      () => tasks.all(
        () => admin().post("/write-offs", scenes.lot(2, "K1", 1)).status(),
        () => printer.report_at(before_start(0s), 100, 10),
      ),
    )

    deliver(2, "K1", 1)
    expect status == 204 and listed() == []
  })
}
