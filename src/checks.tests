import json { Json }
import keys
import server/scenarios { day }
import ./scenes { TestPrinter, admin, column, count, deliver, send_move }

with scenarios
with Keys, KeyChecks = scenes.test_keys()

// Floors 1 to 4 are in building 1, and floor 5 is in another. Model 1 takes K1, and not K2.
fn with_building(scene: fn()) {
  scenes.with_server(() => {
    building = scenes.make_building("North")
    for n in 1..=4 { _ = scenes.make_floor(building, "{n}") }
    _ = scenes.make_floor(scenes.make_building("Annex"), "1")
    for sku in ["K1", "K2"] { scenes.make_type(sku, "black") }
    _ = scenes.make_model("Mono", ["K1"])
    scene()
  })
}

fn printer_on(floor_id: Int) -> TestPrinter { scenes.make_printer(1, floor_id) }

fn deliver_ago(floor_id: Int, quantity: Int, ago: Duration) {
  expect scenes.deliver_late(floor_id, "K1", quantity, Clock.now() - ago - scenes.began()) == 201
}

data Shown is Json { floor_id: Int, sku: Text, quantity: Int, claimed: Int, reasons: List<Text> }
data Listing is Json { items: List<Shown> }

fn listed(query: Str = "") -> List<Text> {
  json.decode<Listing>(admin().get("/checks{query}").body).items
    .map(c => "{c.floor_id}: {c.claimed} of {c.quantity} {c.sku}, {c.reasons.join(" ")}")
}

// ## Stale cupboards

test "an old spare is stale once it's claimed, and for 90 days after a count it isn't" {
  with_building(() => {
    deliver_ago(1, 1, day * 91)
    expect listed() == []

    printer_on(1).report([4])
    expect admin().get("/checks").json_at("items")
      == `[{"floor_id":1,"sku":"K1","quantity":1,"claimed":1,"reasons":["stale"]}]`

    _ = count(1, "K1", 1)
    scenarios.move_clock(day * 90 - 1m)
    expect listed() == []

    scenarios.move_clock(2m)
    expect listed() == ["1: 1 of 1 K1, stale"]
  })
}

test "a spare that was delivered 89 days ago isn't stale" {
  with_building(() => {
    deliver_ago(1, 1, day * 89)
    printer_on(1).report([4])
    expect listed() == []
  })
}

test "an old spare isn't stale once it has been moved, until 90 days after it was sent" {
  with_building(() => {
    deliver_ago(2, 1, day * 91)
    _ = send_move(2, 1, "K1", 1)
    on_the_way = each(0s, day * 10)
    scenarios.move_clock(on_the_way)
    expect admin().post("/moves/1/arrive", "").status() == 200
    printer_on(1).report([4])
    expect listed() == []

    scenarios.move_clock(day * 91 - on_the_way)
    expect listed() == ["1: 1 of 1 K1, stale"]
  })
}

test "a cupboard stays stale through other types, other floors and moves that haven't arrived" {
  with_building(() => {
    deliver_ago(1, 3, day * 91)
    printer_on(1).report([4])
    deliver(1, "K2", 1)
    _ = count(1, "K2", 1)
    _ = count(2, "K1", 2)
    for (from, to) in [(1, 2), (2, 1), (2, 1)] { _ = send_move(from, to, "K1", 1) }
    for path in ["/moves/1/arrive", "/moves/2/lose"] {
      expect admin().post(path, "").status() == 200
    }

    expect listed() == ["1: 1 of 2 K1, stale"]
  })
}
