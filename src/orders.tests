import keys
import tasks
import server/scenarios
import server/test_db
import ./scenes {
  admin, column, deliver, make_office, make_printer, order_statuses, void, with_server,
}
import ./upgrades

with scenarios
with Keys, KeyChecks = scenes.test_keys()

test "an order is held back for each spare in the building, and no more" {
  with_server(() => {
    office = make_office()
    deliver(office.second, "K2", 1)
    deliver(office.ground, "K3", 1)
    deliver(office.annex, "K1", 1)
    make_printer(office.mono, office.ground).report([4])
    expect order_statuses() == []

    second = make_printer(office.mono, office.first)
    second.report([4, 3, 0, 2])
    expect order_statuses() == ["raised"] and column("/orders", "sku") == ["K1"]
    expect column("/orders?status=raised&floor_id={office.first}", "printer_id") == ["{second.id}"]
  })
}

test "each color has its own order" {
  with_server(() => {
    office = make_office()
    _ = make_printer(office.color, office.ground).post(0s, 0, `{"black":3,"cyan":0}`)
    expect column("/orders", "sku") == ["K3", "C1"]
  })
}

test "an order is withdrawn when a spare turns up, or the need ends" {
  with_server(() => {
    office = make_office()
    make_printer(office.large, office.ground).report([4])
    make_printer(office.color, office.ground).report([4, 100])
    expect order_statuses() == ["raised", "withdrawn"]
    deliver(office.second, "K2", 1)
    expect order_statuses() == ["withdrawn", "withdrawn"]
  })
}

test "two printers that run low at once share the one spare and one order" {
  with_server(() => {
    office = make_office()
    deliver(office.second, "K1", 1)
    pair = [make_printer(office.mono, office.ground), make_printer(office.mono, office.first)]
    replies = simulate(only: [], () => {
      tasks.map_index(2, i => pair[i].post(0s, 0, `{"black":4}`).status())
    })

    expect replies == [200, 200] and order_statuses() == ["raised"]
    expect column("/needs", "stage").sorted() == ["in_cupboard", "null"]
  })
}

test "a delivery that races a low reading leaves no order standing" {
  with_server(() => {
    office = make_office()
    printer = make_printer(office.mono, office.ground)
    simulate(only: [], () => {
      _ = tasks.all(() => printer.report([4]), () => deliver(office.first, "K1", 1))
    })

    expect not order_statuses().has("raised") and column("/needs", "stage") == ["in_cupboard"]
  })
}

fn act(verb: Str, id: Int) -> Int { admin().post("/orders/{id}/{verb}", "").status() }

test "a placed order isn't raised again, and its delivery closes it" {
  with_server(() => {
    office = make_office()
    for _ in 0..2 { make_printer(office.mono, office.ground).report([4]) }
    expect act("place", 2) == 200 and order_statuses() == ["raised", "placed"]
    expect act("place", 2) == 409 and act("place", 9) == 404
    expect act("place", 1) == 200 and column("/needs", "stage") == ["on_order", "on_order"]

    deliver(office.annex, "K1", 1)
    deliver(office.first, "K1", 1)
    expect order_statuses() == ["delivered", "placed"]
    expect column("/needs", "stage") == ["in_cupboard", "on_order"]
  })
}

test "a delivery closes its own floor's order before an older one" {
  with_server(() => {
    office = make_office()
    for floor in [office.ground, office.first] { make_printer(office.mono, floor).report([4]) }
    expect act("place", 1) == 200 and act("place", 2) == 200
    deliver(office.first, "K1", 1)
    expect order_statuses() == ["placed", "delivered"]
  })
}

test "a canceled order is raised again, and a withdrawn one can't be placed" {
  with_server(() => {
    office = make_office()
    make_printer(office.mono, office.ground).report([4])
    expect act("cancel", 1) == 409 and act("place", 1) == 200 and act("cancel", 1) == 200
    expect order_statuses() == ["canceled", "raised"]
    deliver(office.first, "K2", 1)
    expect act("place", 2) == 409
  })
}

test "a placed order that's no longer needed fills the next need" {
  with_server(() => {
    office = make_office()
    first = make_printer(office.mono, office.ground)
    first.report([4])
    expect act("place", 1) == 200
    first.report([100])
    make_printer(office.mono, office.second).report([4])
    expect order_statuses() == ["placed"] and column("/needs", "stage") == ["on_order"]
  })
}

test "a placed order never lapses, and a move doesn't close it" {
  with_server(() => {
    office = make_office()
    printer = make_printer(office.mono, office.ground)
    printer.report([4])
    expect act("place", 1) == 200
    scenarios.move_clock(scenarios.day * 400)
    deliver(office.annex, "K1", 1)
    move_id = scenes.send_move(office.annex, office.ground, "K1", 1).int_at("id")
    expect admin().post("/moves/{move_id}/arrive", "").status() == 200
    expect order_statuses() == ["placed"]
  })
}

test "a placed order stays in the building that its printer has left, and its spare is stranded" {
  with_server(() => {
    office = make_office()
    make_printer(office.mono, office.ground).report([4])
    expect act("place", 1) == 200
    expect admin().post("/printers/1/relocate", "\{\"floor_id\":{office.annex}}").status() == 200
    expect order_statuses() == ["placed", "raised"]
    expect column("/orders", "floor_id") == ["{office.ground}", "{office.annex}"]

    deliver(office.first, "K1", 1)
    expect order_statuses() == ["delivered", "raised"]
    expect admin().get("/stranded").json_at("items")
      == `[{"floor_id":2,"sku":"K1","quantity":1,"retired_printer_ids":[],"usable_in_building_ids":[2]}]`
  })
}

test "a silent printer starts no need, though its forecast has passed" {
  with_server(() => {
    office = make_office()
    printer = make_printer(office.mono, office.ground)
    _ = printer.post(0s, 0, `{"black":70}`)
    _ = printer.post(scenarios.day * 6, 300, `{"black":60}`)
    expect column("/forecasts", "runs_out_at") == ["{scenes.began() + scenarios.day * 42}"]

    deliver(office.ground, "K3", 1)  // This plans the building, on day 100.
    expect column("/needs", "id") == [] and order_statuses() == []
  })
}

fn force_order(printer_id: Int) -> Int {
  with db.Pool = db.new_pool(), db.Db = test_db.of_scene() {
    db.execute("""
      insert into toner_order (printer_id, color, floor_id, sku) values ({printer_id}, 'black', 1, 'K1')
      """)
  }
}

test "the database refuses an order beside an unclaimed spare, or a second one" {
  with_server(() => {
    office = make_office()
    idle = make_printer(office.mono, office.ground)
    deliver(office.annex, "K1", 1)
    deliver(office.second, "K2", 1)
    expect force_order(idle.id) fails _

    make_printer(office.large, office.first).report([4])
    expect force_order(idle.id) == 1
    expect force_order(idle.id) fails _
  })
}

test "a delivery from last month doesn't close today's order, so no second one is raised" {
  with_server(() => {
    office = make_office()
    printer = make_printer(office.mono, office.ground)
    expect printer.report_on_days([(60, 20, 0), (70, 100, 0), (99, 4, 2900)]) == [100]
    expect act("place", 1) == 200
    expect scenes.deliver_late(office.ground, "K1", 1, scenarios.day * 69) == 201
    expect column("/replacements", "sku") == ["K1"] and order_statuses() == ["placed"]
  })
}

test "an order's delivery closes it, though it's recorded after its cartridge went in" {
  with_server(() => {
    office = make_office()
    printer = make_printer(office.mono, office.ground)
    printer.report([4])
    expect act("place", 1) == 200

    scenarios.move_clock(1h)
    now = Clock.now() - scenes.began()
    expect printer.post(now - 20m, 0, `{"black":100}`).status() == 200
    expect scenes.deliver_late(office.ground, "K1", 1, now - 30m) == 201
    expect column("/replacements", "sku") == ["K1"] and order_statuses() == ["delivered"]
  })
}

type MinutesAgo = Int where 0 <= it <= 40
type Few = Int where 1 <= it <= 4
type NorthFloor = Int where 1 <= it <= 3

// Each floor has an order, and they were raised and placed 30, 20 and 10 minutes ago. A clock may
// be five minutes off.
test "a delivery closes all the orders that it can have been for, and none from after it came" (
  ago: MinutesAgo,
  quantity: Few,
  floor_id: NorthFloor,
) {
  with_server(() => {
    office = make_office()
    for floor in 1..=3 {
      make_printer(office.mono, floor).report([4])
      expect act("place", floor) == 200
      scenarios.move_clock(10m)
    }

    arrived_at = Clock.now() - 1m * ago
    expect scenes.deliver_late(floor_id, "K1", quantity, arrived_at - scenes.began()) == 201

    in_time = [30, 20, 10].count(raised_ago => raised_ago + 5 >= ago)
    expect order_statuses()[..in_time].count(status => status == "delivered")
      == min(quantity, in_time)
    expect order_statuses()[in_time..] == List.filled(3 - in_time, "placed")
  })
}

// ## Void deliveries

test "a void delivery's order is placed again, and the right delivery closes it" {
  with_server(() => {
    office = make_office()
    make_printer(office.mono, office.ground).report([4])
    expect act("place", 1) == 200
    deliver(office.first, "K1", 1)
    expect order_statuses() == ["delivered"] and scenes.suggested_moves() == ["1 K1 from 2 to 1"]

    expect void(1) == 200
    expect order_statuses() == ["placed"] and column("/needs", "stage") == ["on_order"]
    expect scenes.suggested_moves() == []

    deliver(office.ground, "K1", 1)
    expect order_statuses() == ["delivered"]
    expect void(1) == 409 and order_statuses() == ["delivered"]
  })
}

fn with_two_placed(scene: fn()) {
  with_server(() => {
    office = make_office()
    for _ in 0..2 { make_printer(office.mono, office.ground).report([4]) }
    expect act("place", 1) == 200 and act("place", 2) == 200
    scene()
  })
}

test "a void reopens the order that its own delivery closed, and not another's" {
  with_two_placed(() => {
    for _ in 0..2 { deliver(1, "K1", 1) }
    (voided, other) = each((2, 1), (1, 2))
    expect void(voided) == 200 and order_statuses().size == 2
    expect column("/orders?status=placed", "id") == ["{voided}"]
    expect column("/orders?status=delivered", "id") == ["{other}"]
  })
}

test "a void reopens every order that its delivery closed" {
  with_two_placed(() => {
    deliver(1, "K1", 50)
    expect void(1) == 200 and order_statuses() == ["placed", "placed"]
  })
}

// The printer is on floor 2. Its order's delivery was recorded on floor 1, and then on floor 2.
fn with_wrong_floor_voided(scene: fn(scenes.TestPrinter)) {
  with_server(() => {
    printer = make_printer(make_office().mono, 2)
    _ = printer.post(0s, 0, `{"black":4}`)
    expect act("place", 1) == 200
    for floor in [1, 2] { deliver(floor, "K1", 1) }
    expect void(1) == 200 and order_statuses() == ["delivered"]
    scene(printer)
  })
}

test "an order that has come stays delivered through a void, so the next one is raised" {
  with_wrong_floor_voided(printer => {
    _ = printer.post(1h, 10, `{"black":100}`)
    _ = printer.post(2h, 3000, `{"black":0}`)
    expect order_statuses() == ["delivered", "raised"]
  })
}

test "an order is placed again once the delivery that took it over is void too" {
  with_wrong_floor_voided(_ => { expect void(2) == 200 and order_statuses() == ["placed"] })
}

test "a later delivery takes over its own floor's order, and no more than it has cartridges" {
  with_server(() => {
    office = make_office()
    for floor in [1, 2] { make_printer(office.mono, floor).report([4]) }
    expect act("place", 1) == 200 and act("place", 2) == 200
    deliver(3, "K1", 2)
    deliver(2, "K1", 1)
    expect void(1) == 200 and order_statuses() == ["placed", "delivered"]
  })
}

test "an order isn't taken over by a find, or by a delivery that can't have been for it" {
  with_two_placed(() => {
    deliver(1, "K1", 2)
    _ = scenes.count(2, "K1", 1)
    deliver(1, "K2", 1)
    deliver(4, "K1", 1)
    expect scenes.deliver_late(3, "K1", 1, 0s) == 201
    deliver(3, "K1", 1)
    expect void(6) == 200 and void(1) == 200 and order_statuses() == ["placed", "placed"]
  })
}

test "the earliest of the later deliveries takes over an order, even from one to its own floor" {
  with_two_placed(() => {
    deliver(2, "K1", 2)
    deliver(3, "K1", 1)
    deliver(1, "K1", 2)
    expect void(1) == 200 and order_statuses() == ["delivered", "delivered"]
    expect void(3) == 200 and order_statuses() == ["delivered", "placed"]
  })
}

test "orders stay delivered whichever wins a race between a void and the right delivery" {
  with_two_placed(() => {
    deliver(2, "K1", 2)
    (status, _) = simulate(only: [], () => tasks.all(() => void(1), () => deliver(1, "K1", 2)))
    expect status == 200 and order_statuses() == ["delivered", "delivered"]
  })
}

test "a void that races the right delivery leaves each order closed by that one, or placed" {
  with_two_placed(() => {
    deliver(2, "K1", 1)
    (status, _) = simulate(only: [], () => tasks.all(() => void(1), () => deliver(1, "K1", 1)))
    expect status == 200 and order_statuses().sorted() == ["delivered", "placed"]
    expect column("/needs", "stage") == ["in_cupboard", "on_order"]
  })
}

// What an earlier version saved for an order, and the delivery that closed it.
const closed_order: Sql = """
  insert into printer (name, model_id, floor_id) values ('Printer', 1, 1);
  insert into toner_order (status, printer_id, color, floor_id, sku) values ('delivered', 1, 'black', 1, 'K1');
  with added as (
    insert into delivery (floor_id, sku, quantity, arrived_at) values (1, 'K1', 1, now()) returning *)
  insert into cartridge (delivery_id, sku, floor_id, place, since)
  select id, sku, floor_id, 'cupboard', arrived_at from added
  """

test "a delivery from before an upgrade can be voided, and reopens no order" {
  upgrades.from_before("is_void", closed_order, () => {
    expect column("/deliveries", "is_void") == ["false"]
    expect void(1) == 200 and order_statuses() == ["delivered"]
    expect scenes.balance("K1") == "0 = 0 installed + 0 spare + 0 moving + 0 written off"
  })
}
