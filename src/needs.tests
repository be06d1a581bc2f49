import keys
import server/scenarios { day }
import ./scenes {
  admin, column, deliver, make_office, make_printer, order_statuses, spares, suggested_moves,
  with_server,
}
import ./upgrades

with scenarios
with Keys, KeyChecks = scenes.test_keys()

test "a printer claims its own floor's spare until it has been used" {
  with_server(() => {
    office = make_office()
    for floor in [office.ground, office.first] { deliver(floor, "K2", 1) }
    printer = make_printer(office.mono, office.first)
    printer.report([20])
    expect column("/needs", "stage") == []

    printer.report([4, 3])
    expect column("/needs", "source_floor_id") == ["{office.first}"] and suggested_moves() == []
    printer.report([100])
    expect column("/needs", "stage") == []
  })
}

test "spares on another floor are suggested, but not those in another building" {
  with_server(() => {
    office = make_office()
    deliver(office.annex, "K1", 5)
    deliver(office.ground, "K3", 5)
    for _ in 0..3 { make_printer(office.mono, office.first).report([4]) }
    expect suggested_moves() == []

    deliver(office.second, "K1", 2)
    expect suggested_moves() == ["2 K1 from {office.second} to {office.first}"]
    expect column("/needs", "stage") == ["in_cupboard", "in_cupboard", "null"]
    expect admin().get("/suggested-moves?floor_id={office.annex}").int_at("items.size") == 0
  })
}

test "a claim ends when another printer takes the spare" {
  with_server(() => {
    office = make_office()
    deliver(office.ground, "K1", 1)
    make_printer(office.mono, office.first).report([4])
    make_printer(office.mono, office.ground).report([40, 100])
    expect column("/needs", "stage") == ["null"] and suggested_moves() == []
  })
}

test "a suggested spare that was fetched without a word is the one that's used" {
  with_server(() => {
    office = make_office()
    deliver(office.ground, "K1", 2)
    make_printer(office.mono, office.first).report([4, 100])
    expect spares(office.ground, "K1") == 1 and column("/replacements", "sku") == ["K1"]
  })
}

test "of the types on its floor, a printer uses the one that it claimed" {
  with_server(() => {
    office = make_office()
    for sku in ["K2", "K1"] { deliver(office.ground, sku, 1) }
    make_printer(office.large, office.ground).report([4])
    make_printer(office.mono, office.ground).report([4, 100])
    expect column("/replacements", "sku") == ["K1"] and column("/needs", "sku") == ["K2"]
  })
}

test "a printer that's nearly empty takes the only spare from one with days left" {
  with_server(() => {
    office = make_office()
    deliver(office.second, "K1", 1)
    (a, b) = (make_printer(office.mono, office.ground), make_printer(office.mono, office.first))
    _ = a.post(day * 91, 0, `{"black":60}`)
    _ = a.post(day * 97, 600, `{"black":40}`)
    _ = b.post(day * 97, 0, `{"black":30}`)
    _ = b.post(day * 98, 300, `{"black":20}`)
    expect suggested_moves() == ["1 K1 from {office.second} to {office.ground}"]
    expect column("/orders?status=raised", "printer_id") == ["{b.id}"]

    _ = b.post(day * 99, 750, `{"black":5}`)
    expect suggested_moves() == ["1 K1 from {office.second} to {office.first}"]
    expect order_statuses() == ["withdrawn", "raised"]
    expect column("/orders", "printer_id") == ["{b.id}", "{a.id}"]
  })
}

test "a shaken cartridge gives up its spare to one that's nearly empty, and gets an order" {
  with_server(() => {
    office = make_office()
    deliver(office.second, "K1", 1)
    (a, b) = (make_printer(office.mono, office.ground), make_printer(office.mono, office.first))
    a.report([4])
    b.report([5])
    expect column("/needs", "stage") == ["in_cupboard", "null"]
    expect column("/orders?status=raised", "printer_id") == ["{b.id}"]

    a.report([22])
    expect column("/needs", "stage") == ["null", "in_cupboard"]
    expect column("/forecasts", "is_running_out") == ["true", "true"]
    expect order_statuses() == ["withdrawn", "raised"]
    expect column("/orders", "printer_id") == ["{b.id}", "{a.id}"]
  })
}

// It has two days left, and stays running out at any level up to 20.
fn printer_at_20(model_id: Int, floor_id: Int) -> scenes.TestPrinter {
  printer = make_printer(model_id, floor_id)
  _ = printer.post(0s, 0, `{"black":30}`)
  _ = printer.post(day, 300, `{"black":20}`)
  printer
}

test "an empty printer doesn't take a spare from another's own floor, or its placed order" {
  with_server(() => {
    office = make_office()
    deliver(office.ground, "K1", 1)
    for floor in [office.ground, office.first] { _ = printer_at_20(office.mono, floor) }
    expect admin().post("/orders/1/place", "").status() == 200
    make_printer(office.mono, office.second).report([0])
    expect column("/needs", "stage") == ["in_cupboard", "on_order", "null"]
  })
}

// What an earlier version saved for three needs: at 20, at 5, and at 0 after 20.
const three_needs: Sql = """
  insert into printer (name, model_id, floor_id) values ('A', 1, 1), ('B', 1, 1), ('C', 1, 1);
  insert into slot (printer_id, color, state, level, pages_at_level, set_aside, first_level,
    pages_since_first, last_level, zero_since, is_running_out)
  values (1, 'black', 'showing', 20, 0, 0, 20, 0, 20, null, true),
    (2, 'black', 'showing', 5, 0, 0, 5, 0, 5, null, true),
    (3, 'black', 'out', 20, 0, 0, 20, 0, 0, now(), true);
  insert into need (printer_id, color) values (1, 'black'), (2, 'black'), (3, 'black')
  """

test "needs from before an upgrade go first too, if they're nearly empty" {
  upgrades.from_before("cupboard_count", three_needs, () => {
    deliver(1, "K1", 2)
    expect column("/needs", "stage") == ["null", "in_cupboard", "in_cupboard"]
  })
}

type Which = Int where 0 <= it <= 3
type Low = Int where 0 <= it <= 10
type Few = Int where 1 <= it <= 3

data Report { which: Which, level: Low? }
type Reports = List<Report> where it.size <= 10

// Four printers on one floor ran low in the order of their ids, and there isn't enough for all.
test "whatever they report, the nearly empty printers are served first, and then the oldest needs" (
  reports: Reports,
  quantity: Few,
  is_own_floor: Bool,
  is_in_transit: Bool,
) {
  set_time_limit(5m)
  with_server(() => {
    office = make_office()
    floor_id = if is_own_floor { office.ground } else { office.first }
    deliver(if is_in_transit { office.annex } else { floor_id }, "K1", quantity)
    if is_in_transit { _ = scenes.send_move(office.annex, floor_id, "K1", quantity) }

    printers = List.filled_by(4, _ => printer_at_20(office.mono, office.ground))
    var last_given = [20; 4]
    for n, report in reports {
      _ = printers[report.which].report_at(day + 1m * (n + 1), report.level, 300)
      if report.level is some(level) { last_given[report.which] = level }

      queue = [0, 1, 2, 3].sorted_by(which => (last_given[which] > 5, which))
      expect column("/orders?status=raised", "printer_id").sorted()
        == queue[quantity..].map(which => "{printers[which].id}").sorted()
    }
  })
}
