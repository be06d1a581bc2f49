import keys
import server/scenarios { day, kill, start }
import ./scenes { admin, column, make_office, make_printer, order_statuses, with_server }

with scenarios
with Keys, KeyChecks = scenes.test_keys()

const nothing_replaced: Str = `{"is_new":true,"replaced":[]}`
const ignored: Str = `{"is_new":false,"replaced":[]}`

test "only a printer can send a reading, and only of its own colors" {
  with_server(() => {
    office = make_office()
    printer = make_printer(office.mono, office.ground)
    body = scenes.reading(scenes.began(), 0, `{"black":50}`)
    expect admin().post("/readings", body).status() == 403
    expect printer.post(0s, 0, `{"cyan":50}`).status() == 400
    expect printer.post(0s, 0, `{"black":101}`).status() == 400
    expect printer.post(0s, -1, `{"black":50}`).status() == 400
    expect printer.client.post("/readings", body).body == nothing_replaced
  })
}

test "a wrong clock can't shut out later readings" {
  with_server(() => {
    office = make_office()
    printer = make_printer(office.mono, office.ground)
    expect printer.post(day * 101, 0, `{"black":50}`).status() == 400
    expect printer.post(day * -300, 0, `{"black":50}`).status() == 400
    expect printer.post(0s, 0, `{"black":50}`).body == nothing_replaced
  })
}

test "a reading may be up to a year old, or five minutes ahead" {
  with_server(() => {
    printer = make_printer(make_office().mono, 1)
    now = Clock.now() - scenes.began()
    answers = [day * -366, day * -364, 4m, 6m].map(
      off => printer.post(now + off, 0, `{"black":50}`).status()
    )
    expect answers == [400, 200, 200, 400]
  })
}

test "each color is replaced by itself, even across a restart" {
  with_server(() => {
    office = make_office()
    printer = make_printer(office.color, office.ground)
    expect printer.post(0s, 0, `{"black":60,"cyan":4}`).body == nothing_replaced
    expect printer.post(1m, 0, `{"black":0,"cyan":null}`).body == nothing_replaced
    kill()
    start([])
    expect printer.post(2m, 0, `{"black":60,"cyan":100}`).json_at("replaced") == `["cyan"]`
  })
}

test "each of four colors goes by its own level, and the rating of its first cartridge" {
  with_server(() => {
    floor = make_office().ground
    for (sku, color) in [("M1", "magenta"), ("Y1", "yellow")] { scenes.make_type(sku, color) }
    _ = scenes.create("/cartridge-types", `{"sku":"Y2","color":"yellow","rated_pages":1500}`)
    printer = make_printer(scenes.make_model("Four", ["K1", "C1", "M1", "Y2", "Y1"]), floor)
    _ = printer.post(0s, 0, `{"black":1,"cyan":2,"magenta":3,"yellow":4}`)
    expect column("/forecasts", "color") == ["black", "cyan", "magenta", "yellow"]
    expect column("/forecasts", "level") == ["1", "2", "3", "4"]

    jumped = printer.post(1m, 190, `{"black":62,"cyan":62,"magenta":62,"yellow":62}`)
    expect jumped.json_at("replaced") == `["yellow"]`
  })
}

test "a reading that's repeated or late changes nothing" {
  with_server(() => {
    office = make_office()
    printer = make_printer(office.mono, office.ground)
    _ = printer.post(0s, 0, `{"black":4}`)
    expect printer.post(2m, 0, `{"black":100}`).json_at("replaced") == `["black"]`
    expect printer.post(2m, 0, `{"black":100}`).body == ignored
    expect printer.post(1m, 0, `{"black":3}`).body == ignored
    expect column("/forecasts", "level") == ["100"]
  })
}

test "forecasts are listed soonest first, and outlast a counter's reset" {
  with_server(() => {
    office = make_office()
    (idle, slow) =
      (make_printer(office.mono, office.first), make_printer(office.mono, office.first))
    busy = make_printer(office.mono, office.annex)
    _ = idle.post(0s, 0, `{"black":50}`)
    _ = slow.post(0s, 0, `{"black":50}`)
    _ = slow.post(day, 30, `{"black":49}`)
    _ = busy.post(0s, 7000, `{"black":50}`)
    _ = busy.post(1h, 0, `{"black":50}`)
    _ = busy.post(day, 150, `{"black":45}`)

    expect column("/forecasts?limit=1", "printer_id") == ["3", "2", "1"]
    expect column("/forecasts", "is_running_out") == ["true", "false", "false"]
    expect column("/forecasts?floor_id={office.annex}", "runs_out_at")
      == ["{scenes.began() + day * 10}"]
  })
}

// A new printer sends these readings of (level, page count), and gets no replacement or order.
fn expect_quiet_days(readings: [(Level, Int)]) {
  office = make_office()
  expect make_printer(office.mono, office.ground).report_daily(readings) == []
  expect order_statuses() == []
}

test "a counter that reads 0 once only counts the pages above where it had been" {
  with_server(() => {
    expect_quiet_days([(91, 50_000), (91, 50_015), (90, 0), (90, 50_045)])
    expect column("/forecasts", "runs_out_at") == ["{scenes.began() + day * (3 + 178)}"]
  })
}

test "a counter that really was reset counts on from there" {
  with_server(() => {
    expect_quiet_days([(91, 50_000), (90, 0), (89, 30)])
    expect column("/forecasts", "runs_out_at") == ["{scenes.began() + day * (2 + 178)}"]
  })
}

test "a counter that falls and comes back doesn't make a shaken cartridge a new one" {
  with_server(() => expect_quiet_days([(10, 50_000), (10, 0), (40, 50_010)]))
}
