import keys
import tasks
import server/scenarios
import ./scenes {
  admin, balance, column, deliver, deliver_late, make_office, make_printer, order_statuses, spares,
  with_server,
}
import ./toner { Level }

with scenarios
with Keys, KeyChecks = scenes.test_keys()

test "a replacement uses one spare that fits, from the printer's floor" {
  with_server(() => {
    office = make_office()
    for sku in ["K1", "K3", "C1"] { deliver(office.ground, sku, 2) }
    deliver(office.first, "K3", 2)
    make_printer(office.color, office.ground).report([4, 100])
    expect ["K1", "K3", "C1"].map(sku => spares(office.ground, sku)) == [2, 1, 2]
    expect balance("K3") == "4 = 1 installed + 3 spare + 0 moving + 0 written off"
    expect column("/replacements", "sku") == ["K3"]
  })
}

test "removing and reinserting a cartridge never uses a spare" {
  with_server(() => {
    office = make_office()
    deliver(office.ground, "K1", 2)
    printer = make_printer(office.mono, office.ground)
    printer.report([80, 0, 80, none, 0, 83, 4, 0, 30, 80])
    expect spares(office.ground, "K1") == 2 and column("/replacements", "sku") == []
  })
}

test "a new cartridge that goes in and out uses one spare" {
  with_server(() => {
    office = make_office()
    deliver(office.ground, "K1", 3)
    make_printer(office.mono, office.ground).report([4, 0, 100, 0, 100, 4, 100])
    expect spares(office.ground, "K1") == 2
  })
}

test "a cartridge from nowhere is untraced, and leaves the balance alone" {
  with_server(() => {
    office = make_office()
    deliver(office.annex, "K1", 1)
    make_printer(office.mono, office.ground).report([4, 100])
    expect column("/replacements", "sku") == ["null"]
    expect balance("K1") == "1 = 0 installed + 1 spare + 0 moving + 0 written off"
  })
}

test "a replacement uses no unclaimed spare from another floor" {
  with_server(() => {
    office = make_office()
    deliver(office.first, "K1", 1)
    make_printer(office.mono, office.ground).report([40, 100])
    expect column("/replacements", "sku") == ["null"] and spares(office.first, "K1") == 1
  })
}

test "a replacement that's reported after a count still takes its spare" {
  with_server(() => {
    office = make_office()
    printer = make_printer(office.mono, office.ground)
    _ = printer.post(0s, 0, `{"black":4}`)
    _ = scenes.count(office.ground, "K1", 2)
    _ = printer.post(1h, 0, `{"black":100}`)
    expect column("/replacements", "sku") == ["K1"] and spares(office.ground, "K1") == 1
  })
}

test "a new cartridge that's first seen under 70 uses the spare, so the next one is ordered" {
  with_server(() => {
    office = make_office()
    deliver(office.ground, "K1", 1)
    printer = make_printer(office.mono, office.ground)
    expect printer.report_daily([(40, 0), (2, 750), (62, 1500)]) == [62]
    expect balance("K1") == "1 = 1 installed + 0 spare + 0 moving + 0 written off"

    expect printer.report_daily([(24, 2250), (0, 2700)], first_day: 3) == []
    expect order_statuses() == ["raised"]
  })
}

test "a cartridge that's swapped out and back uses no spare, though its level had stood still" {
  with_server(() => {
    office = make_office()
    deliver(office.ground, "K1", 1)
    printer = make_printer(office.mono, office.ground)
    expect printer.report_daily([(80, 0), (80, 2000), (20, 2000), (80, 2000)]) == []
    expect spares(office.ground, "K1") == 1
  })
}

test "a swapped-out cartridge uses no spare when it's put back after a new one" {
  (last, replaced): (Level, List<Level>) = each((75, [100]), (98, [100, 98]))
  with_server(() => {
    office = make_office()
    deliver(office.ground, "K1", 3)
    readings: List<(Level, Int)> = [
      (75, 0),
      (40, 0),
      (10, 900),
      (100, 900),
      (70, 1800),
      (40, 2700),
      (10, 3600),
      (last, 3620),
    ]
    expect make_printer(office.mono, office.ground).report_daily(readings) == replaced
    expect spares(office.ground, "K1") == 3 - replaced.size
    expect column("/checks", "reasons") == if last == 75 { ["[unexplained_rise]"] } else { [] }
  })
}

test "a swapped-out cartridge uses no spare after another used one, and is then no longer expected" {
  with_server(() => {
    office = make_office()
    deliver(office.ground, "K1", 3)
    printer = make_printer(office.mono, office.ground)
    expect printer.report_daily([(90, 0), (20, 0), (66, 0), (40, 780), (90, 800)]) == []
    expect spares(office.ground, "K1") == 3
    expect printer.report_daily([(10, 3200), (80, 3210)], first_day: 5) == [80]
    expect spares(office.ground, "K1") == 2
  })
}

// Each case is a printer's readings of (level, page count), and the levels that are replacements.
const jumps_to_under_70: List<(List<(Level, Int)>, List<Level>)> = [
  ([(2, 0), (62, 380)], [62]),
  ([(2, 0), (62, 379)], []),
  ([(30, 0), (0, 900), (61, 1600)], [61]),
  ([(30, 0), (0, 900), (61, 900)], []),
  ([(60, 0), (0, 700), (60, 1400)], []),           // It was put back.
  ([(65, 0), (20, 0), (3, 500), (60, 1000)], []),  // The first cartridge may have come back.
  ([(2, 9000), (62, 800)], []),                    // The counter fell.
]

test "a jump to under 70 only uses the spare if it could be a new cartridge" {
  (readings, replaced) = each(jumps_to_under_70)
  with_server(() => {
    office = make_office()
    deliver(office.ground, "K1", 1)
    expect make_printer(office.mono, office.ground).report_daily(readings) == replaced
    expect spares(office.ground, "K1") == 1 - replaced.size
  })
}

test "pages are counted from the last new reading, and not from a late one or another printer's" {
  (page_count, left) = each((5379, 1), (5380, 0))
  with_server(() => {
    office = make_office()
    deliver(office.ground, "K1", 1)
    printer = make_printer(office.mono, office.ground)
    expect printer.report_daily([(2, 9000), (2, 5000)]) == []
    for (n, late_count) in [(0, 0), (1, 9000)] {
      expect printer.post(scenarios.day * n, late_count, `{"black":100}`).body
        == `{"is_new":false,"replaced":[]}`
    }

    expect make_printer(office.mono, office.ground).report_daily([(90, 0)]) == []
    _ = printer.report_daily([(62, page_count)], first_day: 2)
    expect spares(office.ground, "K1") == left
  })
}

test "a level under 70 has to be 25 over the last, even after three weeks" {
  (level, replaced): (Level, List<Level>) = each((45, [45]), (44, []))
  with_server(() => {
    office = make_office()
    deliver(office.ground, "K1", 1)
    printer = make_printer(office.mono, office.ground)
    expect printer.report_daily([(20, 5000)]) == []
    expect printer.report_daily([(level, 7200)], first_day: 21) == replaced
    expect spares(office.ground, "K1") == 1 - replaced.size
  })
}

test "a new cartridge that's first seen under 70 is untraced if its building has no spare" {
  with_server(() => {
    office = make_office()
    deliver(office.annex, "K1", 1)
    expect make_printer(office.mono, office.ground).report_daily([(2, 0), (62, 750)]) == [62]
    expect column("/replacements", "sku") == ["null"]
    expect balance("K1") == "1 = 0 installed + 1 spare + 0 moving + 0 written off"
  })
}

test "a delivery that's recorded late accounts for the cartridges installed since it came" {
  with_server(() => {
    office = make_office()
    for hour in [1, 3, 4] {
      printer = make_printer(office.mono, office.ground)
      _ = printer.post(0s, 0, `{"black":4}`)
      _ = printer.post(1h * hour, 0, `{"black":100}`)
    }

    expect deliver_late(office.first, "K1", 1, 2h) == 201
    expect deliver_late(office.ground, "K3", 1, 2h) == 201
    expect column("/replacements", "sku") == ["null", "null", "null"]

    expect deliver_late(office.ground, "K2", 1, 2h) == 201
    expect deliver_late(office.ground, "K1", 3, 2h) == 201
    expect column("/replacements", "sku") == ["K1", "K2", "null"]
    expect spares(office.ground, "K1") == 2 and spares(office.ground, "K2") == 0
    expect deliver_late(office.ground, "K1", 1, scenarios.day * 101) == 400
  })
}

test "two printers that report at once can't both have the last spare" {
  with_server(() => {
    office = make_office()
    deliver(office.ground, "K1", 1)
    pair = [make_printer(office.mono, office.ground), make_printer(office.mono, office.ground)]
    for printer in pair { printer.report([50]) }
    statuses = simulate(only: [], () => {
      tasks.map_index(2, i => pair[i].post(1h, 0, `{"black":100}`).status())
    })

    expect statuses == [200, 200]
    expect column("/replacements", "sku").sorted() == ["K1", "null"]
  })
}

test "a reading that's sent again uses one spare, whatever fails" {
  set_time_limit(5m)
  with_server(() => {
    office = make_office()
    deliver(office.ground, "K1", 2)
    printer = make_printer(office.mono, office.ground)
    printer.report([4])
    _ = simulate(() => printer.post(1h, 0, `{"black":100}`))
    expect scenarios.becomes_true(
      1m,
      () => printer.post(1h, 0, `{"black":100}`).end is :status(200),
    )
    expect spares(office.ground, "K1") == 1 and column("/replacements", "sku") == ["K1"]
  })
}
