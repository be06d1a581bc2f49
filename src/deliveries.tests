import keys
import tasks
import server/scenarios { day }
import server/test_db
import ./scenes {
  add_staff, admin, balance, column, count, deliver, deliver_ago, make_office, make_printer,
  order_statuses, spares, with_server,
}

with scenarios
with Keys, KeyChecks = scenes.test_keys()

test "a delivery adds to its floor's spares" {
  with_server(() => {
    office = make_office()
    deliver(office.ground, "K1", 2)
    deliver(office.ground, "K1", 1)
    deliver(office.annex, "K1", 4)
    expect spares(office.ground, "K1") == 3 and spares(office.first, "K1") == 0
    expect balance("K1") == "7 = 0 installed + 7 spare + 0 moving + 0 written off"
    expect balance("K2") == "0 = 0 installed + 0 spare + 0 moving + 0 written off"
    expect scenes.column("/deliveries?building_id={office.building}", "quantity") == ["1", "2"]
  })
}

test "a delivery needs a known floor and type, and a quantity" {
  with_server(() => {
    _ = make_office()
    expect admin().post("/deliveries", scenes.lot(9, "K1", 1)).status() == 404
    expect admin().post("/deliveries", scenes.lot(1, "K9", 1)).status() == 404
    expect admin().post("/deliveries", scenes.lot(1, "K1", 0)).status() == 400
    expect admin().post("/deliveries", scenes.lot(1, "K1", 1001)).status() == 400
  })
}

test "a retry doesn't deliver twice, even if a reply is lost" {
  with_server(() => {
    office = make_office()
    mailroom = add_staff("mailroom").with_header("idempotency-key", "parcel 1")
    body = scenes.lot(office.ground, "K1", 2)
    _ = simulate(only: [:lost_reply], () => mailroom.post("/deliveries", body))
    expect mailroom.post("/deliveries", body).status() == 201
    expect spares(office.ground, "K1") == 2
  })
}

test "a delivery that a count has already found isn't counted twice" {
  with_server(() => {
    floor = make_office().ground
    _ = count(floor, "K1", 5)
    deliver_ago(floor, 5, day)
    expect balance("K1") == "5 = 0 installed + 5 spare + 0 moving + 0 written off"

    deliver_ago(floor, 2, day)
    expect balance("K1") == "7 = 0 installed + 5 spare + 0 moving + 2 written off"

    deliver(floor, "K1", 1)
    expect spares(floor, "K1") == 6
    expect column("/deliveries", "quantity") == ["1", "2", "5", "5"]
  })
}

test "a delivery from before a count goes to replacements, then to what was found, and is then lost" {
  with_server(() => {
    office = make_office()
    printer = make_printer(office.mono, office.ground)
    _ = printer.post(day * 97, 0, `{"black":10}`)
    _ = printer.post(day * 98, 100, `{"black":100}`)
    _ = count(office.ground, "K1", 2)
    deliver_ago(office.ground, 5, day * 4)
    expect column("/replacements", "sku") == ["K1"]
    expect balance("K1") == "5 = 1 installed + 2 spare + 0 moving + 2 written off"
  })
}

test "a delivery from before an empty count closes its order, and the printer gets another" {
  with_server(() => {
    office = make_office()
    make_printer(office.mono, office.ground).report([4])
    expect admin().post("/orders/1/place", "").status() == 200
    scenarios.move_clock(day)
    expect count(office.ground, "K1", 0) == `{"found":0,"missing":0,"traced":0}`
    deliver_ago(office.ground, 1, 1h)
    expect order_statuses() == ["delivered", "raised"]
    expect balance("K1") == "1 = 0 installed + 0 spare + 0 moving + 1 written off"
  })
}

test "a count doesn't stand against a delivery with no time, even on a clock that's behind" {
  with_server(() => {
    floor = make_office().ground
    _ = count(floor, "K1", 1)
    scenarios.move_clock(-1m)
    deliver(floor, "K1", 1)
    expect spares(floor, "K1") == 2
  })
}

test "two late deliveries that are recorded at once can't both match what a count found" {
  with_server(() => {
    floor = make_office().ground
    _ = count(floor, "K1", 3)
    simulate(only: [], () => {
      _ = tasks.all(() => deliver_ago(floor, 2, day), () => deliver_ago(floor, 2, day))
    })

    expect balance("K1") == "4 = 0 installed + 3 spare + 0 moving + 1 written off"
  })
}

test "a count stands against a late delivery that's recorded at the same time" {
  with_server(() => {
    floor = make_office().ground
    simulate(only: [], () => {
      _ = tasks.all(() => count(floor, "K1", 3), () => deliver_ago(floor, 5, day))
    })

    expect balance("K1") == "5 = 0 installed + 3 spare + 0 moving + 2 written off"
  })
}

test "the database refuses to lose or invent a cartridge" {
  with_server(() => {
    deliver(make_office().ground, "K1", 2)
    with db.Pool = db.new_pool(), db.Db = test_db.of_scene() {
      expect db.execute("update cartridge set place = 'installed' where id = 1") == 1
      expect db.execute("update cartridge set place = 'cupboard' where id = 1") fails _
      expect db.execute("update cartridge set place = 'nowhere' where id = 2") fails _
      expect db.execute("update cartridge set sku = 'K2' where id = 2") fails _
      expect db.execute("delete from cartridge where id = 2") fails _
      expect db.execute("update delivery set quantity = 3") fails _
      expect db.execute("update delivery set matched = 1") fails _
      expect db.execute("""
        insert into cartridge (delivery_id, sku, floor_id, place, since)
        values (1, 'K1', 1, 'cupboard', now())
        """) fails _
    }

    expect balance("K1") == "2 = 1 installed + 1 spare + 0 moving + 0 written off"
  })
}
