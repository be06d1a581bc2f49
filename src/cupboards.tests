import keys
import server/scenarios
import ./scenes {
  admin, balance, column, deliver, lot, make_office, make_printer, order_statuses, spares,
  with_server,
}

with scenarios
with Keys, KeyChecks = scenes.test_keys()

test "a count adds what's found, and writes off what's missing" {
  with_server(() => {
    office = make_office()
    deliver(office.ground, "K1", 2)
    expect admin().post("/counts", lot(office.ground, "K1", 5)).body
      == `{"found":3,"missing":0,"traced":0}`
    expect admin().post("/counts", lot(office.ground, "K1", 5)).body
      == `{"found":0,"missing":0,"traced":0}`
    expect admin().post("/counts", lot(office.ground, "K1", 1)).body
      == `{"found":0,"missing":4,"traced":0}`
    expect balance("K1") == "5 = 0 installed + 1 spare + 0 moving + 4 written off"
    expect column("/deliveries", "is_found") == ["true", "false"]
    expect admin().post("/counts", lot(office.ground, "K1", -1)).status() == 400
    expect admin().post("/counts", lot(office.ground, "K1", 1002)).status() == 400
  })
}

test "an empty cupboard releases the order that its spare held back" {
  with_server(() => {
    office = make_office()
    deliver(office.first, "K1", 1)
    make_printer(office.mono, office.ground).report([4])
    _ = admin().post("/counts", lot(office.first, "K1", 0))
    expect order_statuses() == ["raised"]
    _ = admin().post("/counts", lot(office.second, "K2", 1))
    expect order_statuses() == ["withdrawn"]
  })
}

test "a cartridge that's found isn't taken for an order's delivery" {
  with_server(() => {
    office = make_office()
    make_printer(office.mono, office.ground).report([4])
    _ = admin().post("/orders/1/place", "")
    _ = admin().post("/counts", lot(office.ground, "K1", 1))
    expect order_statuses() == ["placed"]
  })
}

test "only spares that are there can be written off" {
  with_server(() => {
    office = make_office()
    deliver(office.ground, "K1", 2)
    make_printer(office.mono, office.ground).report([4])
    expect admin().post("/write-offs", lot(office.ground, "K1", 3)).status() == 409
    expect spares(office.ground, "K1") == 2
    expect admin().post("/write-offs", lot(office.ground, "K1", 2)).status() == 204
    expect balance("K1") == "2 = 0 installed + 0 spare + 0 moving + 2 written off"
    expect order_statuses() == ["raised"]
  })
}
