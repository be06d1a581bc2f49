import keys
import server/scenarios
import server/test_db
import ./scenes { add_staff, admin, balance, deliver, make_office, spares, with_server }

with scenarios
with Keys, KeyChecks = scenes.test_keys()

test "a delivery adds to its floor's spares" {
  with_server(() => {
    office = make_office()
    deliver(office.ground, "K1", 2)
    deliver(office.ground, "K1", 1)
    deliver(office.annex, "K1", 4)
    expect spares(office.ground, "K1") == 3 and spares(office.first, "K1") == 0
    expect balance("K1") == "7 = 0 installed + 7 spare + 0 moving + 0 written off"
    expect balance("K2") == "0 = 0 installed + 0 spare + 0 moving + 0 written off"
    expect scenes.column("/deliveries?building_id={office.building}", "quantity") == ["1", "2"]
  })
}

test "a delivery needs a known floor and type, and a quantity" {
  with_server(() => {
    _ = make_office()
    expect admin().post("/deliveries", scenes.lot(9, "K1", 1)).status() == 404
    expect admin().post("/deliveries", scenes.lot(1, "K9", 1)).status() == 404
    expect admin().post("/deliveries", scenes.lot(1, "K1", 0)).status() == 400
    expect admin().post("/deliveries", scenes.lot(1, "K1", 1001)).status() == 400
  })
}

test "a retry doesn't deliver twice, even if a reply is lost" {
  with_server(() => {
    office = make_office()
    mailroom = add_staff("mailroom").with_header("idempotency-key", "parcel 1")
    body = scenes.lot(office.ground, "K1", 2)
    _ = simulate(only: [:lost_reply], () => mailroom.post("/deliveries", body))
    expect mailroom.post("/deliveries", body).status() == 201
    expect spares(office.ground, "K1") == 2
  })
}

test "the database refuses to lose or invent a cartridge" {
  with_server(() => {
    deliver(make_office().ground, "K1", 2)
    with db.Pool = db.new_pool(), db.Db = test_db.of_scene() {
      expect db.execute("update cartridge set place = 'installed' where id = 1") == 1
      expect db.execute("update cartridge set place = 'cupboard' where id = 1") fails _
      expect db.execute("update cartridge set place = 'nowhere' where id = 2") fails _
      expect db.execute("update cartridge set sku = 'K2' where id = 2") fails _
      expect db.execute("delete from cartridge where id = 2") fails _
      expect db.execute("update delivery set quantity = 3") fails _
      expect db.execute("""
        insert into cartridge (delivery_id, sku, floor_id, place, since)
        values (1, 'K1', 1, 'cupboard', now())
        """) fails _
    }

    expect balance("K1") == "2 = 1 installed + 1 spare + 0 moving + 0 written off"
  })
}
