import keys
import server/scenarios
import ./scenes { admin, column, deliver, make_office, make_printer, with_server }

with scenarios
with Keys, KeyChecks = scenes.test_keys()

test "printers are listed by where they are" {
  with_server(() => {
    office = make_office()
    for floor in [office.ground, office.first, office.annex] {
      _ = make_printer(office.mono, floor)
    }

    expect admin().get("/printers").int_at("items.size") == 3
    expect admin().get("/printers?building_id={office.building}").int_at("items.size") == 2
    expect admin().get("/printers?floor_id={office.annex}").int_at("items.0.id") == 3
    expect admin().post("/printers", `{"name":"P","model_id":9,"floor_id":1}`).status() == 404
    expect admin().post("/printers", `{"name":"P","model_id":1,"floor_id":9}`).status() == 404
  })
}

test "a printer's token isn't staff's, and ends when it's replaced" {
  with_server(() => {
    office = make_office()
    printer = make_printer(office.mono, office.ground)
    expect printer.client.get("/floors").status() == 403
    expect printer.client.post("/printers/{printer.id}/token", "").status() == 403
    expect admin().post("/printers/{printer.id}/token", "").status() == 201
    expect printer.client.get("/floors").status() == 401
  })
}

test "a retired printer can't report, and gives up its claim and its order" {
  with_server(() => {
    office = make_office()
    deliver(office.ground, "K1", 1)
    three = List.filled_by(3, _ => make_printer(office.mono, office.first))
    for printer in three { printer.report([4]) }
    expect column("/orders?status=raised", "printer_id") == ["2", "3"]

    for id in [1, 3] {
      expect admin().post("/printers/{id}/retire", "").status() == 200
    }

    expect column("/orders?status=raised", "id") == []
    expect column("/needs", "printer_id") == ["2"] and column("/forecasts", "printer_id") == ["2"]
    expect three[0].post(1h, 0, `{"black":100}`).status() == 401
    expect admin().post("/printers/1/token", "").status() == 409
    expect admin().post("/printers/1/retire", "").status() == 409
  })
}

test "a printer takes its need with it when it moves" {
  with_server(() => {
    office = make_office()
    make_printer(office.mono, office.ground).report([4])
    for floor in [office.first, office.annex] {
      expect admin().post("/printers/1/relocate", "\{\"floor_id\":{floor}}").status() == 200
      expect column("/orders?status=raised", "floor_id") == ["{floor}"]
    }

    deliver(office.second, "K1", 1)
    _ = admin().post("/printers/1/relocate", "\{\"floor_id\":{office.ground}}")
    expect column("/orders?status=raised", "id") == []
    expect column("/needs", "source_floor_id") == ["{office.second}"]
  })
}
