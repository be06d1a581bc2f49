import keys
import tasks
import server/scenarios
import ./scenes { admin, column, deliver, make_office, make_printer, order_statuses, with_server }

with scenarios
with Keys, KeyChecks = scenes.test_keys()

test "printers are listed by where they are" {
  with_server(() => {
    office = make_office()
    for floor in [office.ground, office.first, office.annex] {
      _ = make_printer(office.mono, floor)
    }

    expect admin().get("/printers").int_at("items.size") == 3
    expect admin().get("/printers?building_id={office.building}").int_at("items.size") == 2
    expect admin().get("/printers?floor_id={office.annex}").int_at("items.0.id") == 3
    expect admin().post("/printers", `{"name":"P","model_id":9,"floor_id":1}`).status() == 404
    expect admin().post("/printers", `{"name":"P","model_id":1,"floor_id":9}`).status() == 404
  })
}

test "a printer's token isn't staff's, and ends when it's replaced" {
  with_server(() => {
    office = make_office()
    printer = make_printer(office.mono, office.ground)
    expect printer.client.get("/floors").status() == 403
    expect printer.client.post("/printers/{printer.id}/token", "").status() == 403
    expect admin().post("/printers/{printer.id}/token", "").status() == 201
    expect printer.client.get("/floors").status() == 401
  })
}

test "a retired printer can't report, and gives up its claim and its order" {
  with_server(() => {
    office = make_office()
    deliver(office.ground, "K1", 1)
    three = List.filled_by(3, _ => make_printer(office.mono, office.first))
    for printer in three { printer.report([4]) }
    expect column("/orders?status=raised", "printer_id") == ["2", "3"]

    for id in [1, 3] {
      expect admin().post("/printers/{id}/retire", "").status() == 200
    }

    expect column("/orders?status=raised", "id") == []
    expect column("/needs", "printer_id") == ["2"] and column("/forecasts", "printer_id") == ["2"]
    expect three[0].post(1h, 0, `{"black":100}`).status() == 401
    expect admin().post("/printers/1/token", "").status() == 409
    expect admin().post("/printers/1/retire", "").status() == 409
  })
}

test "a reading that races its printer's retirement leaves no need, and counts only if accepted" {
  with_server(() => {
    office = make_office()
    deliver(office.ground, "K3", 1)
    printer = make_printer(office.color, office.ground)
    _ = printer.post(0s, 0, `{"black":4,"cyan":20}`)
    (reported, retired) = simulate(only: [], () => {
      tasks.all(
        () => printer.post(1m, 0, `{"black":100,"cyan":4}`).status(),
        () => admin().post("/printers/{printer.id}/retire", "").status(),
      )
    })

    expect retired == 200 and column("/needs", "id") == []
    expect (reported, scenes.spares(office.ground, "K3")) is (200, 0) | (401, 1)
    expect order_statuses() == if reported == 200 { ["withdrawn"] } else { [] }
  })
}

test "a printer can't report for another, and no list shows a token or its hash" {
  with_server(() => {
    office = make_office()
    pair = List.filled_by(2, _ => make_printer(office.mono, office.ground))
    body = scenes.reading(scenes.began(), 0, `{"black":4},"printer_id":1`)
    expect pair[1].client.post("/readings", body).status() == 400
    pair[1].report([4])
    expect column("/forecasts", "printer_id") == ["2"]

    _ = scenes.add_staff("mailroom")
    expect admin().get("/accounts").json_at("items.0")
      == `{"id":1,"name":"mailroom","role":"mailroom"}`
    expect admin().get("/printers").json_at("items.0")
      == `{"id":1,"name":"Printer","model_id":1,"floor_id":1,"retired_at":null}`
  })
}

test "a printer takes its need with it when it moves" {
  with_server(() => {
    office = make_office()
    make_printer(office.mono, office.ground).report([4])
    for floor in [office.first, office.annex] {
      expect admin().post("/printers/1/relocate", "\{\"floor_id\":{floor}}").status() == 200
      expect column("/orders?status=raised", "floor_id") == ["{floor}"]
    }

    deliver(office.second, "K1", 1)
    _ = admin().post("/printers/1/relocate", "\{\"floor_id\":{office.ground}}")
    expect column("/orders?status=raised", "id") == []
    expect column("/needs", "source_floor_id") == ["{office.second}"]
  })
}
