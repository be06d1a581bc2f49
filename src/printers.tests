import keys
import server/scenarios
import ./scenes { admin, make_office, make_printer, with_server }

with scenarios
with Keys, KeyChecks = scenes.test_keys()

test "printers are listed by where they are" {
  with_server(() => {
    office = make_office()
    for floor in [office.ground, office.first, office.annex] {
      _ = make_printer(office.mono, floor)
    }

    expect admin().get("/printers").int_at("items.size") == 3
    expect admin().get("/printers?building_id={office.building}").int_at("items.size") == 2
    expect admin().get("/printers?floor_id={office.annex}").int_at("items.0.id") == 3
    expect admin().post("/printers", `{"name":"P","model_id":9,"floor_id":1}`).status() == 404
    expect admin().post("/printers", `{"name":"P","model_id":1,"floor_id":9}`).status() == 404
  })
}

test "a printer's token isn't staff's, and ends when it's replaced" {
  with_server(() => {
    office = make_office()
    printer = make_printer(office.mono, office.ground)
    expect printer.client.get("/floors").status() == 403
    expect printer.client.post("/printers/{printer.id}/token", "").status() == 403
    expect admin().post("/printers/{printer.id}/token", "").status() == 201
    expect printer.client.get("/floors").status() == 401
  })
}
