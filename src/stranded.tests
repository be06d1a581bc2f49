import keys
import server/scenarios
import ./scenes { admin, column, deliver, make_office, make_printer, with_server }

with scenarios
with Keys, KeyChecks = scenes.test_keys()

test "spares are stranded when the last printer in their building that takes them retires" {
  with_server(() => {
    office = make_office()
    deliver(office.ground, "K1", 3)
    deliver(office.ground, "K2", 1)
    for floor in [office.ground, office.first, office.annex] {
      _ = make_printer(office.mono, floor)
    }

    _ = make_printer(office.large, office.second)

    _ = admin().post("/printers/1/retire", "")
    expect column("/stranded", "sku") == []
    _ = admin().post("/printers/2/retire", "")
    expect admin().get("/stranded").json_at("items")
      == `[{"floor_id":1,"sku":"K1","quantity":3,"retired_printer_ids":[1,2],"usable_in_building_ids":[2]}]`
    expect column("/stranded?floor_id={office.first}", "sku") == []

    _ = scenes.send_move(office.ground, office.annex, "K1", 3)
    _ = admin().post("/moves/1/arrive", "")
    expect column("/stranded", "sku") == []
  })
}

test "a spare that never had a printer is stranded too" {
  with_server(() => {
    deliver(make_office().ground, "C1", 1)
    expect column("/stranded", "retired_printer_ids") == ["[]"]
  })
}
