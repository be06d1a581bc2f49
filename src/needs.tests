import keys
import server/scenarios
import ./scenes {
  admin, column, deliver, make_office, make_printer, spares, suggested_moves, with_server,
}

with scenarios
with Keys, KeyChecks = scenes.test_keys()

test "a printer claims its own floor's spare until it has been used" {
  with_server(() => {
    office = make_office()
    for floor in [office.ground, office.first] { deliver(floor, "K2", 1) }
    printer = make_printer(office.mono, office.first)
    printer.report([20])
    expect column("/needs", "stage") == []

    printer.report([4, 3])
    expect column("/needs", "source_floor_id") == ["{office.first}"] and suggested_moves() == []
    printer.report([100])
    expect column("/needs", "stage") == []
  })
}

test "spares on another floor are suggested, but not those in another building" {
  with_server(() => {
    office = make_office()
    deliver(office.annex, "K1", 5)
    deliver(office.ground, "K3", 5)
    for _ in 0..3 { make_printer(office.mono, office.first).report([4]) }
    expect suggested_moves() == []

    deliver(office.second, "K1", 2)
    expect suggested_moves() == ["2 K1 from {office.second} to {office.first}"]
    expect column("/needs", "stage") == ["in_cupboard", "in_cupboard", "null"]
    expect admin().get("/suggested-moves?floor_id={office.annex}").int_at("items.size") == 0
  })
}

test "a claim ends when another printer takes the spare" {
  with_server(() => {
    office = make_office()
    deliver(office.ground, "K1", 1)
    make_printer(office.mono, office.first).report([4])
    make_printer(office.mono, office.ground).report([40, 100])
    expect column("/needs", "stage") == ["null"] and suggested_moves() == []
  })
}

test "a suggested spare that was fetched without a word is the one that's used" {
  with_server(() => {
    office = make_office()
    deliver(office.ground, "K1", 2)
    make_printer(office.mono, office.first).report([4, 100])
    expect spares(office.ground, "K1") == 1 and column("/replacements", "sku") == ["K1"]
  })
}

test "of the types on its floor, a printer uses the one that it claimed" {
  with_server(() => {
    office = make_office()
    for sku in ["K2", "K1"] { deliver(office.ground, sku, 1) }
    make_printer(office.large, office.ground).report([4])
    make_printer(office.mono, office.ground).report([4, 100])
    expect column("/replacements", "sku") == ["K1"] and column("/needs", "sku") == ["K2"]
  })
}
