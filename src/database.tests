// The database's rules, tried with statements that no route sends, as a slip in a later one might.
import keys
import sql
import server/scenarios
import server/test_db
import ./scenes { admin, column, deliver, make_office, make_printer, with_server }

with scenarios
with Keys, KeyChecks = scenes.test_keys()

// server/db_rules keeps each rule as a function that's named after it.
test "the rules that are listed as in force are just those that the database has" {
  with_server(() => {
    kept =
      test_db.rows("select substr(proname, 9) from pg_proc where starts_with(proname, 'st_rule_')")
    expect kept.filter_map(row => row[0]).sorted() == Rule.all.map(rule => "{rule.name}").sorted()
  })
}

// The rule that a statement breaks, or none if it's committed.
fn broken_by(statement: sql.Statement) -> Text? {
  with db.Pool = db.new_pool(), db.Db = test_db.of_scene() {
    _ = db.execute(statement) catch e { return "{e.reason}".trim_prefix("it broke the rule ") }
  }

  none
}

// Printer 1 takes K2, and has claimed the one on floor 3. Printer 2 takes K1 or K2, and has an
// order. Floor 3 also has a K3, and the other building has a K1 and a K2.
fn with_claim_and_order(scene: fn()) {
  with_server(() => {
    office = make_office()
    for sku in ["K2", "K3"] { deliver(office.second, sku, 1) }
    for sku in ["K1", "K2"] { deliver(office.annex, sku, 1) }
    for model in [office.large, office.mono] { make_printer(model, office.ground).report([4]) }
    expect column("/needs", "stage") == ["in_cupboard", "null"]
    scene()
  })
}

test "an order can't stay raised once an unclaimed spare that fits is in its building" {
  with_claim_and_order(() => {
    rule = "no_spare_beside_an_order"
    expect broken_by("update cartridge set floor_id = 2 where sku = 'K1'") == rule
    expect broken_by("update need set stage = null, source_floor_id = null, sku = null") == rule
    expect broken_by("delete from need where printer_id = 1") == rule
    expect broken_by("insert into fit values (1, 'K3', 'black', 2)") == rule
    expect broken_by("update printer set floor_id = 4 where id = 2")
      == "raised_order_follows_its_printer"

    deliver(2, "K1", 2)
    expect broken_by("update toner_order set status = 'raised'") == rule
  })
}

test "a claim needs a cartridge of its own" {
  with_claim_and_order(() => {
    rule = "claims_have_cartridges"
    expect broken_by("update need set stage = 'in_cupboard', source_floor_id = 3, sku = 'K2'")
      == rule
    expect broken_by("update cartridge set place = 'written_off' where floor_id = 3") == rule

    expect scenes.send_move(3, 1, "K2", 1).status() == 201
    expect broken_by("update cartridge set floor_id = 4 where place = 'in_transit'") == rule
    expect admin().post("/orders/1/place", "").status() == 200
    expect broken_by("update toner_order set status = 'canceled'") == rule
  })
}

test "a claim has to fit its printer, and be in its building" {
  with_claim_and_order(() => {
    rule = "claim_fits_and_is_near"
    expect broken_by("update fit set sku = 'K3' where model_id = 2") == rule
    expect broken_by("update printer set floor_id = 4 where id = 1") == rule
    expect broken_by("update printer set floor_id = 2 where id = 1") is none
  })
}

test "only a printer that's in use and running out can hold a spare" {
  with_claim_and_order(() => {
    rule = "need_is_real"
    expect broken_by("update slot set is_running_out = false where printer_id = 1") == rule
    expect broken_by("update printer set retired_at = now(), token_hash = null where id = 1")
      == rule
  })
}

test "a cartridge that's been used can't be deleted and come back as a spare" {
  with_server(() => {
    office = make_office()
    deliver(office.ground, "K1", 1)
    make_printer(office.mono, office.ground).report([4, 100])
    broken = broken_by("""
      with gone as (delete from cartridge returning *)
      insert into cartridge (id, delivery_id, sku, floor_id, place, since)
      select id, delivery_id, sku, floor_id, 'cupboard', since from gone
      """)
    expect broken == "cartridge_stays_on_the_books"
  })
}

test "a replacement keeps its one cartridge, and shares it with no other" {
  with_server(() => {
    office = make_office()
    deliver(office.ground, "K1", 1)
    deliver(office.annex, "K1", 1)
    for _ in 0..2 { make_printer(office.mono, office.ground).report([4, 100]) }
    expect column("/replacements", "sku") == ["null", "K1"]
    expect broken_by("update replacement set cartridge_id = 2 where id = 1") == "traced_once"
    expect broken_by("update replacement set cartridge_id = null where id = 1") == "traced_once"
    expect broken_by("update replacement set cartridge_id = 1 where id = 2") == "it already exists"
  })
}

test "a void delivery has taken back just as many as it added, and no other has taken any" {
  with_server(() => {
    floor = make_office().ground
    for _ in 0..2 { deliver(floor, "K1", 1) }
    expect scenes.void(1) == 200
    rule = "void_adds_nothing"
    expect broken_by("update delivery set is_void = true where id = 2") == rule
    expect broken_by("update delivery set is_void = false where id = 1") == rule
    expect broken_by("update cartridge set place = 'voided', voided_by = 1 where id = 2") == rule
    expect broken_by("update cartridge set place = 'voided', voided_by = 2 where id = 2") == rule
  })
}

test "a void can't take a spare from a cupboard that's been counted since" {
  with_server(() => {
    floor = make_office().ground
    deliver(floor, "K1", 1)
    _ = scenes.count(floor, "K1", 1)
    broken = broken_by("""
      with voided as (update delivery set is_void = true)
      update cartridge set place = 'voided', voided_by = 1
      """)
    expect broken == "counted_spares_stay"
  })
}

test "an order is only reopened once the delivery that closed it is void" {
  with_claim_and_order(() => {
    expect admin().post("/orders/1/place", "").status() == 200
    for _ in 0..2 { deliver(1, "K1", 1) }
    expect scenes.void(6) == 200
    rule = "reopened_by_its_own_void"
    expect broken_by("update toner_order set status = 'placed', closed_by = null") == rule
    expect broken_by("update toner_order set closed_by = 6") == rule
  })
}

test "an order isn't reopened while a later delivery has a cartridge left over for it" {
  with_claim_and_order(() => {
    expect admin().post("/orders/1/place", "").status() == 200
    for floor in [2, 1] { deliver(floor, "K1", 1) }
    broken = broken_by("""
      with voided as (update delivery set is_void = true where id = 5),
      taken as (update cartridge set place = 'voided', voided_by = 5 where delivery_id = 5)
      update toner_order set status = 'placed', closed_by = null
      """)
    expect broken == "reopened_has_not_come"
  })
}

test "a cartridge that's written off can only leave the books, and one that's installed or voided stays so" {
  with_server(() => {
    office = make_office()
    for _ in 0..3 { deliver(office.ground, "K1", 1) }
    make_printer(office.mono, office.ground).report([4, 100])
    expect admin().post("/write-offs", scenes.lot(office.ground, "K1", 1)).status() == 204
    expect scenes.void(3) == 200
    rule = "used_is_never_spare_again"
    expect broken_by("update cartridge set place = 'cupboard' where id = 2") == rule
    expect broken_by("update cartridge set place = 'installed' where id = 2") == rule
    expect broken_by("update cartridge set floor_id = 2 where id = 2") == rule
    expect broken_by("update cartridge set place = 'matched', written_off_by = 2 where id = 2")
      == "delivered_are_booked_or_matched"
    expect broken_by("""
      with voided as (update delivery set is_void = true where id = 1)
      update cartridge set place = 'voided', voided_by = 1 where id = 1
      """)
      == rule
    expect broken_by("""
      with restored as (update delivery set is_void = false where id = 3)
      update cartridge set place = 'cupboard', voided_by = null where id = 3
      """)
      == rule
  })
}
