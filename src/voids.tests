import keys
import random
import sql
import tasks
import server/scenarios { day }
import ./scenes {
  add_staff, admin, balance, column, count, deliver, deliver_ago, make_office, make_printer,
  order_statuses, spares, void, with_server,
}
import ./upgrades

with scenarios
with Keys, KeyChecks = scenes.test_keys()

test "a void delivery comes off the spares and the balance once, and stays listed" {
  with_server(() => {
    floor = make_office().ground
    for quantity in [2, 50] { deliver(floor, "K1", quantity) }
    reply = admin().post("/deliveries/2/void", "")
    expect reply.status() == 200
    expect reply.int_at("quantity") == 50 and reply.json_at("is_void") == "true"
    expect spares(floor, "K1") == 2
    expect balance("K1") == "2 = 0 installed + 2 spare + 0 moving + 0 written off"
    expect column("/deliveries", "quantity") == ["50", "2"]
    expect column("/deliveries", "is_void") == ["true", "false"]

    expect void(2) == 409 and spares(floor, "K1") == 2
  })
}

test "a printer that had claimed a void delivery gets an order" {
  with_server(() => {
    office = make_office()
    deliver(office.ground, "K1", 1)
    make_printer(office.mono, office.ground).report([4])
    expect order_statuses() == []
    expect void(1) == 200 and order_statuses() == ["raised"]
  })
}

test "a printer that had claimed a void delivery claims another floor's spare, if there is one" {
  with_server(() => {
    office = make_office()
    for floor in [office.ground, office.first] { deliver(floor, "K1", 1) }
    make_printer(office.mono, office.ground).report([4])
    expect void(1) == 200
    expect scenes.suggested_moves() == ["1 K1 from 2 to 1"] and order_statuses() == []
  })
}

test "the mailroom can void a delivery, but not an unknown one or one that a count booked" {
  with_server(() => {
    office = make_office()
    expect count(office.ground, "K1", 3) == `{"found":3,"missing":0,"traced":0}`
    expect void(1) == 409 and spares(office.ground, "K1") == 3
    expect void(2) == 404

    deliver(office.ground, "K1", 1)
    printer = make_printer(office.mono, office.ground)
    expect printer.client.post("/deliveries/2/void", "").status() == 403
    expect add_staff("mailroom").post("/deliveries/2/void", "").status() == 200
  })
}

test "a void can be retried with its key, and each refusal has its code" {
  with_server(() => {
    office = make_office()
    for _ in 0..2 { deliver(office.ground, "K1", 2) }
    _ = count(office.first, "K1", 1)
    retrying = admin().with_header("idempotency-key", "mistake 1")
    for _ in 0..2 {
      expect retrying.post("/deliveries/1/void", "").status() == 200
    }

    expect is_refused(1, "wrong_status") and is_refused(3, "found_by_count")
    expect spares(office.ground, "K1") == 2 and spares(office.first, "K1") == 1
  })
}

test "either copy of a delivery that was recorded twice can be voided after a cartridge is used" {
  with_server(() => {
    office = make_office()
    for _ in 0..2 { deliver(office.ground, "K1", 2) }
    make_printer(office.mono, office.ground).report([4, 100])
    expect void(each(1, 2)) == 200
    expect balance("K1") == "2 = 1 installed + 1 spare + 0 moving + 0 written off"
  })
}

fn books() -> List<Text> {
  ["/deliveries", "/spares", "/balance", "/orders", "/needs", "/replacements", "/checks"].map(
    path => admin().get(path).body
  )
}

// Whether a void gets 409 with that code, and changes nothing.
fn is_refused(id: Int, code: Str) -> Bool {
  before = books()
  refusal = admin().post("/deliveries/{id}/void", "")
  refusal.status() == 409 and refusal.contains(code) and books() == before
}

test "a delivery can't be voided once its cartridge has been lost in a move" {
  with_server(() => {
    office = make_office()
    deliver(office.ground, "K1", 1)
    expect scenes.send_move(office.ground, office.first, "K1", 1).status() == 201
    expect admin().post("/moves/1/lose", "").status() == 200
    expect is_refused(1, "too_few_spares")
    expect balance("K1") == "1 = 0 installed + 0 spare + 0 moving + 1 written off"
  })
}

type Use = installed | sent | moved

test "a delivery can't be voided while its floor has too few, and the refusal changes nothing" {
  with_server(() => {
    office = make_office()
    deliver(office.ground, "K1", 50)
    deliver(office.ground, "K2", 1)
    deliver(office.first, "K1", 1)
    how = each(Use.all)
    match how {
      :installed => make_printer(office.mono, office.ground).report([4, 100])
      :sent | :moved => _ = scenes.send_move(office.ground, office.second, "K1", 1)
    }

    if how == :moved { expect admin().post("/moves/1/arrive", "").status() == 200 }
    expect is_refused(1, "too_few_spares")

    deliver(office.ground, "K1", 5)
    expect void(1) == 200 and spares(office.ground, "K1") == 4
  })
}

// Each of these lets a minute pass first.
fn count_later(floor_id: Int, quantity: Int) {
  scenarios.move_clock(1m)
  _ = count(floor_id, "K1", quantity)
}

fn write_off_later(floor_id: Int, quantity: Int) {
  scenarios.move_clock(1m)
  expect admin().post("/write-offs", scenes.lot(floor_id, "K1", quantity)).status() == 204
}

test "a mistake that was counted or written off can be voided, even if its time was ahead" {
  with_server(() => {
    floor = make_office().ground
    deliver_ago(floor, 50, each(0m, -4m))
    if each(true, false) { count_later(floor, 0) } else { write_off_later(floor, 50) }
    expect balance("K1") == "50 = 0 installed + 0 spare + 0 moving + 50 written off"
    expect void(1) == 200
    expect balance("K1") == "0 = 0 installed + 0 spare + 0 moving + 0 written off"
  })
}

test "a mistake that a count has corrected isn't corrected twice" {
  with_server(() => {
    office = make_office()
    for _ in 0..2 { deliver(office.ground, "K1", 2) }
    count_later(office.ground, 2)
    make_printer(office.mono, office.ground).report([4])
    expect void(each(1, 2)) == 200 and order_statuses() == []
    expect balance("K1") == "2 = 0 installed + 2 spare + 0 moving + 0 written off"
  })
}

test "a damaged spare stays written off when the void delivery's are still in the cupboard" {
  with_server(() => {
    floor = make_office().ground
    for quantity in [50, 5] { deliver(floor, "K1", quantity) }
    write_off_later(floor, 1)
    expect void(1) == 200
    expect balance("K1") == "5 = 0 installed + 4 spare + 0 moving + 1 written off"
  })
}

test "a void takes no spare that a count has seen, and no write-off from before or from elsewhere" {
  with_server(() => {
    office = make_office()
    for floor in [office.ground, office.first] { deliver(floor, "K1", 3) }
    count_later(office.ground, 0)
    scenarios.move_clock(1m)
    deliver(office.ground, "K1", 2)
    count_later(office.ground, 2)
    count_later(office.first, 0)
    expect void(3) == 200
    expect balance("K1") == "8 = 0 installed + 2 spare + 0 moving + 6 written off"
  })
}

test "a void leaves a later mistake's write-offs for that one's void" {
  with_server(() => {
    floor = make_office().ground
    deliver(floor, "K1", 2)
    for _ in 0..2 {
      scenarios.move_clock(1m)
      deliver(floor, "K1", 1)
      count_later(floor, 2)
    }

    expect void(2) == 200 and void(3) == 200
    expect balance("K1") == "2 = 0 installed + 2 spare + 0 moving + 0 written off"
  })
}

test "voiding a late delivery leaves what a count found, for the right one to match" {
  with_server(() => {
    floor = make_office().ground
    _ = count(floor, "K1", 5)
    deliver_ago(floor, each(3, 5, 50), day)
    expect void(2) == 200
    expect balance("K1") == "5 = 0 installed + 5 spare + 0 moving + 0 written off"

    deliver_ago(floor, 6, day)
    expect balance("K1") == "6 = 0 installed + 5 spare + 0 moving + 1 written off"
  })
}

test "a void gives each count back its own finds, and none that another delivery needs" {
  with_server(() => {
    floor = make_office().ground
    for quantity in [0, 2, 5] { count_later(floor, quantity) }
    for quantity in [1, 4] { deliver_ago(floor, quantity, day) }
    expect void(4) == 200

    // This came between the last two counts, so it can only be the 3 that the last one found.
    deliver_ago(floor, 4, 30s)
    expect balance("K1") == "6 = 0 installed + 5 spare + 0 moving + 1 written off"

    deliver_ago(floor, 2, day)
    expect balance("K1") == "7 = 0 installed + 5 spare + 0 moving + 2 written off"
  })
}

test "a wrong quantity that a count has seen is put right by a void, a count and the right one" {
  with_server(() => {
    floor = make_office().ground
    deliver_ago(floor, each(1, 50), day)
    count_later(floor, 5)
    expect void(1) == 200
    count_later(floor, 5)
    deliver_ago(floor, 5, day)
    expect balance("K1") == "5 = 0 installed + 5 spare + 0 moving + 0 written off"
  })
}

test "the spares that a count has seen stay through a void, as finds for the right one to match" {
  with_server(() => {
    office = make_office()
    arrived = Clock.now() - 1h - scenes.began()
    expect scenes.deliver_late(office.ground, "K1", 50, arrived) == 201
    count_later(office.ground, 5)
    make_printer(office.mono, office.ground).report([4])
    expect void(1) == 200
    expect column("/deliveries", "quantity") == ["5", "50"]
    expect column("/deliveries", "is_found") == ["true", "false"]

    for is_put_right in [false, true] {
      if is_put_right {
        expect scenes.deliver_late(office.ground, "K1", 5, arrived) == 201
      }

      expect spares(office.ground, "K1") == 5 and order_statuses() == []
      expect balance("K1") == "5 = 0 installed + 5 spare + 0 moving + 0 written off"
    }
  })
}

test "a counted cupboard can still have too few for a void" {
  with_server(() => {
    office = make_office()
    deliver(office.ground, "K1", 2)
    make_printer(office.mono, office.ground).report([4, 100])
    count_later(office.ground, 1)
    expect is_refused(1, "too_few_spares")
  })
}

test "whichever of two late copies is voided, the other is matched with what the count found" {
  (first, voided) = each((5, 2), (5, 3), (50, 2))
  with_server(() => {
    floor = make_office().ground
    _ = count(floor, "K1", 5)
    for quantity in [first, 5] { deliver_ago(floor, quantity, day) }
    expect void(voided) == 200
    expect balance("K1") == "5 = 0 installed + 5 spare + 0 moving + 0 written off"
  })
}

test "whichever two of three late copies are voided, the last is matched with what was found" {
  (first, second) = each((2, 3), (2, 4), (3, 2), (3, 4), (4, 2), (4, 3))
  with_server(() => {
    floor = make_office().ground
    _ = count(floor, "K1", 5)
    for _ in 0..3 { deliver_ago(floor, 5, day) }
    expect void(first) == 200 and void(second) == 200
    expect balance("K1") == "5 = 0 installed + 5 spare + 0 moving + 0 written off"
  })
}

test "the finds that a void frees, from two counts, are shared among the late deliveries left" {
  with_server(() => {
    floor = make_office().ground
    for quantity in [2, 5] { count_later(floor, quantity) }
    for quantity in [5, 3, 4] { deliver_ago(floor, quantity, day) }
    expect balance("K1") == "12 = 0 installed + 5 spare + 0 moving + 7 written off"
    expect void(3) == 200
    expect balance("K1") == "7 = 0 installed + 5 spare + 0 moving + 2 written off"
  })
}

test "two of three late copies can be voided at once" {
  with_server(() => {
    floor = make_office().ground
    _ = count(floor, "K1", 5)
    for _ in 0..3 { deliver_ago(floor, 5, day) }
    expect simulate(only: [], () => tasks.all(() => void(2), () => void(4))) == (200, 200)
    expect balance("K1") == "5 = 0 installed + 5 spare + 0 moving + 0 written off"
  })
}

test "a void's finds are the first count's, so a delivery that came after that can't match them" {
  with_server(() => {
    floor = make_office().ground
    deliver(floor, "K1", 2)
    for _ in 0..2 { count_later(floor, 2) }
    expect void(1) == 200
    deliver_ago(floor, 2, 30s)
    expect balance("K1") == "4 = 0 installed + 2 spare + 0 moving + 2 written off"
  })
}

test "a void's finds replace what a late delivery wrote off, but no other finds or write-offs do" {
  with_server(() => {
    floor = make_office().ground
    deliver(floor, "K1", 4)
    count_later(floor, 0)
    (late, written_off) = each((1, 4), (5, 7))
    deliver_ago(floor, late, day)
    scenarios.move_clock(1m)
    deliver(floor, "K1", 2)
    count_later(floor, 3)
    expect void(3) == 200
    expect balance("K1")
      == "{3 + written_off} = 0 installed + 3 spare + 0 moving + {written_off} written off"
  })
}

// What an earlier version saved for a delivery of 2 that a count wrote off, another count that
// found 5, and late deliveries of 5 and 4.
const late_copies: Sql = """
  insert into cupboard_count (floor_id, sku, counted_at, unmatched)
  values (1, 'K1', '2027-02-02Z', 0), (1, 'K1', '2027-02-04Z', 0);
  with added as (
    insert into delivery (floor_id, sku, quantity, arrived_at, is_found, matched)
    values (1, 'K1', 2, '2027-02-01Z', false, 0), (1, 'K1', 5, '2027-02-04Z', true, 0),
      (1, 'K1', 5, '2027-02-03Z', false, 5), (1, 'K1', 4, '2027-02-03Z', false, 0))
  insert into cartridge (delivery_id, sku, floor_id, place, since)
  select delivery_id, 'K1', 1, place, since::timestamptz
  from (values (1, 2, 'written_off', '2027-02-02Z'), (2, 5, 'cupboard', '2027-02-04Z'),
    (4, 4, 'written_off', '2027-02-05Z')) lot (delivery_id, quantity, place, since),
    generate_series(1, quantity)
  """

test "a late delivery from before an upgrade is matched with what a void frees too" {
  upgrades.from_before("written_off_by", late_copies, () => {
    expect balance("K1") == "11 = 0 installed + 5 spare + 0 moving + 6 written off"
    expect void(3) == 200
    expect balance("K1") == "7 = 0 installed + 5 spare + 0 moving + 2 written off"
  })
}

type Entry = mistake | late_mistake | void_one | right_one | count

// This goes by what really came, which is one delivery yesterday. Every count sees just that.
test "once each mistake is void, in any order, the books have just what came" {
  set_time_limit(5m)
  var rng = random.new(each(1..=40))
  came = 1 + rng.below(6)
  entries = List.filled_by(12, _ => Entry.all[rng.below(5)])
  with_server(() => {
    floor = make_office().ground
    var mistakes = List<Int>(), is_recorded = false
    for entry in entries + [Entry.right_one] + List.filled(entries.size, Entry.void_one) {
      scenarios.move_clock(1m)
      match entry {
        :mistake | :late_mistake => {
          deliver_ago(floor, 1 + rng.below(6), if entry == :mistake { 0s } else { day })
          mistakes.push(admin().get("/deliveries").int_at("items.0.id"))
        }
        :void_one => if not mistakes.is_empty() {
          expect void(mistakes.remove(rng.below(mistakes.size))) == 200
        }
        :right_one => if not replace(edit is_recorded, true) { deliver_ago(floor, came, day) }
        :count => _ = count(floor, "K1", came)
      }
    }

    expect balance("K1") == "{came} = 0 installed + {came} spare + 0 moving + 0 written off"
  })
}

test "a count stands against a void at the same time, if it finds that nothing came" {
  with_server(() => {
    floor = make_office().ground
    for quantity in [2, 50] { deliver(floor, "K1", quantity) }
    scenarios.move_clock(1m)
    (status, _) = simulate(only: [], () => tasks.all(() => void(2), () => count(floor, "K1", 2)))
    expect status == 200
    expect balance("K1") == "2 = 0 installed + 2 spare + 0 moving + 0 written off"
  })
}

test "two voids of one delivery at once take it back once" {
  with_server(() => {
    floor = make_office().ground
    for _ in 0..2 { deliver(floor, "K1", 2) }
    expect simulate(only: [], () => tasks.map_index(2, _ => void(2))).sorted() == [200, 409]
    expect balance("K1") == "2 = 0 installed + 2 spare + 0 moving + 0 written off"
  })
}

test "a void and a replacement at once can't both take the last spare" {
  with_server(() => {
    office = make_office()
    deliver(office.ground, "K1", 1)
    printer = make_printer(office.mono, office.ground)
    printer.report([4])
    (status, _) = simulate(
      only: [],
      () => tasks.all(() => void(1), () => printer.post(day * 100 + 1m, 0, `{"black":100}`)),
    )

    if status == 200 {
      expect column("/replacements", "sku") == ["null"]
      expect balance("K1") == "0 = 0 installed + 0 spare + 0 moving + 0 written off"
    } else {
      expect status == 409
      expect balance("K1") == "1 = 1 installed + 0 spare + 0 moving + 0 written off"
    }
  })
}
