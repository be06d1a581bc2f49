import keys
import tasks
import server/scenarios
import ./scenes {
  admin, balance, column, deliver, make_office, make_printer, order_statuses, send_move, spares,
  suggested_moves, with_server,
}

with scenarios
with Keys, KeyChecks = scenes.test_keys()

fn end_move(verb: Str, id: Int) -> Int { admin().post("/moves/{id}/{verb}", "").status() }

test "a suggested move fills its need with no order, from start to finish" {
  with_server(() => {
    office = make_office()
    deliver(office.ground, "K1", 2)
    printer = make_printer(office.mono, office.first)
    printer.report([4])

    id = send_move(office.ground, office.first, "K1", 1).int_at("id")
    expect suggested_moves() == [] and column("/needs", "stage") == ["in_transit"]
    expect balance("K1") == "2 = 0 installed + 1 spare + 1 moving + 0 written off"
    expect column("/moves?status=in_transit&floor_id={office.first}", "id") == ["{id}"]

    expect end_move("arrive", id) == 200 and end_move("arrive", id) == 409
    expect end_move("lose", id) == 409 and spares(office.first, "K1") == 1
    printer.report([100])
    expect balance("K1") == "2 = 1 installed + 1 spare + 0 moving + 0 written off"
    expect column("/orders", "id") == []
  })
}

test "a move between buildings moves the order too" {
  with_server(() => {
    office = make_office()
    deliver(office.ground, "K1", 1)
    for floor in [office.ground, office.annex] { make_printer(office.mono, floor).report([4]) }
    expect column("/orders?status=raised", "floor_id") == ["{office.annex}"]
    _ = send_move(office.ground, office.annex, "K1", 1)
    expect column("/orders?status=raised", "floor_id") == ["{office.ground}"]
  })
}

test "a lost move is written off, and its need is ordered" {
  with_server(() => {
    office = make_office()
    deliver(office.ground, "K1", 1)
    make_printer(office.mono, office.first).report([4])
    expect end_move("lose", send_move(office.ground, office.first, "K1", 1).int_at("id")) == 200
    expect balance("K1") == "1 = 0 installed + 0 spare + 0 moving + 1 written off"
    expect order_statuses() == ["raised"]
  })
}

test "a cartridge that's installed before its arrival is recorded isn't counted twice" {
  with_server(() => {
    office = make_office()
    deliver(office.ground, "K1", 3)
    id = send_move(office.ground, office.first, "K1", 2).int_at("id")
    make_printer(office.mono, office.first).report([4, 100])
    expect balance("K1") == "3 = 1 installed + 1 spare + 1 moving + 0 written off"
    expect end_move("arrive", id) == 200 and spares(office.first, "K1") == 1
  })
}

test "a move that's counted before it's ended isn't counted twice, or lost" {
  verb = each("arrive", "lose")
  with_server(() => {
    office = make_office()
    deliver(office.ground, "K1", 2)
    id = send_move(office.ground, office.first, "K1", 2).int_at("id")
    expect scenes.count(office.first, "K1", 3) == `{"found":1,"missing":0,"traced":0}`
    expect balance("K1") == "3 = 0 installed + 3 spare + 0 moving + 0 written off"
    expect end_move(verb, id) == 200 and spares(office.first, "K1") == 3
    expect balance("K1") == "3 = 0 installed + 3 spare + 0 moving + 0 written off"
  })
}

test "a count takes its extra from the oldest move, and leaves the rest in transit" {
  with_server(() => {
    office = make_office()
    for floor in [office.ground, office.annex] { deliver(floor, "K1", 2) }
    older = send_move(office.annex, office.first, "K1", 2).int_at("id")
    newer = send_move(office.ground, office.first, "K1", 2).int_at("id")
    expect scenes.count(office.first, "K1", 3) == `{"found":0,"missing":0,"traced":0}`
    expect end_move("lose", older) == 200
    expect balance("K1") == "4 = 0 installed + 3 spare + 1 moving + 0 written off"
    expect end_move("arrive", newer) == 200 and spares(office.first, "K1") == 4
  })
}

test "a move that arrives just as it's counted is in the cupboard once" {
  with_server(() => {
    office = make_office()
    deliver(office.ground, "K1", 2)
    id = send_move(office.ground, office.first, "K1", 2).int_at("id")
    (status, correction) = simulate(only: [], () => {
      tasks.all(() => end_move("arrive", id), () => scenes.count(office.first, "K1", 2))
    })

    expect status == 200 and correction == `{"found":0,"missing":0,"traced":0}`
    expect balance("K1") == "2 = 0 installed + 2 spare + 0 moving + 0 written off"
  })
}

test "nobody can move more than is there, even two at once" {
  with_server(() => {
    office = make_office()
    deliver(office.ground, "K1", 3)
    expect send_move(office.ground, office.first, "K1", 4).status() == 409
    expect send_move(office.ground, office.ground, "K1", 1).status() == 400

    statuses = simulate(only: [], () => {
      tasks.map_index(2, _ => send_move(office.ground, office.first, "K1", 2).status())
    })

    expect statuses.sorted() == [201, 409] and column("/moves", "quantity") == ["2"]
    expect balance("K1") == "3 = 0 installed + 1 spare + 2 moving + 0 written off"
  })
}
