import keys
import tasks
import server/access_test { Customer }
import server/request_search
import server/scenarios { TestClient, anonymous }
import ./scenes { add_staff, admin, make_office, make_printer, with_server }

with scenarios
with Keys, KeyChecks = scenes.test_keys()

const mailroom_routes: List<Text> = [
  "GET /buildings",
  "GET /floors",
  "GET /cartridge-types",
  "GET /models",
  "GET /deliveries",
  "POST /deliveries",
  "POST /deliveries/9/void",
  "GET /spares",
  "GET /checks",
  "POST /counts",
  "GET /suggested-moves",
  "GET /moves",
  "POST /moves",
  "POST /moves/9/arrive",
]

const facilities_routes: List<Text> = [
  "POST /buildings",
  "POST /floors",
  "POST /cartridge-types",
  "POST /models",
  "PUT /models/9/skus",
  "GET /printers",
  "POST /printers",
  "POST /printers/9/token",
  "POST /printers/9/relocate",
  "POST /printers/9/retire",
  "GET /forecasts",
  "GET /replacements",
  "GET /needs",
  "GET /orders",
  "POST /orders/9/place",
  "POST /orders/9/cancel",
  "POST /moves/9/lose",
  "POST /write-offs",
  "GET /balance",
  "GET /stranded",
]

const admin_routes: List<Text> = [
  "GET /accounts",
  "POST /accounts",
  "POST /accounts/9/token",
  "DELETE /accounts/9",
]

fn send(client: TestClient, route: Str, body: Str) -> Int {
  [method, path] = route.split(' ').list() else panic("a route is a method and a path")
  client.call(method, path, body).status()
}

test "each route lets in its own roles, and no others" {
  with_server(() => {
    office = make_office()
    printer = make_printer(office.mono, office.ground).client
    clients = [printer, add_staff("mailroom"), add_staff("facilities"), admin()]
    groups: List<(List<Text>, List<Int>)> = [
      (["POST /readings"], [0]),
      (mailroom_routes, [1, 2, 3]),
      (facilities_routes, [2, 3]),
      (admin_routes, [3]),
    ]
    for (routes, allowed) in groups {
      for route in routes {
        expect send(anonymous(), route, "") == 401
        for at, client in clients {
          status = send(client, route, "")
          if allowed.has(at) { expect status is 200 | 400 | 404 } else { expect status == 403 }
        }
      }
    }
  })
}

// Starts a request, and has the admin send `ending` while its body is still on the way.
fn status_after(ending: Str, client: TestClient, route: Str) -> Int {
  (status, ended) = tasks.all(
    () => send(client.with_slow_body(1s), route, "\{}"),
    () => {
      scenarios.wait(500ms)
      send(admin(), ending, "")
    },
  )

  expect ended < 300
  status
}

test "no write is let in once its token has been replaced, or its owner is gone" {
  is_replaced = each(false, true)
  with_server(() => {
    office = make_office()
    printer = make_printer(office.mono, office.ground)
    ending = "POST /printers/{printer.id}/{if is_replaced { "token" } else { "retire" }}"
    expect status_after(ending, printer.client, "POST /readings") == 401

    writes = (mailroom_routes + facilities_routes + admin_routes).filter(
      route => not route.starts_with("GET")
    )
    for at, route in writes {
      id = at + 1
      ending_staff = if is_replaced { "POST /accounts/{id}/token" } else { "DELETE /accounts/{id}" }
      expect status_after(ending_staff, add_staff("admin"), route) == 401
    }
  })
}

// All staff share everything, so each "customer" only passes through the states that are hard to
// reach by chance.
fn set_up(name: Str) -> Customer {
  floors =
    ["Low", "High"].map(floor => scenes.make_floor(scenes.make_building("{name} {floor}"), floor))
  sku = name.upper_ascii()
  scenes.make_type(sku, "black")
  printer = make_printer(scenes.make_model(name, [sku]), floors[0])
  printer.report([4])
  order_id = admin().get("/orders?floor_id={floors[0]}").int_at("items.0.id")
  _ = admin().post("/orders/{order_id}/place", "")
  mistake = scenes.create("/deliveries", scenes.lot(floors[0], sku, 1))
  _ = scenes.void(mistake)
  scenes.deliver(floors[1], sku, 3)
  _ = scenes.send_move(floors[1], floors[0], sku, 1)
  Customer {
    people: [add_staff("admin"), add_staff("facilities"), add_staff("mailroom"), printer.client],
  }
}

test "no request gets a 500" (seed: request_search.Seed) {
  set_time_limit(5m)
  request_search.run(with_server, seed, set_up, requests: 300)
}
