// Helpers for scenes, which run the real server beside an empty database, on a simulated network
// and clock.
import json
import keys { FakeKeys }
import time
import server/db { Schema }
import server/scenarios { Reply, TestClient, as_user }
import server/test_db
import ./database
import ./main
import ./toner { Color, Level }

const admin_token: Str = "the admin's token for tests"

// The test database accepts any client, so its password is empty.
pub fn test_keys() -> FakeKeys {
  FakeKeys.with_keys([("DATABASE_URL", "".bytes), ("ADMIN_TOKEN", admin_token.bytes)])
}

pub fn with_server(scene: fn()) { test_db.run(main.main, database.Migrations.steps, scene) }

pub fn with_token(name: Str, token: Str) -> TestClient {
  as_user(name).with_header("authorization", "Bearer {token}")
}

pub fn admin() -> TestClient { with_token("admin", admin_token) }

// ## Setting up

// Adds something as the admin, and returns its id.
pub fn create(path: Str, body: Str) -> Int {
  reply = admin().post(path, body)
  expect reply.status() == 201
  reply.int_at("id")
}

pub fn add_staff(role: Str) -> TestClient {
  id = create("/accounts", json.object().put("name", role).put("role", role).finish())
  with_token(role, admin().post("/accounts/{id}/token", "").text_at("token"))
}

pub fn make_building(name: Str) -> Int {
  create("/buildings", json.object().put("name", name).finish())
}

pub fn make_floor(building_id: Int, name: Str) -> Int {
  create("/floors", json.object().put("building_id", building_id).put("name", name).finish())
}

// Most cartridges in the scenes are rated for 3,000 pages, which is 30 for each point of a level.
pub fn make_type(sku: Str, color: Str, rated_pages: Int = 3000) {
  body = json.object().put("sku", sku).put("color", color).put("rated_pages", rated_pages).finish()
  _ = create("/cartridge-types", body)
}

pub fn make_model(name: Str, skus: [Text]) -> Int {
  create("/models", json.object().put("name", name).put("skus", skus).finish())
}

// The ids of a building with three floors, a floor in another building, and three models.
pub data Office {
  building: Int,
  ground: Int,
  first: Int,
  second: Int,
  annex: Int,
  mono: Int,   // takes K1, or else K2
  large: Int,  // takes K2
  color: Int,  // takes K3 and C1
}

pub fn make_office() -> Office {
  for sku in ["K1", "K2", "K3"] { make_type(sku, "black") }
  make_type("C1", "cyan")
  building = make_building("North")
  Office {
    building,
    ground: make_floor(building, "Ground"),
    first: make_floor(building, "First"),
    second: make_floor(building, "Second"),
    annex: make_floor(make_building("Annex"), "Ground"),
    mono: make_model("Mono", ["K1", "K2"]),
    large: make_model("Large", ["K2"]),
    color: make_model("Color", ["K3", "C1"]),
  }
}

// The levels that it's given to report are of `color`, and each reading has the `steady` ones too.
pub data TestPrinter {
  id: Int,
  client: TestClient,
  color: Color = :black,
  steady: List<(Color, Level)> = [],
}

pub fn make_printer(model_id: Int, floor_id: Int) -> TestPrinter {
  body = json.object().put("name", "Printer").put("model_id", model_id).put("floor_id", floor_id)
  sign_in_printer(create("/printers", body.finish()))
}

// Gives a printer that's already registered a new token.
pub fn sign_in_printer(id: Int) -> TestPrinter {
  token = admin().post("/printers/{id}/token", "").text_at("token")
  TestPrinter { id, client: with_token("printer{id}", token) }
}

// ## Readings

fn scene_start() -> Moment {
  time.parse("2027-03-01T09:00:00Z") else panic("that's a valid time")
}

// This is well before the scene's clock starts, so that readings can be days apart with no wait.
pub fn began() -> Moment { scene_start() - scenarios.day * 100 }

// How long after `began` it was, that long before the scene's clock started.
pub fn before_start(span: Duration) -> Duration { scene_start() - span - began() }

pub fn reading(at: Moment, page_count: Int, levels: Str) -> Text {
  "\{\"taken_at\":\"{at}\",\"page_count\":{page_count},\"levels\":{levels}}"
}

// Sends a reading that was taken that long after `began`.
pub fn TestPrinter.post(self, after: Duration, page_count: Int, levels: Str) -> Reply {
  @client.post("/readings", reading(began() + after, page_count, levels))
}

// Sends a level, or none, and returns whether that was a replacement. The reading has to be new.
// The helpers below all send theirs through this.
pub fn TestPrinter.report_at(self, after: Duration, level: Level?, page_count: Int) -> Bool {
  var levels = json.object()
  for (color, steady) in @steady { levels = levels.put(color.name, steady) }
  if level is some(given) { levels = levels.put(@color.name, given) }

  reply = @post(after, page_count, levels.finish())
  is_replaced = reply.int_at("replaced.size") > 0
  replaced: List<Color> = if is_replaced { [@color] } else { [] }
  expect reply.status() == 200
  expect reply.body == json.object().put("is_new", true).put("replaced", replaced).finish()
  is_replaced
}

// Reports these levels a moment apart, with no pages in between.
pub fn TestPrinter.report(self, levels: [Level?]) {
  for level in levels {
    scenarios.wait(1ms)
    _ = @report_at(Clock.now() - scene_start(), level, 0)
  }
}

// Sends readings of (days after `began`, level, page count), and returns the levels that were
// replacements.
pub fn TestPrinter.report_on_days(self, readings: [(Int, Level, Int)]) -> List<Level> {
  var replaced = List<Level>()
  for (n, level, page_count) in readings {
    if @report_at(scenarios.day * n, level, page_count) { replaced.push(level) }
  }

  replaced
}

// The same for readings of (level, page count) that are a day apart.
pub fn TestPrinter.report_daily(self, readings: [(Level, Int)], first_day: Int = 0) -> List<Level> {
  @report_on_days(List.filled_by(readings.size, n => (first_day + n, readings[n].0, readings[n].1)))
}

// ## Lists, stock and orders

// One field of each item in a list, from all of its pages, as JSON without its quotes.
pub fn column(path: Str, field: Str) -> List<Text> {
  var values = List<Text>(), page = admin().get(path)
  loop {
    for at in 0..page.int_at("items.size") {
      values.push(page.json_at("items.{at}.{field}").replace("\"", ""))
    }

    next = json.parse(page.body).at("next").opt_text() else return values
    page = admin().get("{path}{if path.contains("?") { "&" } else { "?" }}after={next}")
  }
}

pub fn lot(floor_id: Int, sku: Str, quantity: Int) -> Text {
  json.object().put("floor_id", floor_id).put("sku", sku).put("quantity", quantity).finish()
}

pub fn deliver(floor_id: Int, sku: Str, quantity: Int) {
  _ = create("/deliveries", lot(floor_id, sku, quantity))
}

// Records a delivery that came that long after `began`, and returns the status.
pub fn deliver_late(floor_id: Int, sku: Str, quantity: Int, after: Duration) -> Int {
  body = json.object().put("floor_id", floor_id).put("sku", sku).put("quantity", quantity)
  admin().post("/deliveries", body.put("arrived_at", began() + after).finish()).status()
}

// Records a delivery of K1 that came that long before now.
pub fn deliver_ago(floor_id: Int, quantity: Int, ago: Duration) {
  expect deliver_late(floor_id, "K1", quantity, Clock.now() - ago - began()) == 201
}

// Voids a delivery, and returns the status.
pub fn void(id: Int) -> Int { admin().post("/deliveries/{id}/void", "").status() }

// Records a count, and returns the correction.
pub fn count(floor_id: Int, sku: Str, quantity: Int) -> Text {
  reply = admin().post("/counts", lot(floor_id, sku, quantity))
  expect reply.status() == 200
  reply.body
}

pub fn spares(floor_id: Int, sku: Str) -> Int {
  listed = admin().get("/spares?floor_id={floor_id}")
  for at in 0..listed.int_at("items.size") {
    if listed.text_at("items.{at}.sku") == sku { return listed.int_at("items.{at}.quantity") }
  }

  0
}

pub fn balance(sku: Str) -> Text {
  listed = admin().get("/balance")
  for at in 0..listed.int_at("items.size") {
    if listed.text_at("items.{at}.sku") != sku { continue }
    n = ["delivered", "installed", "in_cupboards", "in_transit", "written_off"].map(
      field => listed.int_at("items.{at}.{field}")
    )
    return "{n[0]} = {n[1]} installed + {n[2]} spare + {n[3]} moving + {n[4]} written off"
  }

  panic("every type has a balance")
}

pub fn order_statuses() -> List<Text> { column("/orders", "status") }

pub fn suggested_moves() -> List<Text> {
  fields = ["quantity", "sku", "from_floor_id", "to_floor_id"].map(
    name => column("/suggested-moves", name)
  )
  List.filled_by(
    fields[0].size,
    at => "{fields[0][at]} {fields[1][at]} from {fields[2][at]} to {fields[3][at]}",
  )
}

pub fn send_move(from: Int, to: Int, sku: Str, quantity: Int) -> Reply {
  body = json.object().put("from_floor_id", from).put("to_floor_id", to)
  admin().post("/moves", body.put("sku", sku).put("quantity", quantity).finish())
}
