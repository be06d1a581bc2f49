// The rules in NOTES.md, checked through the API after each step of a random run.
import json { Json }
import keys
import random
import server/scenarios
import ./plain_books { Arrival, Books, Delivery, Place, Replacement }
import ./scenes { TestPrinter, admin, lot, make_office, make_printer, with_server }
import ./toner { Color }

with scenarios
with Keys, KeyChecks = scenes.test_keys()

// Floors 1 to 3 are in one building, and 4 is in another.
type FloorId = Int where 1 <= it <= 4
type WhichMachine = Int where 0 <= it <= 5
type WhichBay = Int where 0 <= it <= 7
type WhichModel = Int where 0 <= it <= 2
type Kind = k1 | k2 | c1 | c2
type Counted = Int where 0 <= it <= 3
type MinutesLate = Int where 0 <= it <= 20
type CountsLate = Int where 0 <= it <= 3
type DeliveriesAgo = Int where 0 <= it <= 3
type Few = Int where 1 <= it <= 2

// What a new cartridge is down to when it's first reported. The old one read 4.
type FirstSeen = Int where 29 <= it <= 100

fn Kind.sku(self) -> Text { @name.upper_ascii() }

fn color_of(sku: Str) -> Color {
  if sku.starts_with("K") { :black } else { :cyan }
}

fn building_of(floor_id: Int) -> Int {
  if floor_id == 4 { 2 } else { 1 }
}

fn is_same_building(a: Int, b: Int) -> Bool { building_of(a) == building_of(b) }

fn floors_near(floor_id: Int) -> List<Int> {
  [1, 2, 3, 4].filter(other => is_same_building(other, floor_id))
}

// Which of a color's two types fit a model, and in what order.
type Fitting = first | second | both | both_reversed

fn Fitting.skus(self, letter: Str) -> List<Text> {
  match self {
    :first => ["{letter}1"]
    :second => ["{letter}2"]
    :both => ["{letter}1", "{letter}2"]
    :both_reversed => ["{letter}2", "{letter}1"]
  }
}

type Action =
  | run_low(WhichBay)
  | replace(WhichBay, FirstSeen)
  | replace_early(WhichBay)
  | reinsert(WhichBay)
  | swap_back(WhichBay)
  | shake(WhichBay)
  | relocate(WhichMachine, FloorId)
  | retire(WhichMachine)
  | refit(WhichModel, Fitting, Fitting)
  | deliver(FloorId, Kind, Few)
  | deliver_late(FloorId, Kind, Few, MinutesLate)
  | deliver_before_counts(FloorId, Kind, Few, CountsLate)
  | void(DeliveriesAgo)
  | count(FloorId, Kind, Counted)
  | write_off(FloorId, Kind)
  | send(FloorId, FloorId, Kind)
  | end_move(is_lost: Bool)
  | place_order
  | cancel_order
  | let_weeks_pass

type Actions = List<Action> where it.size <= 14

// ## What the API shows

data Items<T> { items: List<T> }
Items<T: Json + Owned> is Json

fn list<T: Json + Owned>(path: Str) -> List<T> {
  json.decode<Items<T>>(admin().get(path).body).items
}

data Listed is Json { id: Int }
data Recorded is Json { id: Int, quantity: Int, is_found: Bool, is_void: Bool }
data Pile is Json { floor_id: Int, sku: Text, quantity: Int }

data Order is Json {
  id: Int,
  printer_id: Int,
  color: Color,
  floor_id: Int,
  sku: Text,
  raised_at: Moment,
}

data Need is Json { printer_id: Int, color: Color, stage: Text?, source_floor_id: Int?, sku: Text? }
data Traced is Json { floor_id: Int, sku: Text? }

data Suggestion is Json { from_floor_id: Int, to_floor_id: Int, sku: Text, quantity: Int }

data Stranded is Json {
  floor_id: Int,
  sku: Text,
  quantity: Int,
  retired_printer_ids: List<Int>,
  usable_in_building_ids: List<Int>,
}

data Check is Json { floor_id: Int, sku: Text, quantity: Int, claimed: Int, reasons: List<Text> }

data Balance is Json {
  sku: Text,
  delivered: Int,
  installed: Int,
  in_cupboards: Int,
  in_transit: Int,
  written_off: Int,
}

// ## What really happened

data Machine {
  printer: TestPrinter,
  model: WhichModel,
  floor_id: Int,
  pages: Int = 0,
  is_retired: Bool = false,
}

data Model { id: Int, skus: List<Text> }

// One color of one machine.
data Bay { machine: Int, color: Color, level: Int = 4, last_above_0: Int = 4 }

data World {
  models: List<Model>,
  machines: List<Machine> = [],
  bays: List<Bay> = [],
  minutes: Int = 0,
  books: Books = Books {},
  placed: List<Order> = [],
  closed: List<(Order, Int)> = [],  // Each has the position of the delivery that closed it.
  sent: Map<Int, Arrival> = Map(),  // Each move, by its id.
}

fn World.add_machine(edit self, model: WhichModel, floor_id: Int) {
  for color in Color.all {
    if @models[model].skus.any(sku => color_of(sku) == color) {
      @bays.push(Bay { machine: @machines.size, color })
    }
  }

  @machines.push(Machine { printer: make_printer(@models[model].id, floor_id), model, floor_id })
}

fn World.skus_for(self, bay: Bay) -> List<Text> {
  @models[@machines[bay.machine].model].skus.filter(sku => color_of(sku) == bay.color)
}

// The bay's machine prints some pages, and then reports all of its levels.
fn World.report(edit self, which: WhichBay, level: Int, printed: Int = 0, is_new: Bool = false) {
  @minutes += 1
  has_jumped = level >= @bays[which].last_above_0 + 25
  @bays[which].level = level
  if level > 0 { @bays[which].last_above_0 = level }
  bay = @bays[which]
  @machines[bay.machine].pages += printed
  machine = @machines[bay.machine]
  levels = @bays.filter(b => b.machine == bay.machine).map(b => "\"{b.color.name}\":{b.level}")
  reply = machine.printer.post(1m * @minutes, machine.pages, "\{{levels.join(",")}}")
  if machine.is_retired {
    expect reply.status() == 401
  } else {
    expect reply.json_at("replaced") == if is_new { "[\"{bay.color.name}\"]" } else { "[]" }
    if has_jumped and not is_new { @doubt_rise(machine.floor_id, @skus_for(bay)) }
  }
}

fn World.doubt_rise(edit self, floor_id: Int, skus: [Text]) {
  has_spare = skus.any(sku => @books.count(floor_id, sku) > 0)
  @books.doubt(if has_spare { [floor_id] } else { floors_near(floor_id) }, skus, none)
}

fn World.run_low(edit self, which: WhichBay) { @report(which, 4, printed: 3000) }

fn World.shake(edit self, which: WhichBay) {
  @run_low(which)
  @report(which, 29)
}

// Which spare it uses depends on what the server had it claim, and `check_rules` checks that.
fn World.replace(edit self, which: WhichBay, level: FirstSeen) {
  bay = @bays[which]
  machine = @machines[bay.machine]
  needs = list<Need>("/needs")
  @report(which, level, printed: (100 - level) * 30, is_new: true)
  if machine.is_retired { return }

  need = needs.first_where(n => n.printer_id == machine.printer.id and n.color == bay.color)
  expect (need is not none) == (bay.level == 4)
  claimed = @skus_for(bay).filter(sku => need?.sku == sku)
  cupboard: Int? = if need?.stage == "in_cupboard" { need?.source_floor_id } else { none }
  sku = @books.install(machine.floor_id, @skus_for(bay), claimed, cupboard)
  if sku is none {
    @books.doubt(floors_near(machine.floor_id), @skus_for(bay), @books.replacements.size)
  }

  @books.replacements.push(Replacement {
    bay: which,
    floor_id: machine.floor_id,
    at: scenes.began() + 1m * @minutes,
    sku,
  })
}

fn World.replace_when_low(edit self, which: WhichBay, level: FirstSeen) {
  @run_low(which)
  @replace(which, level)
}

// With no need it has no claim, so a spare from another floor is untraced.
fn World.replace_early(edit self, which: WhichBay) {
  if @bays[which].level is not 29..=75 { @shake(which) }
  @replace(which, 100)
}

fn World.reinsert(edit self, which: WhichBay) {
  for level in [0, @bays[which].level] { @report(which, level) }
}

// One that comes back reading 95 or more may pass for new, as rule 1 allows.
fn World.swap_back(edit self, which: WhichBay) {
  for level in [4, min(@bays[which].level, 94)] { @report(which, level) }
}

fn World.refit(edit self, which: WhichModel, black: Fitting, cyan: Fitting) {
  edit model = @models[which]
  has_cyan = model.skus.any(sku => color_of(sku) == :cyan)
  model.skus = black.skus("K")
  if has_cyan { model.skus += cyan.skus("C") }
  body = json.object().put("skus", model.skus).finish()
  expect admin().put("/models/{model.id}/skus", body).status() == 200
}

fn World.relocate(edit self, which: WhichMachine, floor_id: Int) {
  edit machine = @machines[which]
  reply = admin().post("/printers/{machine.printer.id}/relocate", "\{\"floor_id\":{floor_id}}")
  expect reply.status() == if machine.is_retired { 409 } else { 200 }
  if not machine.is_retired { machine.floor_id = floor_id }
}

fn World.retire(edit self, which: WhichMachine) {
  edit machine = @machines[which]
  reply = admin().post("/printers/{machine.printer.id}/retire", "")
  expect reply.status() == if machine.is_retired { 409 } else { 200 }
  machine.is_retired = true
}

// Each cartridge that a delivery has left over closes one of these placed orders that had been
// raised when it came, for its own floor if there is one. `which` is the delivery's position.
fn World.close_orders(edit self, which: Int, orders: [Order]) {
  Delivery { floor_id, sku, quantity, at, .. } = @books.deliveries[which]
  for _ in @closed.count(((_, by)) => by == which)..quantity {
    open = @placed
      .filter(order => order.sku == sku and is_same_building(order.floor_id, floor_id))
      .filter(order => order.raised_at <= at + 5m and orders.has(order))
    closed = open.min_by(order => (order.floor_id != floor_id, order.id)) else return
    @placed.retain(order => order.id != closed.id)
    @closed.push((closed, which))
  }
}

fn World.void(edit self, ago: DeliveriesAgo) {
  delivery = list<Recorded>("/deliveries").get(ago) else return
  which = @books.deliveries.size - 1 - ago
  is_voided = @books.void(which)
  expect scenes.void(delivery.id) == if is_voided { 200 } else { 409 }
  if not is_voided { return }

  reopened = @closed.filter(((_, by)) => by == which).map(((order, _)) => order)
  @placed += reopened
  @closed.retain(((_, by)) => by != which)
  for later in which + 1..@books.deliveries.size {
    Delivery { is_void, is_found, .. } = @books.deliveries[later]
    if not is_void and not is_found { @close_orders(later, reopened) }
  }
}

fn World.deliver_late(edit self, floor_id: Int, sku: Str, quantity: Int, arrived_at: Moment) {
  before = scenes.spares(floor_id, sku)
  expect scenes.deliver_late(floor_id, sku, quantity, arrived_at - scenes.began()) == 201
  if @books.is_counted_since(floor_id, sku, arrived_at) {
    expect scenes.spares(floor_id, sku) == before
  }

  @books.deliveries.push(Delivery { floor_id, sku, quantity, at: arrived_at })
  fitting = List.filled_by(@bays.size, at => Int(at)).filter(at => @skus_for(@bays[at]).has(sku))
  for _ in 0..quantity { @books.add_late(floor_id, sku, arrived_at, fitting) }
  @close_orders(@books.deliveries.size - 1, @placed)
}

fn World.deliver(edit self, floor_id: Int, sku: Str, quantity: Int) {
  scenes.deliver(floor_id, sku, quantity)
  @books.deliveries.push(Delivery { floor_id, sku, quantity, at: Clock.now() })
  for _ in 0..quantity { @books.add(floor_id, sku) }
  @close_orders(@books.deliveries.size - 1, @placed)
}

// Only what's beyond all that the floor has, or has been sent, is new to the books.
fn World.count(edit self, floor_id: Int, sku: Str, quantity: Int) {
  (held, sent) = (@books.count(floor_id, sku), @books.count(floor_id, sku, :in_transit))
  (found, missing) = (max(quantity - held - sent, 0), max(held - quantity, 0))
  correction = scenes.count(floor_id, sku, quantity)
  traced = @books.record_count(floor_id, sku, quantity, Clock.now())
  expect correction == "\{\"found\":{found},\"missing\":{missing},\"traced\":{traced}}"
  scenarios.move_clock(1h)
}

fn World.write_off(edit self, floor_id: Int, sku: Str) {
  has_one = @books.count(floor_id, sku) > 0
  status = admin().post("/write-offs", lot(floor_id, sku, 1)).status()
  expect status == if has_one { 204 } else { 409 }
  if has_one { @books.write_off(floor_id, sku) }
}

fn World.send(edit self, from: Int, to: Int, sku: Str) {
  reply = scenes.send_move(from, to, sku, 1)
  if from == to {
    expect reply.status() == 400
  } else if @books.count(from, sku) == 0 {
    expect reply.status() == 409
  } else {
    expect reply.status() == 201
    @books.send(from, to, sku, reply.int_at("id"))
    @sent[reply.int_at("id")] = Arrival { floor_id: to, sku, at: Clock.now() }
  }
}

fn act(path: Str) { expect admin().post(path, "").status() == 200 }

fn World.end_move(edit self, is_lost: Bool) {
  move = list<Listed>("/moves?status=in_transit").first() else return
  act("/moves/{move.id}/{if is_lost { "lose" } else { "arrive" }}")
  @books.end_move(move.id, if is_lost { :written_off } else { :cupboard })
  if not is_lost {
    @books.arrivals.push(@sent.get(move.id) else panic("it was sent"))
  }
}

fn World.place_order(edit self) {
  order = list<Order>("/orders?status=raised").first() else return
  act("/orders/{order.id}/place")
  @placed.push(order)
}

fn World.cancel_order(edit self) {
  if not @placed.is_empty() { act("/orders/{@placed.remove(0).id}/cancel") }
}

// The printers' clocks stay near `began`, and a reading from over a year ago would be refused.
fn let_weeks_pass() {
  if Clock.now() - scenes.began() < scenarios.day * 300 { scenarios.move_clock(scenarios.day * 49) }
}

fn World.take_step(edit self, action: Action) {
  began = Clock.now()
  match action {
    :run_low(which) => @run_low(which)
    :replace(which, level) => @replace_when_low(which, level)
    :replace_early(which) => @replace_early(which)
    :reinsert(which) => @reinsert(which)
    :swap_back(which) => @swap_back(which)
    :shake(which) => @shake(which)
    :refit(which, black, cyan) => @refit(which, black, cyan)
    :relocate(which, floor_id) => @relocate(which, floor_id)
    :retire(which) => @retire(which)
    :deliver(floor_id, kind, quantity) => @deliver(floor_id, kind.sku(), quantity)
    :deliver_late(floor_id, kind, quantity, late) =>
      @deliver_late(floor_id, kind.sku(), quantity, scenes.began() + 1m * (@minutes - late))

    // An hour passes after each count, so this came before that many of the latest.
    :deliver_before_counts(floor_id, kind, quantity, late) =>
      @deliver_late(floor_id, kind.sku(), quantity, Clock.now() - 1h * late - 30m)
    :void(ago) => @void(ago)
    :count(floor_id, kind, quantity) => @count(floor_id, kind.sku(), quantity)
    :write_off(floor_id, kind) => @write_off(floor_id, kind.sku())
    :send(from, to, kind) => @send(from, to, kind.sku())
    :end_move(is_lost) => @end_move(is_lost)
    :place_order => @place_order()
    :cancel_order => @cancel_order()
    :let_weeks_pass => let_weeks_pass()
  }

  @books.end_doubts()
  @books.date_write_offs(began)
}

// ## The rules

fn claims_on(needs: [Need], stage: Str, floor_id: Int, sku: Str) -> Int {
  needs.count(need => need.stage == stage and need.source_floor_id == floor_id and need.sku == sku)
}

fn World.check_books(self, piles: [Pile]) {
  balances = list<Balance>("/balance")
  for b in balances {
    expect b.delivered == b.installed + b.in_cupboards + b.in_transit + b.written_off
    expect Place.all.map(place => @books.cartridges.count(c => c.sku == b.sku and c.place == place))
      == [b.in_cupboards, b.in_transit, b.installed, b.written_off]
  }

  expect balances.sum(b => b.delivered) == @books.cartridges.size
  for pile in piles {
    expect pile.quantity == @books.count(pile.floor_id, pile.sku)
  }

  expect piles.sum(pile => pile.quantity) == @books.cartridges.count(c => c.place == :cupboard)
  expect list<Traced>("/replacements").reversed()
    == @books.replacements.map(r => Traced { floor_id: r.floor_id, sku: r.sku })
  expect list<Recorded>("/deliveries").map(d => (d.quantity, d.is_found, d.is_void))
    == @books.deliveries.reversed().map(d => (d.quantity, d.is_found, d.is_void))
  expect list<Order>("/orders?status=placed") == @placed.sorted_by(order => order.id)
}

// How many of a type are in a floor's cupboard, in transit to it or on order for it.
fn World.supply(self, stage: Str, floor_id: Int, sku: Str) -> Int {
  match stage {
    "in_cupboard" => @books.count(floor_id, sku)
    "in_transit" => @books.count(floor_id, sku, :in_transit)
    else => @placed.count(order => order.floor_id == floor_id and order.sku == sku)
  }
}

// The order in which a need claims. A need doesn't show whose order it has, so those are all equal.
fn distance(stage: Str, is_own_floor: Bool) -> Int {
  match stage {
    "in_cupboard" => if is_own_floor { 0 } else { 2 }
    "in_transit" => if is_own_floor { 1 } else { 3 }
    else => 4
  }
}

// Whatever fits and is nearer than a need's claim is claimed too. If it has none, that's
// everything.
fn World.check_nothing_nearer(self, need: Need, home: Int, skus: [Text], needs: [Need]) {
  reach = if need.stage is some(stage) { distance(stage, need.source_floor_id == home) } else { 5 }
  for stage in ["in_cupboard", "in_transit", "on_order"] {
    for floor_id in 1..=4 {
      if not is_same_building(floor_id, home) or distance(stage, floor_id == home) >= reach {
        continue
      }

      for sku in skus {
        expect claims_on(needs, stage, floor_id, sku) == @supply(stage, floor_id, sku)
      }
    }
  }
}

fn World.check_rules(self) {
  piles = list<Pile>("/spares")
  @check_books(piles)

  (needs, raised) = (list<Need>("/needs"), list<Order>("/orders?status=raised"))
  for bay in @bays {
    (machine, skus) = (@machines[bay.machine], @skus_for(bay))
    own = needs.filter(need => need.printer_id == machine.printer.id and need.color == bay.color)
    ordered =
      raised.filter(order => order.printer_id == machine.printer.id and order.color == bay.color)
    expect own.size == if bay.level == 4 and not machine.is_retired { 1 } else { 0 }
    expect ordered.size == own.count(need => need.stage is none)

    for order in ordered {
      expect order.floor_id == machine.floor_id and order.sku == skus[0]
    }

    for need in own {
      @check_nothing_nearer(need, machine.floor_id, skus, needs)
      (stage, floor_id, sku) =
        (need.stage else continue, need.source_floor_id else 0, need.sku else "")
      expect is_same_building(floor_id, machine.floor_id) and skus.has(sku)
      expect claims_on(needs, stage, floor_id, sku) <= @supply(stage, floor_id, sku)
    }
  }

  expect list<Suggestion>("/suggested-moves") == @suggestions(needs)
  expect list<Stranded>("/stranded") == piles.filter_map(pile => @stranded(pile))
  expect list<Check>("/checks")
    == piles.filter_map(pile => @check_for(pile, needs)).sorted_by(check => check.claimed == 0)
}

// No printer here reads 0 for a day. src/checks.tests has those.
fn World.check_for(self, pile: Pile, needs: [Need]) -> Check? {
  Pile { floor_id, sku, quantity } = pile
  claimed = claims_on(needs, "in_cupboard", floor_id, sku)
  doubts = @books.doubts.filter(doubt => doubt.floor_id == floor_id and doubt.sku == sku)
  var reasons = List<Text>()
  if doubts.any(doubt => doubt.replacement is not none) { reasons.push("untraced") }
  if doubts.any(doubt => doubt.replacement is none) { reasons.push("unexplained_rise") }
  if claimed > 0 and not @books.is_seen_since(floor_id, sku, Clock.now() - scenarios.day * 90) {
    reasons.push("stale")
  }

  if reasons.is_empty() { none } else { Check { floor_id, sku, quantity, claimed, reasons } }
}

// A move is suggested for each spare that's claimed from another floor.
fn World.suggestions(self, needs: [Need]) -> List<Suggestion> {
  var trips = Map<(Int, Int, Text), Int>()
  for machine in @machines {
    for need in needs {
      if need.printer_id != machine.printer.id or need.stage != "in_cupboard" { continue }
      trip = (need.source_floor_id else 0, machine.floor_id, need.sku else "")
      if trip.0 != trip.1 { trips.increment(trip) }
    }
  }

  trips
    .map((trip, quantity) => (trip, quantity))
    .sorted()
    .map((((from_floor_id, to_floor_id, sku), quantity)) => Suggestion {
      from_floor_id,
      to_floor_id,
      sku,
      quantity,
    })
}

fn World.stranded(self, pile: Pile) -> Stranded? {
  takers = @machines.filter(machine => @models[machine.model].skus.has(pile.sku))
  nearby = takers.filter(machine => is_same_building(machine.floor_id, pile.floor_id))
  if nearby.any(machine => not machine.is_retired) { return none }
  Stranded {
    floor_id: pile.floor_id,
    sku: pile.sku,
    quantity: pile.quantity,
    retired_printer_ids: nearby.map(machine => machine.printer.id),
    usable_in_building_ids: [1, 2].filter(
      id => takers.any(machine => not machine.is_retired and building_of(machine.floor_id) == id)
    ),
  }
}

// It starts with six printers that are low and four spares, so that most steps change something.
fn play(actions: [Action]) {
  with_server(() => {
    office = make_office()
    scenes.make_type("C2", "cyan")
    var world = World {
      models: [
        Model { id: office.mono, skus: ["K1", "K2"] },
        Model { id: office.large, skus: ["K2"] },
        Model { id: scenes.make_model("Duo", ["K2", "C1"]), skus: ["K2", "C1"] },
      ],
    }

    for (model, floor_id) in [(0, 1), (0, 2), (0, 4), (1, 2), (2, 1), (2, 4)] {
      world.add_machine(model, floor_id)
    }

    for which in 0..8 { world.run_low(which) }
    world.take_step(:deliver(1, :k1, 2))
    world.take_step(:deliver(3, :k2, 1))
    world.take_step(:deliver(2, :c1, 1))

    for action in actions {
      world.take_step(action)
      world.check_rules()
    }
  })
}

test "the rules hold after any steps" (actions: Actions) {
  set_time_limit(5m)
  play(actions)
}

test "a late delivery only accounts for a replacement of its own color, since the minute it came" {
  late = each(0, 1, 2)
  play([
    :replace(6, 100),
    :replace(7, 62),
    :deliver_late(4, :k2, 2, late),
    :refit(2, :second, :second),
    :deliver_late(4, :c1, 1, late),
    :deliver_late(4, :c2, 2, late),
  ])
}

test "a move that ends in another building changes the claims there" {
  play([:send(1, 4, :k1), :end_move(is_lost: each(false, true))])
}

// Replacements and late deliveries are the likeliest, and retirements are rare, to keep a run busy.
fn draw_action(edit rng: random.Rng) -> Action {
  (bay, machine, floor_id) = (rng.below(8), rng.below(6), 1 + rng.below(4))
  (kind, few) = (Kind.all[rng.below(4)], 1 + rng.below(2))
  match rng.below(40) {
    0..=3 => :run_low(bay)
    4..=10 => :replace(bay, 29 + rng.below(72))
    11 => :reinsert(bay)
    12 => :swap_back(bay)
    13 | 14 => :relocate(machine, floor_id)
    15 => :retire(machine)
    16 | 17 => :refit(rng.below(3), Fitting.all[rng.below(4)], Fitting.all[rng.below(4)])
    18 => :deliver(floor_id, kind, few)
    19..=21 => :deliver_late(floor_id, kind, few, rng.below(21))
    22 => :count(floor_id, kind, rng.below(4))
    23 => :write_off(floor_id, kind)
    24..=27 => :send(floor_id, 1 + rng.below(4), kind)
    28 => :end_move(is_lost: few == 1)
    29 | 30 => :place_order
    31 => :deliver_before_counts(floor_id, kind, few, rng.below(4))
    32 | 33 => :let_weeks_pass
    34 | 35 => :shake(bay)
    36 => :replace_early(bay)
    37 | 38 => :void(rng.below(4))
    else => :cancel_order
  }
}

// Generated lists are short, and seldom reach what takes several steps in the right order.
test "the rules hold all through a long run" {
  set_time_limit(5m)
  var rng = random.new(each(1..=12)), actions = List<Action>()
  for _ in 0..100 { actions.push(draw_action(edit rng)) }
  play(actions)
}

// Steps that are spread over every floor and type seldom meet in one cupboard. These are about
// floor 2's K2, which printers there take, and now and then about its neighbors.
fn draw_cupboard_action(edit rng: random.Rng) -> Action {
  (floor_id, kind) = ([2, 2, 2, 2, 2, 3][rng.below(6)], [Kind.k2, :k2, :k2, :k2, :k1][rng.below(5)])
  few = 1 + rng.below(2)
  match rng.below(17) {
    0..=3 => :count(floor_id, kind, rng.below(4))
    4..=6 => :deliver_before_counts(floor_id, kind, few, rng.below(4))
    7 => :deliver_late(floor_id, kind, few, rng.below(21))
    8 | 9 => :replace(3, 100)
    10 => :write_off(floor_id, kind)
    11 => :deliver(3, kind, few)
    12..=14 => :send(5 - floor_id, floor_id, kind)
    15 => :end_move(is_lost: few == 1)
    else => :place_order
  }
}

test "a cupboard's counts stand, whatever is recorded after them" {
  set_time_limit(5m)
  var rng = random.new(each(1..=6)), actions = List<Action>()
  for _ in 0..60 { actions.push(draw_cupboard_action(edit rng)) }
  play(actions)
}

// These keep spares on floors 2 and 3, while the printers on floor 1 get cartridges from nowhere.
fn draw_doubt_action(edit rng: random.Rng) -> Action {
  (bay, floor_id) = ([0, 0, 4, 4, 1][rng.below(5)], 2 + rng.below(2))
  (kind, few) = ([Kind.k1, :k2][rng.below(2)], 1 + rng.below(2))
  match rng.below(18) {
    0..=4 => :replace_early(bay)
    5..=8 => :count(floor_id, kind, rng.below(3))
    9..=11 => :deliver(floor_id, kind, few)
    12 => :deliver_late(1, kind, few, rng.below(21))
    13 => :write_off(floor_id, kind)
    14 => :send(floor_id, 1 + rng.below(4), kind)
    15 => :end_move(is_lost: false)
    16 => :run_low(bay)
    else => :let_weeks_pass
  }
}

test "counts and late deliveries trace each replacement once, whatever is in doubt" {
  set_time_limit(5m)
  var rng = random.new(each(1..=4)), actions = List<Action>()
  for _ in 0..60 { actions.push(draw_doubt_action(edit rng)) }
  play(actions)
}

// These void deliveries of floor 2's K2, between the orders, counts and losses that a void has to
// allow for.
fn draw_void_action(edit rng: random.Rng) -> Action {
  match rng.below(12) {
    0..=3 => :void(rng.below(4))
    4 | 5 => :deliver(2, :k2, 1 + rng.below(2))
    6 => :place_order
    7 => [Action.run_low(3), :replace_early(4), :let_weeks_pass][rng.below(3)]
    else => draw_cupboard_action(edit rng)
  }
}

test "a void takes back just what its delivery added, whatever has happened since" {
  set_time_limit(5m)
  var rng = random.new(each(1..=6)), actions = List.filled(4, Action.place_order)
  for _ in 0..80 { actions.push(draw_void_action(edit rng)) }
  play(actions)
}

// These keep orders for K2 placed on floors 1 and 2, while deliveries to any floor come and go.
fn draw_order_actions(edit rng: random.Rng) -> List<Action> {
  var actions = List.filled_by(3, n => Action.count(n + 1, :k2, 0))
  actions.grow_by(5, :place_order)
  for _ in 0..4 {
    (floor_id, few) = (1 + rng.below(4), 1 + rng.below(2))
    actions.push(match rng.below(8) {
      0 => :count(floor_id, :k2, 3)
      1 => :deliver_before_counts(floor_id, :k2, few, 3)
      else => :deliver(floor_id, :k2, few)
    })
  }

  for _ in 0..3 { actions.push(:void(1 + rng.below(3))) }
  actions
}

test "a void only reopens the orders that no later delivery can have brought" {
  set_time_limit(5m)
  var rng = random.new(each(1..=4)), actions: List<Action> = [:refit(0, :second, :first)]
  for _ in 0..4 { actions += draw_order_actions(edit rng) }
  play(actions)
}
