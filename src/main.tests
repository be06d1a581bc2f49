// The rules in NOTES.md, checked through the API after each step of a random run.
import json { Json }
import keys
import server/scenarios
import ./scenes { TestPrinter, admin, lot, make_office, make_printer, with_server }
import ./toner { Color }

with scenarios
with Keys, KeyChecks = scenes.test_keys()

// Floors 1 to 3 are in one building, and 4 is in another.
type FloorId = Int where 1 <= it <= 4
type WhichMachine = Int where 0 <= it <= 5
type WhichBay = Int where 0 <= it <= 7
type WhichModel = Int where 0 <= it <= 2
type Kind = k1 | k2 | c1 | c2
type Counted = Int where 0 <= it <= 3
type Few = Int where 1 <= it <= 2

// What a new cartridge is down to when it's first reported. The old one read 4.
type FirstSeen = Int where 29 <= it <= 100

fn Kind.sku(self) -> Text { @name.upper_ascii() }

fn color_of(sku: Str) -> Color {
  if sku.starts_with("K") { :black } else { :cyan }
}

fn building_of(floor_id: Int) -> Int {
  if floor_id == 4 { 2 } else { 1 }
}

fn is_same_building(a: Int, b: Int) -> Bool { building_of(a) == building_of(b) }

// Which of a color's two types fit a model, and in what order.
type Fitting = first | second | both | both_reversed

fn Fitting.skus(self, letter: Str) -> List<Text> {
  match self {
    :first => ["{letter}1"]
    :second => ["{letter}2"]
    :both => ["{letter}1", "{letter}2"]
    :both_reversed => ["{letter}2", "{letter}1"]
  }
}

type Action =
  | run_low(WhichBay)
  | replace(WhichBay, FirstSeen)
  | reinsert(WhichBay)
  | swap_back(WhichBay)
  | relocate(WhichMachine, FloorId)
  | retire(WhichMachine)
  | refit(WhichModel, Fitting, Fitting)
  | deliver(FloorId, Kind, Few)
  | count(FloorId, Kind, Counted)
  | write_off(FloorId, Kind)
  | send(FloorId, FloorId, Kind)
  | end_move(is_lost: Bool)
  | place_order
  | cancel_order

type Actions = List<Action> where it.size <= 14

// ## What the API shows

data Items<T> { items: List<T> }
Items<T: Json + Owned> is Json

fn list<T: Json + Owned>(path: Str) -> List<T> {
  json.decode<Items<T>>(admin().get(path).body).items
}

data Listed is Json { id: Int }
data Pile is Json { floor_id: Int, sku: Text, quantity: Int }
data Order is Json { printer_id: Int, color: Color, floor_id: Int, sku: Text }
data Need is Json { printer_id: Int, color: Color, stage: Text?, source_floor_id: Int?, sku: Text? }
data Move is Json { to_floor_id: Int, sku: Text, quantity: Int }

data Suggestion is Json { from_floor_id: Int, to_floor_id: Int, sku: Text, quantity: Int }

data Stranded is Json {
  floor_id: Int,
  sku: Text,
  quantity: Int,
  retired_printer_ids: List<Int>,
  usable_in_building_ids: List<Int>,
}

data Balance is Json {
  delivered: Int,
  installed: Int,
  in_cupboards: Int,
  in_transit: Int,
  written_off: Int,
}

fn installed() -> Int { list<Balance>("/balance").sum(balance => balance.installed) }

// ## What really happened

data Machine {
  printer: TestPrinter,
  model: WhichModel,
  floor_id: Int,
  pages: Int = 0,
  is_retired: Bool = false,
}

data Model { id: Int, skus: List<Text> }

// One color of one machine.
data Bay { machine: Int, color: Color, level: Int = 4 }

data World {
  models: List<Model>,
  machines: List<Machine> = [],
  bays: List<Bay> = [],
  minutes: Int = 0,
  delivered: Int = 0,
  installed: Int = 0,
}

fn World.add_machine(edit self, model: WhichModel, floor_id: Int) {
  for color in Color.all {
    if @models[model].skus.any(sku => color_of(sku) == color) {
      @bays.push(Bay { machine: @machines.size, color })
    }
  }

  @machines.push(Machine { printer: make_printer(@models[model].id, floor_id), model, floor_id })
}

fn World.skus_for(self, bay: Bay) -> List<Text> {
  @models[@machines[bay.machine].model].skus.filter(sku => color_of(sku) == bay.color)
}

// The bay's machine prints some pages, and then reports all of its levels.
fn World.report(edit self, which: WhichBay, level: Int, printed: Int = 0, is_new: Bool = false) {
  @minutes += 1
  @bays[which].level = level
  bay = @bays[which]
  @machines[bay.machine].pages += printed
  machine = @machines[bay.machine]
  levels = @bays.filter(b => b.machine == bay.machine).map(b => "\"{b.color.name}\":{b.level}")
  reply = machine.printer.post(1m * @minutes, machine.pages, "\{{levels.join(",")}}")
  if machine.is_retired {
    expect reply.status() == 401
  } else {
    expect reply.json_at("replaced") == if is_new { "[\"{bay.color.name}\"]" } else { "[]" }
  }
}

fn World.run_low(edit self, which: WhichBay) { @report(which, 4, printed: 3000) }

// It uses one spare if its floor has one that fits, and never more than one.
fn World.replace(edit self, which: WhichBay, level: FirstSeen) {
  @run_low(which)
  machine = @machines[@bays[which].machine]
  has_spare = @skus_for(@bays[which]).any(sku => scenes.spares(machine.floor_id, sku) > 0)
  @report(which, level, printed: (100 - level) * 30, is_new: true)

  used = installed() - @installed
  if machine.is_retired {
    expect used == 0
  } else {
    expect used == 1 or (used == 0 and not has_spare)
  }

  @installed += used
}

// Acts on the first item of a list, if it has any.
fn act_on_first(path: Str, status: Str, verb: Str) {
  first = list<Listed>("{path}?status={status}").first() else return
  expect admin().post("{path}/{first.id}/{verb}", "").status() == 200
}

fn World.take_step(edit self, action: Action) {
  match action {
    :run_low(which) => @run_low(which)
    :replace(which, level) => @replace(which, level)
    :reinsert(which) => for level in [0, @bays[which].level] { @report(which, level) }

    // One that comes back reading 95 or more may pass for new, which is an open question in
    // NOTES.md.
    :swap_back(which) => for level in [4, min(@bays[which].level, 94)] { @report(which, level) }
    :refit(which, black, cyan) => {
      edit model = @models[which]
      has_cyan = model.skus.any(sku => color_of(sku) == :cyan)
      model.skus = black.skus("K")
      if has_cyan { model.skus += cyan.skus("C") }
      body = json.object().put("skus", model.skus).finish()
      expect admin().put("/models/{model.id}/skus", body).status() == 200
    }
    :relocate(which, floor_id) => {
      edit machine = @machines[which]
      reply = admin().post("/printers/{machine.printer.id}/relocate", "\{\"floor_id\":{floor_id}}")
      expect reply.status() == if machine.is_retired { 409 } else { 200 }
      if not machine.is_retired { machine.floor_id = floor_id }
    }
    :retire(which) => {
      edit machine = @machines[which]
      reply = admin().post("/printers/{machine.printer.id}/retire", "")
      expect reply.status() == if machine.is_retired { 409 } else { 200 }
      machine.is_retired = true
    }
    :deliver(floor_id, kind, quantity) => {
      scenes.deliver(floor_id, kind.sku(), quantity)
      @delivered += quantity
    }
    :count(floor_id, kind, quantity) => {
      @delivered += max(quantity - scenes.spares(floor_id, kind.sku()), 0)
      expect admin().post("/counts", lot(floor_id, kind.sku(), quantity)).status() == 200
      expect scenes.spares(floor_id, kind.sku()) == quantity
    }
    :write_off(floor_id, kind) => {
      expected = if scenes.spares(floor_id, kind.sku()) > 0 { 204 } else { 409 }
      expect admin().post("/write-offs", lot(floor_id, kind.sku(), 1)).status() == expected
    }
    :send(from, to, kind) => {
      expected = if from == to {
        400
      } else if scenes.spares(from, kind.sku()) > 0 {
        201
      } else {
        409
      }

      expect scenes.send_move(from, to, kind.sku(), 1).status() == expected
    }
    :end_move(is_lost) =>
      act_on_first("/moves", "in_transit", if is_lost { "lose" } else { "arrive" })
    :place_order => act_on_first("/orders", "raised", "place")
    :cancel_order => act_on_first("/orders", "placed", "cancel")
  }
}

// ## The rules

fn claims_on(needs: [Need], stage: Str, floor_id: Int, sku: Str) -> Int {
  needs.count(need => need.stage == stage and need.source_floor_id == floor_id and need.sku == sku)
}

fn World.check_rules(self) {
  (balances, piles) = (list<Balance>("/balance"), list<Pile>("/spares"))
  for b in balances {
    expect b.delivered == b.installed + b.in_cupboards + b.in_transit + b.written_off
  }

  expect balances.sum(b => b.delivered) == @delivered
    and balances.sum(b => b.installed) == @installed
  expect balances.sum(b => b.in_cupboards) == piles.sum(pile => pile.quantity)

  (needs, raised) = (list<Need>("/needs"), list<Order>("/orders?status=raised"))
  (placed, moving) = (list<Order>("/orders?status=placed"), list<Move>("/moves?status=in_transit"))
  for bay in @bays {
    (machine, skus) = (@machines[bay.machine], @skus_for(bay))
    own = needs.filter(need => need.printer_id == machine.printer.id and need.color == bay.color)
    ordered =
      raised.filter(order => order.printer_id == machine.printer.id and order.color == bay.color)
    expect own.size == if bay.level == 4 and not machine.is_retired { 1 } else { 0 }
    expect ordered.size == own.count(need => need.stage is none)

    for order in ordered {
      expect order.floor_id == machine.floor_id and order.sku == skus[0]
      for pile in piles {
        if is_same_building(pile.floor_id, order.floor_id) and skus.has(pile.sku) {
          expect claims_on(needs, "in_cupboard", pile.floor_id, pile.sku) == pile.quantity
        }
      }
    }

    for need in own {
      (stage, floor_id, sku) =
        (need.stage else continue, need.source_floor_id else 0, need.sku else "")
      expect is_same_building(floor_id, machine.floor_id) and skus.has(sku)
      expect claims_on(needs, stage, floor_id, sku) <= match stage {
        "in_cupboard" =>
          piles.filter(p => p.floor_id == floor_id and p.sku == sku).sum(p => p.quantity)
        "in_transit" => moving.count(move => move.to_floor_id == floor_id and move.sku == sku)
        else => placed.count(order => order.floor_id == floor_id and order.sku == sku)
      }
    }
  }

  expect list<Suggestion>("/suggested-moves") == @suggestions(needs)
  expect list<Stranded>("/stranded") == piles.filter_map(pile => @stranded(pile))
}

// A move is suggested for each spare that's claimed from another floor.
fn World.suggestions(self, needs: [Need]) -> List<Suggestion> {
  var trips = Map<(Int, Int, Text), Int>()
  for machine in @machines {
    for need in needs {
      if need.printer_id != machine.printer.id or need.stage != "in_cupboard" { continue }
      trip = (need.source_floor_id else 0, machine.floor_id, need.sku else "")
      if trip.0 != trip.1 { trips.increment(trip) }
    }
  }

  trips
    .map((trip, quantity) => (trip, quantity))
    .sorted()
    .map((((from_floor_id, to_floor_id, sku), quantity)) => Suggestion {
      from_floor_id,
      to_floor_id,
      sku,
      quantity,
    })
}

fn World.stranded(self, pile: Pile) -> Stranded? {
  takers = @machines.filter(machine => @models[machine.model].skus.has(pile.sku))
  nearby = takers.filter(machine => is_same_building(machine.floor_id, pile.floor_id))
  if nearby.any(machine => not machine.is_retired) { return none }
  Stranded {
    floor_id: pile.floor_id,
    sku: pile.sku,
    quantity: pile.quantity,
    retired_printer_ids: nearby.map(machine => machine.printer.id),
    usable_in_building_ids: [1, 2].filter(
      id => takers.any(machine => not machine.is_retired and building_of(machine.floor_id) == id)
    ),
  }
}

// It starts with six printers that are low and four spares, so that most steps change something.
fn play(actions: [Action]) {
  with_server(() => {
    office = make_office()
    scenes.make_type("C2", "cyan")
    var world = World {
      models: [
        Model { id: office.mono, skus: ["K1", "K2"] },
        Model { id: office.large, skus: ["K2"] },
        Model { id: scenes.make_model("Duo", ["K2", "C1"]), skus: ["K2", "C1"] },
      ],
    }

    for (model, floor_id) in [(0, 1), (0, 2), (0, 4), (1, 2), (2, 1), (2, 4)] {
      world.add_machine(model, floor_id)
    }

    for which in 0..8 { world.run_low(which) }
    world.take_step(:deliver(1, :k1, 2))
    world.take_step(:deliver(3, :k2, 1))
    world.take_step(:deliver(2, :c1, 1))

    for action in actions {
      world.take_step(action)
      world.check_rules()
    }
  })
}

test "the rules hold after any steps" (actions: Actions) {
  set_time_limit(5m)
  play(actions)
}
