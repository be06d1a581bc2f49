// The rules in NOTES.md, checked through the API after each step of a random run.
import json { Json }
import keys
import server/scenarios
import ./scenes { TestPrinter, admin, lot, make_office, make_printer, with_server }

with scenarios
with Keys, KeyChecks = scenes.test_keys()

// Floors 1 to 3 are in one building, and 4 is in another.
type FloorId = Int where 1 <= it <= 4
type Which = Int where 0 <= it <= 3
type Kind = k1 | k2
type Few = Int where 1 <= it <= 2

// What a new cartridge is down to when it's first reported. The old one read 4.
type FirstSeen = Int where 29 <= it <= 100

fn Kind.sku(self) -> Text { @name.upper_ascii() }

fn is_same_building(a: Int, b: Int) -> Bool { (a == 4) == (b == 4) }

type Action =
  | run_low(Which)
  | replace(Which, FirstSeen)
  | reinsert(Which)
  | relocate(Which, FloorId)
  | retire(Which)
  | deliver(FloorId, Kind, Few)
  | count(FloorId, Kind, Which)
  | write_off(FloorId, Kind)
  | send(FloorId, FloorId, Kind)
  | end_move(is_lost: Bool)
  | place_order
  | cancel_order

type Actions = List<Action> where it.size <= 14

// ## What the API shows

data Items<T> { items: List<T> }
Items<T: Json + Owned> is Json

fn list<T: Json + Owned>(path: Str) -> List<T> {
  json.decode<Items<T>>(admin().get(path).body).items
}

data Listed is Json { id: Int }
data Pile is Json { floor_id: Int, sku: Text, quantity: Int }
data Order is Json { printer_id: Int, floor_id: Int, sku: Text }
data Need is Json { printer_id: Int, stage: Text?, source_floor_id: Int?, sku: Text? }
data Move is Json { to_floor_id: Int, sku: Text, quantity: Int }

data Balance is Json {
  delivered: Int,
  installed: Int,
  in_cupboards: Int,
  in_transit: Int,
  written_off: Int,
}

fn installed() -> Int { list<Balance>("/balance").sum(balance => balance.installed) }

// ## What really happened

data Machine {
  printer: TestPrinter,
  floor_id: Int,
  skus: List<Text>,
  level: Int = 4,
  pages: Int = 0,
  is_retired: Bool = false,
}

data World { machines: List<Machine>, minutes: Int = 0, delivered: Int = 0, installed: Int = 0 }

fn World.report(edit self, which: Which, level: Int) {
  @minutes += 1
  machine = @machines[which]
  reply = machine.printer.post(1m * @minutes, machine.pages, "\{\"black\":{level}}")
  expect reply.status() == if machine.is_retired { 401 } else { 200 }
}

fn World.run_low(edit self, which: Which) {
  @machines[which].pages += 3000
  @machines[which].level = 4
  @report(which, 4)
}

// It uses one spare if its floor has one that fits, and never more than one.
fn World.replace(edit self, which: Which, level: FirstSeen) {
  @run_low(which)
  machine = @machines[which]
  has_spare = machine.skus.any(sku => scenes.spares(machine.floor_id, sku) > 0)
  @machines[which].pages += (100 - level) * 30
  @machines[which].level = level
  @report(which, level)

  used = installed() - @installed
  if machine.is_retired {
    expect used == 0
  } else {
    expect used == 1 or (used == 0 and not has_spare)
  }

  @installed += used
}

// Acts on the first item of a list, if it has any.
fn act_on_first(path: Str, status: Str, verb: Str) {
  first = list<Listed>("{path}?status={status}").first() else return
  expect admin().post("{path}/{first.id}/{verb}", "").status() == 200
}

fn World.take_step(edit self, action: Action) {
  match action {
    :run_low(which) => @run_low(which)
    :replace(which, level) => @replace(which, level)
    :reinsert(which) => for level in [0, @machines[which].level] { @report(which, level) }
    :relocate(which, floor_id) => {
      edit machine = @machines[which]
      reply = admin().post("/printers/{machine.printer.id}/relocate", "\{\"floor_id\":{floor_id}}")
      expect reply.status() == if machine.is_retired { 409 } else { 200 }
      machine.floor_id = floor_id
    }
    :retire(which) => {
      edit machine = @machines[which]
      reply = admin().post("/printers/{machine.printer.id}/retire", "")
      expect reply.status() == if machine.is_retired { 409 } else { 200 }
      machine.is_retired = true
    }
    :deliver(floor_id, kind, quantity) => {
      scenes.deliver(floor_id, kind.sku(), quantity)
      @delivered += quantity
    }
    :count(floor_id, kind, quantity) => {
      @delivered += max(quantity - scenes.spares(floor_id, kind.sku()), 0)
      expect admin().post("/counts", lot(floor_id, kind.sku(), quantity)).status() == 200
      expect scenes.spares(floor_id, kind.sku()) == quantity
    }
    :write_off(floor_id, kind) => {
      expected = if scenes.spares(floor_id, kind.sku()) > 0 { 204 } else { 409 }
      expect admin().post("/write-offs", lot(floor_id, kind.sku(), 1)).status() == expected
    }
    :send(from, to, kind) => {
      expected = if from == to {
        400
      } else if scenes.spares(from, kind.sku()) > 0 {
        201
      } else {
        409
      }

      expect scenes.send_move(from, to, kind.sku(), 1).status() == expected
    }
    :end_move(is_lost) =>
      act_on_first("/moves", "in_transit", if is_lost { "lose" } else { "arrive" })
    :place_order => act_on_first("/orders", "raised", "place")
    :cancel_order => act_on_first("/orders", "placed", "cancel")
  }
}

// ## The rules

fn claims_on(needs: [Need], stage: Str, floor_id: Int, sku: Str) -> Int {
  needs.count(need => need.stage == stage and need.source_floor_id == floor_id and need.sku == sku)
}

fn World.check_rules(self) {
  (balances, piles) = (list<Balance>("/balance"), list<Pile>("/spares"))
  for b in balances {
    expect b.delivered == b.installed + b.in_cupboards + b.in_transit + b.written_off
  }

  expect balances.sum(b => b.delivered) == @delivered
    and balances.sum(b => b.installed) == @installed
  expect balances.sum(b => b.in_cupboards) == piles.sum(pile => pile.quantity)

  (needs, raised) = (list<Need>("/needs"), list<Order>("/orders?status=raised"))
  (placed, moving) = (list<Order>("/orders?status=placed"), list<Move>("/moves?status=in_transit"))
  for machine in @machines {
    own = needs.filter(need => need.printer_id == machine.printer.id)
    ordered = raised.filter(order => order.printer_id == machine.printer.id)
    expect own.size == if machine.level == 4 and not machine.is_retired { 1 } else { 0 }
    expect ordered.size == own.count(need => need.stage is none)

    for order in ordered {
      expect order.floor_id == machine.floor_id and machine.skus.has(order.sku)
      for pile in piles {
        if is_same_building(pile.floor_id, order.floor_id) and machine.skus.has(pile.sku) {
          expect claims_on(needs, "in_cupboard", pile.floor_id, pile.sku) == pile.quantity
        }
      }
    }

    for need in own {
      (stage, floor_id, sku) =
        (need.stage else continue, need.source_floor_id else 0, need.sku else "")
      expect is_same_building(floor_id, machine.floor_id) and machine.skus.has(sku)
      expect claims_on(needs, stage, floor_id, sku) <= match stage {
        "in_cupboard" =>
          piles.filter(p => p.floor_id == floor_id and p.sku == sku).sum(p => p.quantity)
        "in_transit" => moving.count(move => move.to_floor_id == floor_id and move.sku == sku)
        else => placed.count(order => order.floor_id == floor_id and order.sku == sku)
      }
    }
  }
}

// It starts with four printers that are low and three spares, so that most steps change something.
test "the rules hold after any steps" (actions: Actions) {
  set_time_limit(5m)
  with_server(() => {
    office = make_office()
    var world = World { machines: [] }
    for floor_id in [office.ground, office.first, office.annex] {
      printer = make_printer(office.mono, floor_id)
      world.machines.push(Machine { printer, floor_id, skus: ["K1", "K2"] })
    }

    printer = make_printer(office.large, office.first)
    world.machines.push(Machine { printer, floor_id: office.first, skus: ["K2"] })
    for which in 0..4 { world.run_low(which) }
    world.take_step(:deliver(1, :k1, 2))
    world.take_step(:deliver(3, :k2, 1))

    for action in actions {
      world.take_step(action)
      world.check_rules()
    }
  })
}
