// Shares out one building's cartridges among its printers that are running out. A printer that gets
// none needs an order.
import json { Json }
import sql { Row }

pub type Stage = in_cupboard | in_transit | on_order
pub Stage is Json
pub Stage is Row

// Cartridges of one type that are on a floor, or on their way to it.
pub data Supply is Row {
  stage: Stage,
  floor_id: Int,
  sku: Text,
  quantity: Size,
  ordered_for: Int? = none,  // The printer, if they're on order.
}

// A printer's need for one cartridge, of any of these types.
pub data Demand { printer_id: Int, floor_id: Int, skus: List<Text> }
pub Demand is Row

const farthest = 5

// How much trouble it is to get a cartridge to a printer. A lower number is used first. A printer's
// own are those on or bound for its floor, but of orders, only those that were placed for it.
table distance(stage: Stage, is_own: Bool) -> Int {
  :in_cupboard | true  => 0
  :in_transit  | true  => 1
  :in_cupboard | false => 2
  :in_transit  | false => 3
  :on_order    | true  => 4
  :on_order    | false => 5
}

fn Demand.distance_to(self, supply: Supply) -> Int {
  is_own = if supply.ordered_for is some(id) {
    id == @printer_id
  } else {
    supply.floor_id == @floor_id
  }

  distance(supply.stage, is_own)
}

spec fn claimed(claims: [Size?], at: Int) -> Int {
  claims.count(each => each is some(s) and s == at)
}

// Returns, for each demand, the position of the supply that it claims. Everyone gets what's on
// their own floor before anyone looks further, and at each distance the earlier demands go first.
pub fn allocate(demands: [Demand], supplies: [Supply]) -> List<Size?> {
  claim result.size == demands.size

  // A printer is only promised a cartridge that fits it, and no cartridge is promised twice.
  claim every d in 0..demands.size {
    if result[d] is some(s) { s < supplies.size and demands[d].skus.has(supplies[s].sku) }
  }

  claim every s in 0..supplies.size { claimed(result, s) <= supplies[s].quantity }

  // A printer only goes without, or is sent further, once each cartridge that fits it is claimed.
  claim every d in 0..demands.size {
    every s in 0..supplies.size {
      if demands[d].skus.has(supplies[s].sku)
          and is_passed_over(demands[d], result[d], supplies, s) {
        claimed(result, s) == supplies[s].quantity
      }
    }
  }

  wanted_by = supplies.map(supply => demands.count(demand => demand.skus.has(supply.sku)))
  var left: List<Int> = supplies.map(supply => supply.quantity)
  var claims = List<Size?>.filled(demands.size, none)
  for reach in 0..farthest + 1 {
    invariant adds_up(supplies, claims, left)

    // Each round looks one step farther, so a demand that's still waiting has nothing nearer left.
    invariant every e in 0..demands.size {
      has_nearest(demands[e], claims[e], reach, supplies, left)
    }

    for d, demand in demands {
      invariant every e in 0..demands.size {
        has_nearest(demands[e], claims[e], if e < d { reach + 1 } else { reach }, supplies, left)
      }

      if claims[d] is not none { continue }
      s = choose(demand, reach, supplies, left, wanted_by) else continue
      claims[d] = s
      left[s] -= 1
    }
  }

  claims
}

spec fn adds_up(supplies: [Supply], claims: [Size?], left: [Int]) -> Bool {
  left.size == supplies.size and every s in 0..supplies.size {
    left[s] >= 0 and claimed(claims, s) + left[s] == supplies[s].quantity
  }
}

// Nothing that's left and fits is nearer than the demand's choice, or than `reach` if it has none.
spec fn has_nearest(
  demand: Demand,
  choice: Size?,
  reach: Int,
  supplies: [Supply],
  left: [Int],
) -> Bool {
  if left.size != supplies.size { return false }
  if choice is some(c) and c >= supplies.size { return false }
  limit = if choice is some(c) { demand.distance_to(supplies[c]) } else { reach }
  every s in 0..supplies.size {
    if left[s] > 0 and demand.skus.has(supplies[s].sku) { demand.distance_to(supplies[s]) >= limit }
  }
}

spec fn is_passed_over(demand: Demand, choice: Size?, supplies: [Supply], s: Int) -> Bool {
  chosen = choice else return true
  chosen < supplies.size and demand.distance_to(supplies[s]) < demand.distance_to(supplies[chosen])
}

fn can_fill(supply: Supply, demand: Demand, reach: Int) -> Bool {
  demand.distance_to(supply) == reach and demand.skus.has(supply.sku)
}

// Of the supplies at this distance, takes the type that the fewest printers want. That leaves the
// others for printers that can use nothing else.
fn choose(demand: Demand, reach: Int, supplies: [Supply], left: [Int], wanted_by: [Int]) -> Size? {
  require left.size == supplies.size and wanted_by.size == supplies.size
  claim if result is some(s) {
    s < supplies.size and left[s] > 0 and can_fill(supplies[s], demand, reach)
  }

  claim if result is none {
    every s in 0..supplies.size { left[s] <= 0 or not can_fill(supplies[s], demand, reach) }
  }

  var best: Size? = none
  for s, supply in supplies {
    if left[s] <= 0 or not can_fill(supply, demand, reach) { continue }
    if best is some(other) and wanted_by[other] <= wanted_by[s] { continue }
    best = s
  }

  best
}
