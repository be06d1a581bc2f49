// A need is one color of one printer that's running out. It claims the nearest cartridge that its
// building has or expects. A claim on another floor's spare is a suggested move, and a need with
// nothing to claim gets an order.
import json { Json }
import sql { Row }
import server/db { Page, Tx }
import server/http
import server/row_ids { Id }
import server/tables
import server/verbs { Verbs }
import ./access { Bearer, Facilities, Mailroom }
import ./allocation { Demand, Stage, Supply }
import ./catalog { Models }
import ./inputs { Paging }
import ./orders { Wanted }
import ./places { Area, Buildings, Floors }
import ./printers { Printers }
import ./stock
import ./toner { Color }

pub fn add_routes(edit router: http.Router<Bearer>) {
  router.read("GET /needs", list_needs)
  router.read("GET /suggested-moves", list_suggested_moves)
}

pub type Needs {}
Needs is tables.Shared { name = "need" }

pub fn all() -> sql.Rows<Needs> { Needs.rows().read_only() }

// Those that claim a spare in a cupboard.
pub fn on_spares() -> sql.Rows<Needs> { all().where("stage = 'in_cupboard'") }

// At each step of claiming, the urgent needs go before the others.
pub fn open(edit tx: Tx, printer_id: Id<Printers>, color: Color, is_urgent: Bool) {
  tx.execute("""
    insert into {Needs.rows()} (printer_id, color, is_urgent) values ({printer_id}, {color}, {is_urgent})
    """)
}

// The need keeps its age.
pub fn set_urgent(edit tx: Tx, printer_id: Id<Printers>, color: Color, is_urgent: Bool) {
  tx.must_change("""
    update {Needs.rows()} set is_urgent = {is_urgent} where printer_id = {printer_id} and color = {color}
    """)
}

pub fn close(edit tx: Tx, printer_id: Id<Printers>, color: Color) {
  tx.execute("delete from {Needs.rows()} where printer_id = {printer_id} and color = {color}")
}

pub fn close_all(edit tx: Tx, printer_id: Id<Printers>) {
  tx.execute("delete from {Needs.rows()} where printer_id = {printer_id}")
}

// ## Planning

// The supply that a need has claimed. The fields are all none if it has none.
data Claim is Row { id: Int, stage: Stage? = none, source_floor_id: Int? = none, sku: Text? = none }

data Need is Row { color: Color, demand: Demand, claimed: Claim }

fn Need.wanted(self) -> Wanted {
  sku = @demand.skus.first() else panic("a model has a cartridge type for each of its colors")
  Wanted {
    printer_id: Id<Printers>(@demand.printer_id),
    color: @color,
    floor_id: Id<Floors>(@demand.floor_id),
    sku,
  }
}

// Works out a building's claims and orders afresh. Every change to its needs or its cartridges ends
// with this, in the same transaction.
pub fn plan(edit tx: Tx, building_id: Id<Buildings>) {
  claim if succeeds {
    any save_claims returned wanted { orders.raise_only(_, building_id, wanted) returned _ }
  }

  floors = places.floors_in(Area { building_id })
  needs = tx.all<Need>("""
    select need.*, printer.floor_id, array(
      select fit.sku from {catalog.fits()}
      where fit.model_id = printer.model_id and fit.color = need.color order by position) as skus
    from {Needs.rows()}
    join {printers.active()} on printer.id = need.printer_id
    join {floors} on floor.id = printer.floor_id
    order by need.is_urgent desc, need.id
    """)
  supplies = find_supplies(edit tx, floors, Set.of(needs.flat_map(need => need.demand.skus)).keys())

  to_order = save_claims(edit tx, needs, supplies)
  orders.raise_only(edit tx, building_id, to_order)
}

// Returns what to order for the needs that are left with nothing to claim.
fn save_claims(edit tx: Tx, needs: [Need], supplies: [Supply]) -> List<Wanted> {
  claim before allocation.allocate(demands, shared) {
    demands == needs.map(need => need.demand) and shared == supplies
  }

  // Each need saves the claim that it was allocated, and is ordered for just when it has none.
  claim if succeeds {
    any allocation.allocate returned choices {
      result.size == choices.count(choice => choice is none)
        and save_claim.calls.size == needs.size
        and choices.size == needs.size
        and every at, need in needs { is_provided_for(need, choices[at], supplies, result) }
    }
  }

  var to_order = List<Wanted>()
  choices = allocation.allocate(needs.map(need => need.demand), supplies)
  for at, choice in choices {
    invariant to_order.size == choices[..at].count(each => each is none)
    invariant save_claim.calls.size == at
    invariant every done in 0..at {
      is_provided_for(needs[done], choices[done], supplies, to_order)
    }

    need = needs[at]
    var claimed = Claim { id: need.claimed.id }
    if choice is some(position) {
      Supply { stage, floor_id, sku, .. } = supplies[position]
      claimed = Claim { ..claimed, stage, source_floor_id: floor_id, sku }
    } else {
      to_order.push(need.wanted())
    }

    save_claim(edit tx, need.claimed, claimed)
  }

  to_order
}

fn save_claim(edit tx: Tx, before: Claim, after: Claim) { tx.save(Needs.rows(), before, after) }

spec fn is_provided_for(need: Need, choice: Size?, supplies: [Supply], to_order: [Wanted]) -> Bool {
  id = need.claimed.id
  match choice {
    some(s) => s < supplies.size
      and save_claim(after: Claim {
        id,
        stage: supplies[s].stage,
        source_floor_id: supplies[s].floor_id,
        sku: supplies[s].sku,
      }) returned _
    none => save_claim(after: Claim { id }) returned _ and any wanted in to_order {
      wanted.printer_id.value == need.demand.printer_id
        and wanted.color == need.color
        and need.demand.skus.has(wanted.sku)
    }
  }
}

// For a change that takes something from one place to another, which may be in the same building.
// `from` has to go first, so that a printer's old order is withdrawn before its new one is raised.
pub fn plan_both(edit tx: Tx, from: Id<Buildings>, to: Id<Buildings>) {
  plan(edit tx, from)
  if to != from { plan(edit tx, to) }
}

// Plans each building where a printer of this model has a need.
pub fn plan_for_model(edit tx: Tx, model_id: Id<Models>) {
  building_ids = tx.all<Id<Buildings>>("""
    select distinct building_id from {Needs.rows()}
    join {printers.active()} on printer.id = need.printer_id
    join {places.floors_in(Area {})} on floor.id = printer.floor_id
    where model_id = {model_id} order by building_id
    """)
  for building_id in building_ids { plan(edit tx, building_id) }
}

fn find_supplies(edit tx: Tx, floors: sql.Rows<Floors>, skus: [Text]) -> List<Supply> {
  tx.all<Supply>("""
    select case place when 'cupboard' then 'in_cupboard' else 'in_transit' end as stage,
      floor_id, sku, count(*) as quantity, null::bigint as ordered_for
    from {stock.unused()} join {floors} on floor.id = cartridge.floor_id
    where sku = any({skus}::text[])
    group by place, floor_id, sku
    union all
    select 'on_order', floor_id, sku, count(*), printer_id
    from {orders.placed()} join {floors} on floor.id = toner_order.floor_id
    where sku = any({skus}::text[])
    group by floor_id, sku, printer_id
    order by stage, floor_id, sku, ordered_for
    """)
}

// ## Lists

data NeedView is Row {
  id: Int,
  printer_id: Id<Printers>,
  color: Color,
  floor_id: Id<Floors>,
  stage: Stage?,
  source_floor_id: Id<Floors>?,
  sku: Text?,
}

NeedView is Json { writes_null = true }

fn list_needs(_: Facilities, area: Area, paging: Paging) -> Page<NeedView> {
  rows: sql.Rows<NeedView> = """
    select need.*, printer.floor_id from {Needs.rows()}
    join {printers.active()} on printer.id = need.printer_id
    join {places.floors_in(area)} on floor.id = printer.floor_id
    """
  db.page<NeedView>(rows, "id", paging.page())
}

data SuggestedMove is Json, Row {
  from_floor_id: Id<Floors>,
  to_floor_id: Id<Floors>,
  sku: Text,
  quantity: Int,
}

// `area` is where the cartridges are wanted.
fn list_suggested_moves(_: Mailroom, area: Area, paging: Paging) -> Page<SuggestedMove> {
  rows: sql.Rows<SuggestedMove> = """
    select source_floor_id as from_floor_id, printer.floor_id as to_floor_id, sku, count(*) as quantity
    from {Needs.rows()}
    join {printers.active()} on printer.id = need.printer_id
    join {places.floors_in(area)} on floor.id = printer.floor_id
    where stage = 'in_cupboard' and source_floor_id <> printer.floor_id and sku is not null
    group by source_floor_id, printer.floor_id, sku
    """
  db.page<SuggestedMove>(rows, "from_floor_id, to_floor_id, sku", paging.page())
}
