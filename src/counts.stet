// When each cupboard was counted, and what was found there. A count stands against a delivery that
// had already arrived, but that's only recorded afterward.
import sql { Row }
import server/db { Tx }
import server/tables
import ./places { Cupboard }
import ./stock { Delivery }

pub type Counts {}
Counts is tables.Shared { name = "cupboard_count" }

pub fn all() -> sql.Rows<Counts> { Counts.rows().read_only() }

// `found` is how many cartridges it added to the books.
pub fn save(edit tx: Tx, cupboard: Cupboard, found: Int, at: Moment) {
  tx.execute("""
    insert into {Counts.rows()} (floor_id, sku, counted_at, unmatched)
    values ({cupboard.floor_id}, {cupboard.sku}, {at}, {found})
    """)
}

fn counts_of(cupboard: Cupboard) -> sql.Rows<Counts> {
  all().where("floor_id = {cupboard.floor_id} and sku = {cupboard.sku}")
}

fn since(cupboard: Cupboard, at: Moment) -> sql.Rows<Counts> {
  counts_of(cupboard).where("counted_at > {at}")
}

// When a cupboard was first counted after `at`.
pub fn first_since(edit tx: Tx, cupboard: Cupboard, at: Moment) -> Moment? {
  tx.one<Moment>("select counted_at from {since(cupboard, at)} order by counted_at limit 1")
}

// ## Matching finds with late deliveries

// How many of the cartridges that one count found no delivery has accounted for.
pub data Find is Row { id: Int, counted_at: Moment, unmatched: Int }

// Takes up to `most` cartridges from the finds that came after a delivery arrived, and returns how
// many. `finds` has the earliest first, since a later one may be of a delivery that came later.
pub fn take_earliest(edit finds: [Find], arrived_at: Moment, most: Int) -> Int {
  var taken = 0
  for edit find in finds {
    if find.counted_at <= arrived_at { continue }
    share = min(find.unmatched, most - taken)
    find.unmatched -= share
    taken += share
  }

  taken
}

// Matches a delivery that arrived `at` with up to `most` found cartridges, and returns how many.
pub fn match_found(edit tx: Tx, cupboard: Cupboard, at: Moment, most: Int) -> Int {
  saved = tx.all<Find>("""
    select id, counted_at, unmatched from {since(cupboard, at)}
    where unmatched > 0 order by counted_at, id limit {most}
    """)
  var finds = copy saved
  matched = take_earliest(edit finds, at, most)
  save_finds(edit tx, saved, finds)
  matched
}

// `found` is all that a count has found, matched or not.
data Tally is Row { saved: Find, found: Int }

// After a void, matches a cupboard's finds afresh with the deliveries that still stand, each with
// as many as it had. Returns the finds that the void has made or freed, earliest first.
//
// A delivery saves how many it was matched with, but not which. So the only way to learn what a
// void has freed is to match again without it, and see how many more each count has left.
pub fn rematch(edit tx: Tx, cupboard: Cupboard) -> List<Find> {
  deliveries =
    stock.standing_deliveries().where("floor_id = {cupboard.floor_id} and sku = {cupboard.sku}")

  // What a count found is booked as deliveries that have the count's own time.
  tallies = tx.all<Tally>("""
    select id, counted_at, unmatched, (select coalesce(sum(quantity), 0)::bigint from {deliveries}
      where is_found and arrived_at = cupboard_count.counted_at) as found
    from {counts_of(cupboard)} order by counted_at, id
    """)
  saved = tallies.map(tally => tally.saved)
  var finds = tallies.map(tally => Find { ..tally.saved, unmatched: tally.found })
  for late in tx.all<Delivery>("select * from {deliveries} where matched > 0 order by id") {
    _ = take_earliest(edit finds, late.arrived_at, late.matched)
  }

  save_finds(edit tx, saved, finds)
  List.filled_by(finds.size, at => Find {
    ..finds[at],
    unmatched: finds[at].unmatched - saved[at].unmatched,
  })
}

// Saves those that differ, in one statement, since a delivery may be matched with 1,000 counts.
fn save_finds(edit tx: Tx, before: [Find], after: [Find]) {
  var ids = List<Int>(), unmatched = List<Int>()
  for at, find in after {
    if find == before[at] { continue }
    ids.push(find.id)
    unmatched.push(find.unmatched)
  }

  if ids.is_empty() { return }
  tx.execute("""
    update {Counts.rows()} set unmatched = ({unmatched}::int8[])[array_position({ids}::int8[], id)]
    where id = any({ids})
    """)
}
