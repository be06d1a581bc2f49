// When each cupboard was counted, and what was found there. A count stands against a delivery that
// had already arrived, but that's only recorded afterward.
import sql { Row }
import server/db { Tx }
import server/row_ids { Id }
import server/tables
import ./places { Floors }
import ./stock { Delivery, Shortfall }
import ./toner { Sku }

pub type Counts {}
Counts is tables.Shared { name = "cupboard_count" }

pub fn all() -> sql.Rows<Counts> { Counts.rows().read_only() }

// `found` is how many cartridges it added to the books.
pub fn save(edit tx: Tx, floor_id: Id<Floors>, sku: Sku, found: Int, at: Moment) {
  tx.execute("""
    insert into {Counts.rows()} (floor_id, sku, counted_at, unmatched)
    values ({floor_id}, {sku}, {at}, {found})
    """)
}

fn since(floor_id: Id<Floors>, sku: Sku, at: Moment) -> sql.Rows<Counts> {
  Counts.rows().where("floor_id = {floor_id} and sku = {sku} and counted_at > {at}").read_only()
}

// When a cupboard was first counted after `at`.
pub fn first_since(edit tx: Tx, floor_id: Id<Floors>, sku: Sku, at: Moment) -> Moment? {
  tx.one<Moment>("select counted_at from {since(floor_id, sku, at)} order by counted_at limit 1")
}

data Find is Row { id: Int, counted_at: Moment, unmatched: Int }

// Takes up to `most` of the cartridges that were found since `at` to be a delivery's, and returns
// how many. The earliest go first, since a later find may be of a delivery that came later.
pub fn match_found(edit tx: Tx, floor_id: Id<Floors>, sku: Sku, at: Moment, most: Int) -> Int {
  finds = tx.all<Find>("""
    select id, counted_at, unmatched from {since(floor_id, sku, at)}
    where unmatched > 0 order by counted_at, id limit {most}
    """)
  var matched = 0
  for find in finds {
    same = min(find.unmatched, most - matched)
    tx.save(Counts.rows(), find, Find { ..find, unmatched: find.unmatched - same })
    matched += same
  }

  matched
}

// After a void, lets the late deliveries that stand have the finds that it made or freed, in place
// of cartridges that they wrote off.
pub fn match_again(edit tx: Tx, floor_id: Id<Floors>, sku: Sku) {
  before = finds_in(edit tx, floor_id, sku)
  redo_matches(edit tx, floor_id, sku)
  var freed = finds_in(edit tx, floor_id, sku)
  for at, find in before { freed[at].unmatched -= find.unmatched }

  for shortfall in stock.shortfalls(edit tx, floor_id, sku) {
    Shortfall { late, written_off } = shortfall
    var matched = 0
    for edit find in freed {
      if find.counted_at <= late.arrived_at { continue }
      same = min(find.unmatched, written_off - matched)
      find.unmatched -= same
      matched += same
    }

    if matched > 0 {
      _ = match_found(edit tx, floor_id, sku, late.arrived_at, matched)
      stock.match_write_offs(edit tx, late, matched)
    }
  }
}

// Returns one for each of a cupboard's counts, earliest first.
fn finds_in(edit tx: Tx, floor_id: Id<Floors>, sku: Sku) -> List<Find> {
  tx.all<Find>("""
    select id, counted_at, unmatched from {Counts.rows()}
    where floor_id = {floor_id} and sku = {sku} order by counted_at, id
    """)
}

// Matches a cupboard's finds afresh with the deliveries that still stand, each with as many as it
// had.
fn redo_matches(edit tx: Tx, floor_id: Id<Floors>, sku: Sku) {
  deliveries = stock.standing_deliveries().where("floor_id = {floor_id} and sku = {sku}")

  // What a count found is booked as deliveries that have the count's own time.
  tx.execute("""
    update {Counts.rows()} set unmatched = (select coalesce(sum(quantity), 0) from {deliveries}
      where is_found and arrived_at = cupboard_count.counted_at)
    where floor_id = {floor_id} and sku = {sku}
    """)
  for late in tx.all<Delivery>("select * from {deliveries} where matched > 0 order by id") {
    _ = match_found(edit tx, floor_id, sku, late.arrived_at, late.matched)
  }
}
