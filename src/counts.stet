// When each cupboard was counted, and what was found there. A count stands against a delivery that
// had already arrived, but that's only recorded afterward.
import sql { Row }
import server/db { Tx }
import server/row_ids { Id }
import server/tables
import ./places { Floors }
import ./stock { Delivery }
import ./toner { Sku }

pub type Counts {}
Counts is tables.Shared { name = "cupboard_count" }

pub fn all() -> sql.Rows<Counts> { Counts.rows().read_only() }

// `found` is how many cartridges it added to the books.
pub fn save(edit tx: Tx, floor_id: Id<Floors>, sku: Sku, found: Int, at: Moment) {
  tx.execute("""
    insert into {Counts.rows()} (floor_id, sku, counted_at, unmatched)
    values ({floor_id}, {sku}, {at}, {found})
    """)
}

fn since(floor_id: Id<Floors>, sku: Sku, at: Moment) -> sql.Rows<Counts> {
  Counts.rows().where("floor_id = {floor_id} and sku = {sku} and counted_at > {at}").read_only()
}

pub fn is_counted_since(edit tx: Tx, floor_id: Id<Floors>, sku: Sku, at: Moment) -> Bool {
  tx.one<Int>("select id from {since(floor_id, sku, at)} limit 1") is not none
}

data Find is Row { id: Int, unmatched: Int }

// Takes up to `most` of the cartridges that were found since `at` to be a delivery's, and returns
// how many. The earliest go first, since a later find may be of a delivery that came later.
pub fn match_found(edit tx: Tx, floor_id: Id<Floors>, sku: Sku, at: Moment, most: Int) -> Int {
  finds = tx.all<Find>("""
    select id, unmatched from {since(floor_id, sku, at)}
    where unmatched > 0 order by counted_at, id limit {most}
    """)
  var matched = 0
  for find in finds {
    same = min(find.unmatched, most - matched)
    tx.save(Counts.rows(), find, Find { ..find, unmatched: find.unmatched - same })
    matched += same
  }

  matched
}

// Matches a cupboard's finds afresh with the deliveries that still stand, each with as many as it
// had. That frees a void delivery's, for the right one to match.
pub fn match_again(edit tx: Tx, floor_id: Id<Floors>, sku: Sku) {
  deliveries = stock.standing_deliveries().where("floor_id = {floor_id} and sku = {sku}")

  // What a count found is the delivery that it booked, which has the count's own time.
  tx.execute("""
    update {Counts.rows()} set unmatched = (select coalesce(sum(quantity), 0) from {deliveries}
      where is_found and arrived_at = cupboard_count.counted_at)
    where floor_id = {floor_id} and sku = {sku}
    """)
  for late in tx.all<Delivery>("select * from {deliveries} where matched > 0 order by id") {
    _ = match_found(edit tx, floor_id, sku, late.arrived_at, late.matched)
  }
}
