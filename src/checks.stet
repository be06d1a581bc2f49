// Tells the mailroom which cupboards to count. A spare that's on the books and isn't there holds
// back an order, and staff can't count everything.
import json { Json }
import sql { Row }
import server/db { Page }
import server/http
import server/row_ids { Id }
import server/verbs { Verbs }
import ./access { Bearer, Mailroom }
import ./counts
import ./cupboards
import ./doubts
import ./inputs { Paging }
import ./moves
import ./needs
import ./places { Area, Cupboard, Floors }
import ./readings
import ./stock

pub fn add_routes(edit router: http.Router<Bearer>) { router.read("GET /checks", list_checks) }

// A printer that's been empty this long would have been given its spare, if that could be found.
const longest_empty = 24h

// A claimed spare is stale if nobody has seen its cupboard for this long.
const longest_unseen = 24h * 90

type Reason = empty_printer | untraced | unexplained_rise | stale
Reason is Json
Reason is Row

// The cupboard that each long-empty color claims, unless it's been counted since the first 0.
fn waits() -> sql.Rows<Cupboard> {
  """
    select source_floor_id as floor_id, need.sku
    from {needs.on_spares()}
    join {readings.empty_for(longest_empty)} zero
      on zero.printer_id = need.printer_id and zero.color = need.color
    where not exists (select 1 from {counts.all()}
      where cupboard_count.floor_id = need.source_floor_id and cupboard_count.sku = need.sku
        and counted_at > zero.came_in_at)
    """
}

data Sighting is Row { cupboard: Cupboard, seen_at: Moment }

// Each time that someone is known to have been to a cupboard.
fn sightings() -> sql.Rows<Sighting> {
  """
    select floor_id, sku, counted_at as seen_at from {counts.all()}
    union all select floor_id, sku, arrived_at from {stock.standing_deliveries()}
    union all select to_floor_id, sku, sent_at from {moves.arrived()}
    """
}

data Check is Row {
  floor_id: Id<Floors>,
  sku: Text,
  quantity: Int,
  claimed: Int,
  reasons: List<Reason>,
  rank: Int = 0,  // Which group of the list it's in.
}

Check is Json { skip rank }

fn list_checks(_: Mailroom, area: Area, paging: Paging) -> Page<Check> {
  rows: sql.Rows<Check> = """
    select floor_id, sku, quantity, claimed,
      array_remove(array[
        case when has_empty_printer then 'empty_printer' end,
        case when has_untraced then 'untraced' end,
        case when has_rise then 'unexplained_rise' end,
        case when is_stale then 'stale' end], null) as reasons,
      case when has_empty_printer then 1 when claimed > 0 then 2 else 3 end as rank
    from (
      select cupboard.*,
        exists (select 1 from {waits()} wait
          where wait.floor_id = cupboard.floor_id and wait.sku = cupboard.sku) as has_empty_printer,
        exists (select 1 from {doubts.of_replacements()}
          where doubt.floor_id = cupboard.floor_id and doubt.sku = cupboard.sku) as has_untraced,
        exists (select 1 from {doubts.of_rises()}
          where doubt.floor_id = cupboard.floor_id and doubt.sku = cupboard.sku) as has_rise,
        claimed > 0 and not exists (select 1 from {sightings()} sighting
          where sighting.floor_id = cupboard.floor_id and sighting.sku = cupboard.sku
            and seen_at > {Clock.now() - longest_unseen}) as is_stale
      from {cupboards.stocked(area)} cupboard) judged
    where has_empty_printer or has_untraced or has_rise or is_stale
    """
  db.page<Check>(rows, "rank, floor_id, sku", paging.page())
}
