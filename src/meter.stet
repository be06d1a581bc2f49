// A printer's clock and page counter, which say whether a reading is new and what was printed since
// the last.
import sql { Row }
import ./forecast { Pace }
import ./toner { PageCount }

pub data Meter is Row {
  read_at: Moment,
  page_count: PageCount,
  pace: Pace,

  // The counts that it has fallen from, and isn't back at yet. There can be several, since a
  // counter that was once reset may still show a false count.
  fell_from: List<PageCount> = [],
}

// A meter that has taken a new reading, and the pages since the reading before.
pub data Advance { meter: Meter, printed: PageCount }

// `previous` is none for a printer's first reading. Returns none if the reading is a repeat or
// comes late, since a level that's out of order would look like a jump.
pub fn advance(previous: Meter?, read_at: Moment, page_count: PageCount) -> Advance? {
  claim (result is none) == (previous is some(before) and read_at <= before.read_at)
  claim if result is some(next) {
    next.meter.read_at == read_at and next.meter.page_count == page_count
  }

  // The pages are those above the last count, and above each that the counter is now back at.
  claim if result is some(next) {
    rise = max(page_count - (previous?.page_count else page_count), 0)
    match previous {
      some(before) => next.printed <= rise
        and (next.printed == rise or before.fell_from.has(page_count - next.printed))
        and every count in before.fell_from {
          count > page_count or next.printed <= page_count - count
        }
      none => next.printed == 0
    }
  }

  before = previous else return Advance {
    meter: Meter { read_at, page_count, pace: Pace.starting(read_at) },
    printed: 0,
  }

  if read_at <= before.read_at { return none }

  // A counter that has fallen was reset by a repair, or misread, so the pages in between aren't
  // known. Once it's back, the pages up to where it fell from have been counted already.
  regained = before.fell_from.filter(count => count <= page_count).max() else 0
  printed = max(page_count - max(before.page_count, regained), 0)

  var fell_from = before.fell_from.filter(count => count > page_count)
  if page_count < before.page_count { fell_from.push(before.page_count) }
  pace = before.pace.after(printed, before.read_at, read_at)
  Advance { meter: Meter { read_at, page_count, pace, fell_from }, printed }
}
