// A printer's clock and page counter, which say whether a reading is new and what was printed since
// the last.
import sql { Row }
import ./forecast { Pace }
import ./toner { PageCount }

pub data Meter is Row { read_at: Moment, page_count: PageCount, pace: Pace }

// A meter that has taken a new reading, and the pages since the reading before.
pub data Advance { meter: Meter, printed: PageCount }

// `previous` is none for a printer's first reading. Returns none if the reading is a repeat or
// comes late, since a level that's out of order would look like a jump.
pub fn advance(previous: Meter?, read_at: Moment, page_count: PageCount) -> Advance? {
  claim (result is none) == (previous is some(before) and read_at <= before.read_at)
  claim if result is some(next) {
    next.meter.read_at == read_at
      and next.meter.page_count == page_count
      and next.printed == max(page_count - (previous?.page_count else page_count), 0)
  }

  before = previous else return Advance {
    meter: Meter { read_at, page_count, pace: Pace.starting(read_at) },
    printed: 0,
  }

  if read_at <= before.read_at { return none }

  // A counter that has fallen was reset by a repair, so the pages in between aren't known.
  printed = if page_count >= before.page_count { page_count - before.page_count } else { 0 }
  Advance {
    meter: Meter { read_at, page_count, pace: before.pace.after(printed, read_at) },
    printed,
  }
}
