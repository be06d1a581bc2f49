// The pages that each of these counts adds, when they're read a minute apart.
fn pages_counted(page_counts: [PageCount]) -> List<Int> {
  var saved: Meter? = none, pages = List<Int>()
  for n, page_count in page_counts {
    next = advance(saved, Moment.epoch() + 1m * n, page_count) else panic("each reading is later")
    pages.push(next.printed)
    saved = next.meter
  }

  pages
}

test "a count that's back goes by the highest that it has regained" {
  expect pages_counted([5000, 100, 0, 5030, 5040]) == [0, 0, 0, 30, 10]
  expect pages_counted([5000, 0, 100, 0, 130, 5000, 5010]) == [0, 0, 100, 0, 30, 0, 10]
}

type Pages = Int where 0 <= it <= 1000
type Percent = Int where 0 <= it <= 99

// Before some pages are printed, the counter may falsely show parts of its count, each less than
// the last.
data Stretch { false_counts: List<Percent>, printed: Pages }

// This goes by what was really printed. If the counter was once reset, it never gets that far
// again.
test "whatever low counts a counter shows and comes back from, just the pages printed are counted" (
  was_reset: Bool,
  stretches: List<Stretch>,
) {
  var page_counts: List<PageCount> = if was_reset { [1_000_000_000, 100] } else { [100] }
  var true_count = 100
  for stretch in stretches {
    for percent in stretch.false_counts.sorted().reversed() {
      page_counts.push(true_count * percent / 100)
    }

    true_count += stretch.printed
    page_counts.push(true_count)
  }

  expect pages_counted(page_counts).sum() == true_count - 100
}

// ## The pace

type Hours = Int where 1 <= it <= 400

// From one reading to the next. A silence is ten times as long.
data Gap { hours: Hours, is_silence: Bool, printed: Pages }

fn Gap.length(self) -> Int {
  if @is_silence { @hours * 10 } else { @hours }
}

// The pace over each span of two to four weeks that ends at the last reading, in pages an hour. If
// the readings cover less, it's the pace of them all.
fn fair_paces(gaps: [Gap]) -> List<F64> {
  hourly = gaps.flat_map(gap => List.filled(gap.length(), F64(gap.printed) / F64(gap.length())))
  var paces = List<F64>(), pages = 0.0
  for at, printed in hourly.last_items(28 * 24).reversed() {
    pages += printed
    if at + 1 >= min(14 * 24, hourly.size) { paces.push(pages / F64(at + 1)) }
  }

  paces
}

// This goes by all of the readings, which the meter doesn't keep.
test "however seldom a printer reports, its pace is that of its last two to four weeks" (
  gaps: List<Gap>,
) {
  var saved = (advance(none, Moment.epoch(), 0) else panic("it's the first")).meter
  for n, gap in gaps {
    now = saved.read_at + 1h * gap.length()
    saved = (advance(saved, now, saved.page_count + gap.printed) else panic("it's later")).meter
    paces = fair_paces(gaps[..n + 1])

    // A forecast is rounded down to a second.
    if saved.pace.time_to_print(1, now) is some(end) {
      seconds = (end - now).float_seconds()
      expect paces.any(pace => pace * (seconds - 0.001) <= 3600.0)
      expect paces.any(pace => pace * (seconds + 1.0) >= 3600.0)
    } else {
      expect now - Moment.epoch() < 24h or paces.any(pace => pace * 24.0 * 3650.0 < 1.0)
    }
  }
}
