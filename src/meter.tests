// The pages that each of these counts adds, when they're read a minute apart.
fn pages_counted(page_counts: [PageCount]) -> List<Int> {
  var saved: Meter? = none, pages = List<Int>()
  for n, page_count in page_counts {
    next = advance(saved, Moment.epoch() + 1m * n, page_count) else panic("each reading is later")
    pages.push(next.printed)
    saved = next.meter
  }

  pages
}

test "a count that's back goes by the highest that it has regained" {
  expect pages_counted([5000, 100, 0, 5030, 5040]) == [0, 0, 0, 30, 10]
  expect pages_counted([5000, 0, 100, 0, 130, 5000, 5010]) == [0, 0, 100, 0, 30, 0, 10]
}

type Pages = Int where 0 <= it <= 1000
type Percent = Int where 0 <= it <= 99

// Before some pages are printed, the counter may falsely show parts of its count, each less than
// the last.
data Stretch { false_counts: List<Percent>, printed: Pages }

// This goes by what was really printed. If the counter was once reset, it never gets that far
// again.
test "whatever low counts a counter shows and comes back from, just the pages printed are counted" (
  was_reset: Bool,
  stretches: List<Stretch>,
) {
  var page_counts: List<PageCount> = if was_reset { [1_000_000_000, 100] } else { [100] }
  var true_count = 100
  for stretch in stretches {
    for percent in stretch.false_counts.sorted().reversed() {
      page_counts.push(true_count * percent / 100)
    }

    true_count += stretch.printed
    page_counts.push(true_count)
  }

  expect pages_counted(page_counts).sum() == true_count - 100
}
