// Rules 1 and 9 in terms of what a printer sends: times, page counts and levels. Like those in
// gauge_rules, each story starts from any earlier history, and the server doesn't call it.
import ./gauge { Gauge, Sample }
import ./meter { Meter }
import ./toner { Level, PageCount, RatedPages }

// One color of a reading.
pub data Report { taken_at: Moment, page_count: PageCount, level: Level? }

// What's saved between readings.
pub data Memory { meter: Meter? = none, gauge: Gauge = Gauge {} }

spec fn Memory.finds_new(self, report: Report) -> Bool {
  if @meter is some(saved) { report.taken_at > saved.read_at } else { true }
}

// Returns whether a replacement is recorded. The claims in src/readings.stet say that the route
// takes just this step.
fn Memory.judge(edit self, report: Report, rated: RatedPages) -> Bool {
  advance = meter.advance(@meter, report.taken_at, report.page_count) else return false
  sample = Sample { level: report.level, printed: advance.printed, rated }
  is_replaced = @gauge.is_replaced_by(sample)
  @meter = advance.meter
  @gauge = @gauge.after(sample)
  is_replaced
}

// A cartridge that reads `seen` is taken out, and comes back reading up to 24 points more.
// Meanwhile the counter may do anything, and older readings with any level may arrive late or
// again. Returns whether any replacement was recorded after `seen`.
pub fn records_reinsertion(
  before: Memory,
  seen: Report,
  away: [Report],
  back: Report,
  rated: RatedPages,
) -> Bool {
  proved require before.finds_new(seen)
  require seen.level is some(left) and left > 0
  require every report in away {
    (report.level else 0) == 0 or report.taken_at <= seen.taken_at
  }

  require (back.level else 0) <= (seen.level else 0) + 24

  // It takes a 0 after a third of the pages that the cartridge had left, and then 95 or more.
  claim if result {
    (back.level else 0) >= 95 and any report in away { may_be_dry(seen, report, rated) }
  }

  var memory = before
  _ = memory.judge(seen, rated)
  for report in away {
    invariant some(memory.gauge.level) == seen.level
    invariant memory.meter is some(saved)
      and saved.read_at >= seen.taken_at
      and (memory.gauge.state != :showing or saved.page_count == seen.page_count)
    invariant memory.gauge.state != :dry or any zero in away { may_be_dry(seen, zero, rated) }

    if memory.judge(report, rated) { return true }
  }

  memory.judge(back, rated)
}

spec fn may_be_dry(seen: Report, later: Report, rated: RatedPages) -> Bool {
  later.taken_at > seen.taken_at
    and later.level == some(0)
    and (later.page_count - seen.page_count) * 300 >= (seen.level else 0) * rated
}

// A cartridge that reads `seen` is taken out, and any others that are at least 25 points emptier go
// in and out, in any order. The counter moves on by less than a twelfth of the rated pages. Returns
// whether the first cartridge is recorded as a replacement when it comes back.
pub fn records_return(
  before: Memory,
  seen: Report,
  away: [Report],
  back: Report,
  rated: RatedPages,
) -> Bool {
  proved require before.finds_new(seen)
  require seen.level is some(left) and left > 0
  require every report in away {
    (report.level else 0) <= (seen.level else 0) - 25
      and 0 <= (report.page_count - seen.page_count) * 12 < rated
  }

  require (back.level else 0) <= (seen.level else 0) + 24

  // It has to read as a new one would after all the pages since it was last seen.
  claim if result {
    back.level is some(level)
      and (level >= 95 or (back.page_count - seen.page_count) * 300 >= (100 - level) * rated)
  }

  var memory = before
  _ = memory.judge(seen, rated)
  for report in away {
    invariant some(memory.gauge.level) == seen.level
      or memory.gauge.expected_back >= (seen.level else 0)
    invariant memory.meter is some(saved) and saved.page_count >= seen.page_count

    _ = memory.judge(report, rated)
  }

  memory.judge(back, rated)
}

// A counter that reads `seen` falls for one reading, and then comes back. Returns the pages that
// are counted for those two readings.
pub fn pages_over_fall(before: Memory, seen: Report, fallen: Report, back: Report) -> Int {
  proved require before.finds_new(seen)
  require seen.taken_at < fallen.taken_at < back.taken_at
  require fallen.page_count < seen.page_count <= back.page_count

  // No page is counted that wasn't printed.
  claim result <= back.page_count - seen.page_count

  first = meter.advance(before.meter, seen.taken_at, seen.page_count) else panic("it's new")
  second = meter.advance(first.meter, fallen.taken_at, fallen.page_count) else panic("it's later")
  third = meter.advance(second.meter, back.taken_at, back.page_count) else panic("it's later")
  second.printed + third.printed
}
