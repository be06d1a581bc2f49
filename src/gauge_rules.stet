// What holds over whole runs of readings. Each function plays one story of what really happened in
// a printer, and claims what's counted in it. The server doesn't call them.
import ./gauge { Gauge, Sample }
import ./toner { Level, PageCount, RatedPages }

// ## A cartridge that comes back isn't a replacement
// These start from any earlier history, and return whether a replacement was counted.

// A cartridge that reads `seen` is taken out. For as long as it's out, and whatever is printed
// meanwhile, the printer reports 0 or no level. It then reads up to 24 points more than it did.
pub fn counts_reinsertion(before: Gauge, seen: Sample, away: [Sample], back: Sample) -> Bool {
  require seen.level is some(left) and left > 0
  require back.level is some(level) and level <= (seen.level else 0) + 24
  require every sample in away { sample.level is none or sample.level == some(0) }

  // If a third of the pages that it had left were printed unseen, it may really have run dry. It's
  // then only a new cartridge that reads 95 or more.
  claim if result {
    away.first() is some(first)
      and first.printed * 300 >= (seen.level else 0) * first.rated
      and (back.level else 0) >= 95
  }

  var gauge = before.after(seen)
  for at, sample in away {
    invariant some(gauge.level) == seen.level
    invariant (gauge.state == :showing) == (at == 0)

    if gauge.is_replaced_by(sample) { return true }
    gauge = gauge.after(sample)
  }

  gauge.is_replaced_by(back)
}

// The cartridge in a printer is swapped for one that's at least 25 points emptier, with too few
// pages since the reading just before to explain the fall. That one is used for any time, and then
// the first comes back.
pub fn counts_swap_back(before: Gauge, other: Sample, used: [Sample], back: Sample) -> Bool {
  require other.level is some(low) and 0 < low <= before.level - 25
  require other.printed * 300 < (before.level - (other.level else 0)) * other.rated
  require every sample in used { (sample.level else 0) <= (other.level else 0) }
  require (back.level else 0) <= before.level + 24

  // If its level had stood still for enough pages to explain the fall, the gauge may only have
  // taken a big step.
  spec fall = before.level - (other.level else 0)
  spec may_be_step = (before.pages_at_level + other.printed) * 300 >= fall * other.rated
  claim if result { may_be_step }

  // Even then, if the emptier one's level only falls, the first has to read as a new one would.
  claim if result and only_falls(used) { back.reads_as_new() }

  if before.is_replaced_by(other) { return true }
  var gauge = before.after(other)
  for at, sample in used {
    invariant gauge.expected_back >= before.level
    invariant may_be_step or gauge.surely_swapped_out >= before.level
    invariant if only_falls(used) {
      every later in at..used.size { (used[later].level else 0) <= gauge.level }
    }

    if gauge.is_replaced_by(sample) { return true }
    gauge = gauge.after(sample)
  }

  gauge.is_replaced_by(back)
}

spec fn only_falls(samples: [Sample]) -> Bool {
  every at, sample in samples {
    every later in at..samples.size {
      if sample.level is some(level) and level > 0 { (samples[later].level else 0) <= level }
    }
  }
}

// After the same swap, any cartridges at all go in and out, new or used, for any time. Returns
// whether the first is counted when it comes back. It's none if that seems to have happened
// already, as a rise of 25 that wasn't a replacement has ended no more than 10 below it.
pub fn counts_late_return(before: Gauge, other: Sample, between: [Sample], back: Sample) -> Bool? {
  require other.level is some(low) and 0 < low <= before.level - 25
  require other.printed * 300 < (before.level - (other.level else 0)) * other.rated
  require (back.level else 0) <= before.level + 24

  claim if result == some(true) { back.reads_as_new() }

  var gauge = before.after(other)
  for sample in between {
    invariant gauge.expected_back >= before.level

    level = sample.level else 0
    is_like_it = level >= gauge.level + 25 and level >= before.level - 10
    if is_like_it and not gauge.is_replaced_by(sample) { return none }
    gauge = gauge.after(sample)
  }

  gauge.is_replaced_by(back)
}

// ## A printer that reports often enough has no replacement missed

// What happened between two readings.
pub data Stretch {
  printed: PageCount,
  replaced_at: Level?,  // What was left in the old cartridge, if a full one took its place.
  level: Level,         // What the second reading shows.
}

// Whether a stretch that began at the level `start` used up to 37 points of toner, at up to three
// times the rated use, and threw away no more than 38. With 38 used, the levels could be 38, 0 and
// 62, which a cartridge that was taken out and shaken may show too.
fn Stretch.is_ordinary(self, start: Level, rated: RatedPages) -> Bool {
  var used = start - @level
  if @replaced_at is some(left) {
    if left > start or left > 38 { return false }
    used = (start - left) + (100 - @level)
  }

  0 <= used <= 37 and @printed * 300 >= used * rated
}

// A new printer reads `first`, and reports after each stretch. Returns whether any replacement was
// missed, or any was counted that didn't happen.
pub fn miscounts(first: Level, stretches: [Stretch], rated: RatedPages) -> Bool {
  require first > 0
  require every at, stretch in stretches {
    stretch.is_ordinary(if at == 0 { first } else { stretches[at - 1].level }, rated)
  }

  claim not result

  var gauge = Gauge {}.after(Sample { level: first, printed: 0, rated })
  for at, stretch in stretches {
    invariant gauge.surely_swapped_out == 0
    invariant match if at == 0 { first } else { stretches[at - 1].level } {
      0 => 0 < gauge.level <= 37
      shown => gauge.level == shown and gauge.state == :showing
    }

    sample = Sample { level: stretch.level, printed: stretch.printed, rated }
    if gauge.is_replaced_by(sample) != (stretch.replaced_at is not none) { return true }
    gauge = gauge.after(sample)
  }

  false
}
