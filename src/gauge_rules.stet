// The first rule, proved over whole runs of readings: taking a cartridge out and putting it back
// never counts as a replacement. Each function plays one such story, from any earlier history, and
// returns whether a replacement was counted in it. The server doesn't call them.
import ./gauge { Gauge, Sample }

// A cartridge that reads `seen` is taken out. For as long as it's out, and whatever is printed
// meanwhile, the printer reports 0 or no level. It then reads up to 24 points more than it did.
pub fn counts_reinsertion(before: Gauge, seen: Sample, away: [Sample], back: Sample) -> Bool {
  require seen.level is some(left) and left > 0
  require back.level is some(level) and level <= (seen.level else 0) + 24
  require every sample in away { sample.level is none or sample.level == some(0) }

  // If a third of the pages that it had left were printed unseen, it may really have run dry. It's
  // then only a new cartridge that reads 95 or more.
  claim if result {
    away.first() is some(first)
      and first.printed * 300 >= (seen.level else 0) * first.rated
      and (back.level else 0) >= 95
  }

  var gauge = before.after(seen)
  for at, sample in away {
    invariant some(gauge.level) == seen.level
    invariant (gauge.state == :showing) == (at == 0)

    if gauge.is_replaced_by(sample) { return true }
    gauge = gauge.after(sample)
  }

  gauge.is_replaced_by(back)
}

// The cartridge in a printer is swapped for one that's at least 25 points emptier, with too few
// pages printed to explain the fall. That one is used for any time, and then the first comes back.
pub fn counts_swap_back(before: Gauge, other: Sample, used: [Sample], back: Sample) -> Bool {
  require other.level is some(low) and 0 < low <= before.level - 25
  require (before.pages_at_level + other.printed) * 300
    < (before.level - (other.level else 0)) * other.rated
  require every sample in used { (sample.level else 0) <= (other.level else 0) }
  require (back.level else 0) <= before.level + 24
  claim not result

  if before.is_replaced_by(other) { return true }
  var gauge = before.after(other)
  for sample in used {
    invariant gauge.set_aside >= before.level

    if gauge.is_replaced_by(sample) { return true }
    gauge = gauge.after(sample)
  }

  gauge.is_replaced_by(back)
}
