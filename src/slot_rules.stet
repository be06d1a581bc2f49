// What holds of a color's need over a whole run of readings. Like those in gauge_rules, the story
// starts from any earlier history, and the server doesn't call it.
import ./forecast { Pace }
import ./gauge { Sample }
import ./slot { Slot }
import ./toner { Color }

// All that a slot is told of one reading.
pub data News { sample: Sample, pace: Pace, at: Moment, came_in_at: Moment }

// A color reads 1 to 5. However it's then shaken, taken out or left idle, it never reads over 25.
// Returns whether it ever stops running out, or is measured by a level above 5.
pub fn is_misled_by_shaking(before: Slot, color: Color, low: News, later: [News]) -> Bool {
  require low.sample.level is some(level) and 1 <= level <= 5
  require every news in later { (news.sample.level else 0) <= 25 }

  claim not result

  var slot = before.after(color, low.sample, low.pace, low.at, low.came_in_at)
  for news in later {
    invariant slot.has_run_low() and 1 <= slot.gauge.level <= 25

    next = slot.after(color, news.sample, news.pace, news.at, news.came_in_at)
    is_measured = next.wear.measured_yield != slot.wear.measured_yield
    if not next.is_running_out or (is_measured and (news.sample.level else 0) > 5) { return true }
    slot = next
  }

  false
}
