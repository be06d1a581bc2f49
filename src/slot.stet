// All that's inferred about one color of one printer, and what a reading does to it.
import sql { Row }
import ./forecast { Pace, Wear }
import ./gauge { Gauge, Sample }
import ./toner { Color, Level }

// A 0 that has lasted this long is treated as empty, even if the cartridge may only be out.
const longest_removal = 1h

pub data Slot {
  gauge: Gauge = Gauge {},
  wear: Wear = Wear {},
  last_level: Level? = none,     // As the last reading gave it.
  pages_with_no_level: Int = 0,  // Those printed since the last reading that gave one, even a 0.
  zero_since: Moment? = none,

  // When the reading that was taken at `zero_since` came in. It's none for a 0 from before this
  // was saved.
  zero_came_in_at: Moment? = none,

  // Whether its last level above 0 is over 5, though none has been over 25 since one was 1 to 5.
  is_shaken: Bool = false,

  runs_out_at: Moment? = none,
  is_running_out: Bool = false,
}

pub Slot is Row

// Whether the last level that was given is 5 or less, 0 included.
pub fn Slot.is_urgent(self) -> Bool { @zero_since is not none or 1 <= @gauge.level <= 5 }

// Whether it has read 1 to 5, and not over 25 since.
pub fn Slot.has_run_low(self) -> Bool { @is_shaken or 1 <= @gauge.level <= 5 }

// `pace` already includes this reading, which was taken `at`.
pub fn Slot.after(
  self,
  color: Color,
  sample: Sample,
  pace: Pace,
  at: Moment,
  came_in_at: Moment,
) -> Slot {
  claim result.gauge == @gauge.after(sample)

  // Whatever the forecast says, a color needs toner if it's nearly empty or has read 0 for an hour.
  claim if sample.level is some(level) and 1 <= level <= 5 { result.is_running_out }
  claim if sample.level == some(0) {
    result.zero_since == some(@zero_since else at)
      and (at - (@zero_since else at) < 1h or result.is_running_out)
  }

  gauge = @gauge.after(sample)
  is_other_cartridge = @gauge.shows_another_cartridge(sample)
  var wear = if @gauge.is_replaced_by(sample) {
    @wear.replaced(gauge.level)
  } else {
    worn = if is_other_cartridge {
      @wear.restarted(gauge.level)
    } else {
      @wear.after(sample.printed, @gauge.level, gauge.level, sample.rated)
    }

    worn.without_dips(@wear, @gauge.level, gauge.level)
  }

  // Shaking a cartridge raises its level, but adds no toner.
  is_shaken = @has_run_low() and 5 < gauge.level <= 25
  if is_shaken { wear.measured_yield = @wear.measured_yield }

  (zero_since, zero_came_in_at) = match sample.level {
    some(0) if @zero_since is none => (some(at), some(came_in_at))
    some(0) | none => (@zero_since, @zero_came_in_at)
    some(_) => (none, none)
  }

  pages_with_no_level = if sample.level is none { @pages_with_no_level + sample.printed } else { 0 }
  var slot = Slot {
    gauge,
    wear,
    last_level: sample.level,
    pages_with_no_level,
    zero_since,
    zero_came_in_at,
    is_shaken,
  }

  may_be_used_up = gauge.may_be_used_up(sample.rated)
  if zero_since is some(since) and (may_be_used_up or at - since >= longest_removal) {
    slot.runs_out_at = since
    slot.is_running_out = true
  } else if gauge.level > 0 and wear.can_forecast(color, gauge.level) {
    // Only a level that's given can show that pages didn't use this color.
    left_when_given =
      wear.pages_left(gauge.level, gauge.pages_at_level - pages_with_no_level, sample.rated)
    pages_left = max(left_when_given - pages_with_no_level, 0)
    slot.runs_out_at = pace.time_to_print(pages_left, at)

    was_running_out = @is_running_out and not is_other_cartridge
    time_left = slot.runs_out_at.map(end => end - at)
    slot.is_running_out =
      is_shaken or forecast.is_running_out(gauge.level, time_left, was_running_out)
  }

  slot
}
