// All that's inferred about one color of one printer, and what a reading does to it.
import sql { Row }
import ./forecast { Pace, Wear }
import ./gauge { Gauge, Sample }
import ./toner { Color, Level, RatedPages }

// A 0 that has lasted this long is treated as empty, even if the cartridge may only be out.
const longest_removal = 1h

pub data Slot {
  gauge: Gauge = Gauge {},
  wear: Wear = Wear {},
  last_level: Level? = none,     // As the last reading gave it.
  pages_with_no_level: Int = 0,  // Those printed since the last reading that gave one, even a 0.
  zero_since: Moment? = none,

  // When the reading that was taken at `zero_since` came in. It's none for a 0 from before this
  // was saved.
  zero_came_in_at: Moment? = none,

  // Whether it has been nearly empty, and now reads higher, but no more than shaking explains.
  is_shaken: Bool = false,

  runs_out_at: Moment? = none,
  is_running_out: Bool = false,
}

pub Slot is Row

// This goes by its last level above 0.
fn Slot.is_nearly_empty(self) -> Bool { 0 < @gauge.level <= forecast.nearly_empty }

// Whether the last level that was given is nearly empty, or 0.
pub fn Slot.is_urgent(self) -> Bool { @zero_since is not none or @is_nearly_empty() }

// Whether it's nearly empty, or only seems not to be because it has been shaken.
pub fn Slot.has_run_low(self) -> Bool { @is_shaken or @is_nearly_empty() }

// `pace` already includes this reading, which was taken `at`.
pub fn Slot.after(
  self,
  color: Color,
  sample: Sample,
  pace: Pace,
  at: Moment,
  came_in_at: Moment,
) -> Slot {
  claim result.gauge == @gauge.after(sample)

  // Whatever the forecast says, a color needs toner if it's nearly empty or has read 0 for an hour.
  claim if sample.level is some(level) and 1 <= level <= 5 { result.is_running_out }
  claim if sample.level == some(0) {
    result.zero_since == some(@zero_since else at)
      and (at - (@zero_since else at) < 1h or result.is_running_out)
  }

  gauge = @gauge.after(sample)
  is_shaken = forecast.looks_shaken(@has_run_low(), gauge.level)
  (zero_since, zero_came_in_at) = @zero_after(sample.level, at, came_in_at)
  var slot = Slot {
    gauge,
    wear: @wear_after(sample, gauge.level, is_shaken),
    last_level: sample.level,
    pages_with_no_level: if sample.level is none {
      @pages_with_no_level + sample.printed
    } else {
      0
    },
    zero_since,
    zero_came_in_at,
    is_shaken,
  }

  if slot.empty_since(sample.rated, at) is some(since) {
    slot.runs_out_at = since
    slot.is_running_out = true
  } else if slot.pages_left(color, sample.rated) is some(pages) {
    slot.runs_out_at = pace.time_to_print(pages, at)
    time_left = slot.runs_out_at.map(end => end - at)
    was_running_out = @is_running_out and not @gauge.shows_another_cartridge(sample)
    slot.is_running_out =
      forecast.is_running_out(gauge.level, is_shaken, time_left, was_running_out)
  }

  slot
}

// `level` is the gauge's once it has taken the sample. A shaken cartridge's level measures nothing.
fn Slot.wear_after(self, sample: Sample, level: Level, is_shaken: Bool) -> Wear {
  if @gauge.is_replaced_by(sample) { return @wear.replaced(level) }

  was = @gauge.level
  var wear = if @gauge.shows_another_cartridge(sample) {
    @wear.restarted(level)
  } else {
    @wear.after(sample.printed, was, level)
  }

  if not is_shaken { wear.measure(was, level, sample.rated) }
  wear.without_dips(@wear, was, level)
}

// When the first of a run of 0s was taken, and when it came in. Only a level above 0 ends the run.
fn Slot.zero_after(self, level: Level?, at: Moment, came_in_at: Moment) -> (Moment?, Moment?) {
  match level {
    some(0) if @zero_since is none => (some(at), some(came_in_at))
    some(0) | none => (@zero_since, @zero_came_in_at)
    some(_) => (none, none)
  }
}

// When it began to read 0, unless that may only mean that its cartridge is out for a moment.
fn Slot.empty_since(self, rated: RatedPages, now: Moment) -> Moment? {
  since = try @zero_since
  if @gauge.may_be_used_up(rated) or now - since >= longest_removal { since } else { none }
}

// It's none if there's nothing to forecast by. Only a level that's given can show that pages didn't
// use this color, so all of those with no level come off.
fn Slot.pages_left(self, color: Color, rated: RatedPages) -> Int? {
  if @gauge.level == 0 or not @wear.can_forecast(color, @gauge.level) { return none }
  when_given = @wear.pages_left(@gauge.level, @gauge.pages_at_level - @pages_with_no_level, rated)
  max(when_given - @pages_with_no_level, 0)
}
