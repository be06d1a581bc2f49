import ./toner { Color, PageCount }

const day = 24h

fn on_day(n: Int) -> Moment { Moment.epoch() + day * n }

// A reading's time, its level, and the pages since the reading before.
type Reading = (Moment, Level?, PageCount)

// The cartridge is black, and rated for 3,000 pages.
fn slot_after(readings: [Reading]) -> Slot {
  var slot = Slot {}, pace = Pace.starting(readings[0].0)
  for n, (at, level, printed) in readings {
    if n > 0 { pace = pace.after(printed, readings[n - 1].0, at) }
    slot = slot.after(:black, Sample { level, printed, rated: 3000 }, pace, at, at)
  }

  slot
}

test "there's no forecast without a day's printing" {
  expect slot_after([(on_day(0), 50, 0)]).runs_out_at is none
  expect slot_after([(on_day(0), 50, 0), (on_day(0) + 23h, 45, 150)]).runs_out_at is none
  expect slot_after([(on_day(0), 50, 0), (on_day(9), 50, 0)]).runs_out_at is none
  expect slot_after([(on_day(0), 50, 0), (on_day(9), 50, 1)]).runs_out_at is none
}

test "a forecast goes by the rating, until the yield has been measured" {
  // At 30 pages a point, 1,350 pages are left, and it prints 150 a day.
  expect slot_after([(on_day(0), 50, 0), (on_day(1), 45, 150)]).runs_out_at == on_day(10)

  // At 10 pages a point, 300 pages are left, and it prints 100 a day.
  expect slot_after([(on_day(0), 50, 0), (on_day(2), 30, 200)]).runs_out_at == on_day(5)
}

test "the measured yield carries over to the next cartridge" {
  slot = slot_after([(on_day(0), 50, 0), (on_day(4), 10, 400), (on_day(5), 100, 100)])
  expect slot.runs_out_at == on_day(15)
}

test "a new cartridge that's first seen under 70 gets its own forecast, and ends the need" {
  // At 10 pages a point, 600 pages are left, and it prints 10 a day.
  low: List<Reading> = [(on_day(0), 45, 0), (on_day(40), 5, 400)]
  slot = slot_after(low + [(on_day(85), 60, 450)])
  expect slot_after(low).is_running_out and not slot.is_running_out
  expect slot.runs_out_at == on_day(85 + 60)
}

test "a gauge that takes a step just after it's first seen isn't taken for wear" {
  slot = slot_after([(on_day(0), 50, 0), (on_day(1), 40, 5)])
  expect slot.wear.measured_yield is none and not slot.is_running_out
}

test "a swap isn't taken for wear" {
  slot = slot_after([(on_day(0), 90, 0), (on_day(1), 20, 30)])
  expect slot.wear.measured_yield is none and slot.runs_out_at == on_day(21)
}

test "a forecast forgets how busy the printer was a month ago" {
  slot = slot_after([(on_day(0), 100, 0), (on_day(14), 51, 1470), (on_day(28), 44, 210)])
  expect slot.runs_out_at == on_day(28 + 88)
}

test "a color that isn't being used doesn't run out" {
  slot = slot_after([(on_day(0), 80, 0), (on_day(50), 80, 2500), (on_day(100), 80, 2500)])
  expect not slot.is_running_out
}

test "a gauge's step carries over to the next cartridge, and a smaller fall corrects it" {
  // At 30 pages a point and 10 a day, 750 pages are left once it has printed a step's worth at 50.
  stepped: List<Reading> = [(on_day(0), 50, 0), (on_day(75), 25, 750), (on_day(125), 50, 500)]
  expect slot_after(stepped + [(on_day(225), 50, 1000)]).runs_out_at == on_day(225 + 75)

  // Only 10 points can go unseen in a gauge that has moved by one.
  fine = stepped + [(on_day(128), 49, 30), (on_day(228), 49, 1000)]
  expect slot_after(fine).runs_out_at == on_day(228 + 117)
}

test "a quiet printer at 15 can wait, and a busy one at 45 can't" {
  expect not slot_after([(on_day(0), 16, 0), (on_day(10), 15, 30)]).is_running_out
  expect slot_after([(on_day(0), 50, 0), (on_day(1), 45, 150)]).is_running_out
  expect slot_after([(on_day(0), 5, 0)]).is_running_out
  expect not slot_after([(on_day(0), 6, 0)]).is_running_out
}

test "a need outlasts a quiet day, but not a quiet week" {
  busy: List<Reading> = [(on_day(0), 50, 0), (on_day(1), 45, 150)]
  expect slot_after(busy + [(on_day(2), 45, 0)]).is_running_out
  expect not slot_after(busy + [(on_day(8), 45, 0)]).is_running_out
}

test "a cartridge that's out for a moment isn't running out" {
  out: List<Reading> = [(on_day(0), 80, 0), (on_day(0) + 1m, 0, 5)]
  expect not slot_after(out).is_running_out
  expect not slot_after([(on_day(0), 20, 0), (on_day(0) + 1m, 0, 5)]).is_running_out
  expect not slot_after(out + [(on_day(0) + 1h, 0, 0)]).is_running_out

  stuck = out + [(on_day(0) + 61m, 0, 0)]
  expect slot_after(stuck).is_running_out and slot_after(stuck).runs_out_at == on_day(0) + 1m
  expect not slot_after(stuck + [(on_day(0) + 2h, 80, 0)]).is_running_out
}

test "an empty printer is running out, even while its cartridge is out" {
  expect slot_after([(on_day(0), 0, 0)]).is_running_out
  expect slot_after([(on_day(0), 20, 0), (on_day(1), 0, 200), (on_day(2), none, 0)]).is_running_out
  expect not slot_after([(on_day(0), none, 0)]).is_running_out
}

test "pages with no level come off what was left at the last level, down to none" {
  // It prints 100 a day. Of the 1,000 pages that it printed at 60, only 300 count.
  still: List<Reading> = [(on_day(0), 60, 0), (on_day(10), 60, 1000)]
  expect slot_after(still).runs_out_at == on_day(10 + 15)
  expect slot_after(still + [(on_day(12), none, 200)]).runs_out_at == on_day(12 + 13)
  expect slot_after(still + [(on_day(40), none, 3000)]).runs_out_at == on_day(40)
}

data Step { wait: u32, level: Level?, printed: PageCount }

test "any readings leave a slot that's running out if it reads 1 to 5" (
  color: Color,
  steps: List<Step>,
  rated: toner.RatedPages,
) {
  var slot = Slot {}, at = on_day(0), pace = Pace.starting(on_day(0))
  for step in steps {
    since = at
    at = at + Duration.from_seconds(step.wait)
    pace = pace.after(step.printed, since, at)
    slot =
      slot.after(color, Sample { level: step.level, printed: step.printed, rated }, pace, at, at)
    if step.level is some(level) and 1 <= level <= 5 { expect slot.is_running_out }
  }
}

type StepSize = Int where 1 <= it <= 50
type DailyPages = Int where 5 <= it <= 200
type PagesPerPoint = Int where 11 <= it <= 100

// This goes by what's really in the cartridge, which the gauge rounds up to its next step.
test "whatever its gauge's steps, a cartridge is running out in its last week, and not a month before" (
  color: Color,
  step: StepSize,
  daily: DailyPages,
  per_point: PagesPerPoint,
) {
  full = 100 / step * step
  var slot = Slot {}, pace = Pace.starting(on_day(0))
  for n in 0..(full * per_point).ceil_div(daily) {
    pages_left = full * per_point - daily * n
    level = pages_left.ceil_div(step * per_point) * step
    printed = if n == 0 { 0 } else { daily }
    pace = pace.after(printed, on_day(n - 1), on_day(n))
    slot = slot.after(color, Sample { level, printed, rated: 3000 }, pace, on_day(n), on_day(n))

    // Until it has fallen some way, nothing says how long it lasts.
    if level > full - 20 { continue }
    if pages_left <= daily * 7 { expect slot.is_running_out }
    if pages_left > daily * 30 and level > 5 { expect not slot.is_running_out }
  }
}

type LastGiven = Int where 1 <= it <= 80

// This goes by what's really in the cartridge too. It has been measured by the time it goes quiet.
test "whenever its level stops being given, a cartridge is running out in its last week, and not a month before" (
  color: Color,
  last_given: LastGiven,
  daily: DailyPages,
  per_point: PagesPerPoint,
) {
  var slot = Slot {}, pace = Pace.starting(on_day(0))
  for n in 0..(100 * per_point).ceil_div(daily) + 30 {
    pages_left = 100 * per_point - daily * n
    is_given = slot.gauge.level > last_given or n == 0
    level = if is_given { Level.of(max(pages_left.ceil_div(per_point), 0)) } else { none }
    printed = if n == 0 { 0 } else { daily }
    pace = pace.after(printed, on_day(n - 1), on_day(n))
    slot = slot.after(color, Sample { level, printed, rated: 3000 }, pace, on_day(n), on_day(n))

    if is_given { continue }
    if pages_left <= daily * 7 { expect slot.is_running_out }
    if pages_left > daily * 30 and slot.gauge.level > 5 { expect not slot.is_running_out }
  }
}

// These readings are of (level, pages since the last), a day apart.
fn slot_after_daily(readings: [(Level?, PageCount)]) -> Slot {
  slot_after(List.filled_by(readings.size, n => (on_day(n), readings[n].0, readings[n].1)))
}

// The pages per cartridge, and the gauge's step.
fn measures_after(readings: [(Level?, PageCount)]) -> (Int?, Level?) {
  wear = slot_after_daily(readings).wear
  (wear.measured_yield, wear.step)
}

test "it takes a fall of 25 and a rise of 25 to undo a measure" {
  still: List<(Level?, PageCount)> = [(60, 0), (60, 700)]
  expect measures_after(still + [(35, 0), (60, 0)]) == (none, none)
  expect measures_after(still + [(35, 0), (59, 0)]) == (2800, 25)
  expect measures_after(still + [(36, 0), (61, 0)]) == (2916, 24)
}

test "a rise counts from the lowest level since the fall, and may take several readings" {
  fallen: List<(Level?, PageCount)> = [(90, 0), (90, 700), (20, 0)]
  expect measures_after(fallen + [(10, 100), (35, 0)]) == (none, none)
  expect measures_after(fallen + [(40, 0), (60, 0), (80, 0)]) == (none, none)
}

test "a rise undoes a big fall, however long ago that was" {
  var readings: List<Reading> = [(on_day(0), 100, 0), (on_day(10), 70, 900)]
  for n in 1..=6 { readings.push((on_day(10 + 100 * n), 70 - 11 * n, 330)) }
  expect slot_after(readings).wear.measured_yield == 3000

  shaken = slot_after(readings + [(on_day(611), 35, 0)]).wear
  expect shaken.measured_yield is none and shaken.step is none
}

test "a gauge's big step stays measured through a later dip, or while its cartridge is out" {
  stepped: List<(Level?, PageCount)> = [(100, 0), (75, 1000)]
  expect measures_after(stepped + [(75, 700), (each(20, 0, none), 0), (75, 0)]) == (4000, 25)
}

test "a replacement keeps what a fall measured, whatever the next cartridge does" {
  replaced: List<(Level?, PageCount)> = [(90, 0), (20, 700), (100, 0)]
  expect measures_after(replaced) == (1000, 70)
  expect measures_after(replaced + [(100, 800), (20, 0), (90, 0)]) == (1000, 70)
}

test "a shaken cartridge is measured again once it's back at 5, or over 25" {
  shaken: List<(Level?, PageCount)> = [(45, 0), (25, 600), (5, 600), (20, 100), (10, 100)]
  expect measures_after(shaken).0 == 3000
  expect measures_after(shaken + [(5, 200)]).0 == 4000
  expect measures_after(shaken + [(26, 120)]).0 == 8000
}

test "only a level of 1 to 5 keeps a color running out, and only until one over 25" {
  expect slot_after_daily([(5, 0), (25, 0), (20, 0)]).is_running_out
  expect not slot_after_daily([(5, 0), (26, 0), (20, 0)]).is_running_out
  expect not slot_after_daily([(6, 0), (0, 0), (0, 0), (20, 0)]).is_running_out
}

type Fall = Int where 0 <= it <= 30
type SomePages = Int where 0 <= it <= 1500
type Drop = Int where 25 <= it <= 60

// A reading that's `fall` points under the one before.
data Use { fall: Fall, printed: SomePages }

// A fall of `drop` points, and perhaps a reading with the cartridge out and one with it still low.
data Plunge { drop: Drop, printed: SomePages, is_seen_out: Bool, lingers: Bool }

test "whatever came before, a level that dips and comes back leaves no mark on what's measured" (
  uses: List<Use>,
  first: Plunge,
  more: List<Plunge>,
) {
  var readings: List<(Level?, PageCount)> = [(100, 0)], level = 100
  for use in uses {
    if level - use.fall <= first.drop { break }
    level -= use.fall
    readings.push((level, use.printed))
  }

  before = measures_after(readings)
  var low = level
  for plunge in [first] + more {
    if low <= plunge.drop { break }
    low -= plunge.drop
    if plunge.is_seen_out { readings.push((0, 0)) }
    readings.push((low, plunge.printed))
    if plunge.lingers { readings.push((low, plunge.printed)) }
  }

  // If its return passes for a new cartridge, the fall is taken to be real.
  back = Sample { level: Level.of(level), printed: 0, rated: 3000 }
  is_replaced = slot_after_daily(readings).gauge.is_replaced_by(back)
  expect measures_after(readings + [(level, 0)])
    == if is_replaced { measures_after(readings) } else { before }
}
