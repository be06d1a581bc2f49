// Predicts when a cartridge will run out, from how many pages it has left and how fast its printer
// prints, and decides when that's soon enough to need another.
import json { Json }
import sql { Row }
import ./gauge { jump }
import ./toner { Color, Level, PageCount, RatedPages }

const day = 24h

// A color at this level or less is running out, whatever its forecast.
pub const nearly_empty = 5

// Shaking raises a cartridge's level, but adds no toner. A nearly empty one may then read this.
const highest_when_shaken = 25

// An unmeasured cyan, magenta or yellow only goes by its rating at this level or less.
const highest_by_rating = 25

// It takes a fall of this many points to measure how long a cartridge lasts.
const least_fall_measured = 10

// A level that stands still may hide this many points of use, even in a gauge with finer steps.
const least_unseen = 10

// ## A printer's pace

// The pages printed in two spans, which both end at the last reading. The short one becomes the
// long one at the first reading that finds it two weeks old. The gap is from the reading before
// that one to `short_since`, and may be of any length.
pub data Pace {
  long_since: Moment,
  long_pages: Int,
  short_since: Moment,
  short_pages: Int,
  gap_since: Moment? = none,
  gap_pages: Int = 0,
}

pub Pace is Row

pub fn Pace.starting(at: Moment) -> Pace {
  Pace { long_since: at, long_pages: 0, short_since: at, short_pages: 0 }
}

// The pages were printed between the reading at `since` and the one `at`.
pub fn Pace.after(self, printed: PageCount, since: Moment, at: Moment) -> Pace {
  short_pages = @short_pages + printed
  if at - @short_since >= day * 14 {
    return Pace {
      long_since: @short_since,
      long_pages: short_pages,
      short_since: at,
      short_pages: 0,
      gap_since: since,
      gap_pages: printed,
    }
  }

  Pace { ..self, long_pages: @long_pages + printed, short_pages }
}

// The pages that were printed from `since` until the short span began.
data Gap { since: Moment, pages: Int }

// Builds from before the step add_meter_gap saved the two spans alone. So if one of those began the
// short span, the gap is missing or is an earlier one's, and all of the time before stands in.
fn Pace.gap(self) -> Gap {
  match @gap_since {
    some(since) if since >= @long_since => Gap { since, pages: @gap_pages }
    else => Gap { since: @long_since, pages: @long_pages - @short_pages }
  }
}

// That many pages in that many seconds.
data Rate { pages: i128, seconds: i128 }

fn Rate.over(span: Duration, pages: Int) -> Rate { Rate { pages, seconds: span.seconds() } }

// The rate of the last two to four weeks, or of all the readings if they cover less. It goes back
// as far as it can: to the start of the long span, or else of the gap, or else part way into that.
fn Pace.rate(self, now: Moment) -> Rate {
  oldest = now - day * 28
  if @long_since >= oldest { return Rate.over(now - @long_since, @long_pages) }

  // The gap began in the long span's first two weeks, so that's over two weeks ago.
  gap = @gap()
  if gap.since >= oldest { return Rate.over(now - gap.since, gap.pages + @short_pages) }

  @rate_from_within(gap, oldest, now)
}

// The rate since `start`, which is inside the gap, whose pages are spread evenly. Both sides are
// scaled by the gap's length, so that none is rounded off.
fn Pace.rate_from_within(self, gap: Gap, start: Moment, now: Moment) -> Rate {
  (whole, part) = (i128((@short_since - gap.since).ms()), i128((@short_since - start).ms()))
  Rate { pages: part * gap.pages + whole * @short_pages, seconds: whole * (now - start).seconds() }
}

// When that many more pages will have been printed, if the last reading is `now`. It's none until
// there's a day to go by, since one large job says little, and for a printer so idle that it would
// be over ten years away.
pub fn Pace.time_to_print(self, pages: Int, now: Moment) -> Moment? {
  require pages >= 0
  claim if result is some(at) { at >= now }

  rate = @rate(now)
  if rate.seconds < day.seconds() or rate.pages <= 0 { return none }
  seconds = rate.seconds * pages / rate.pages
  if seconds > (day * 3650).seconds() { return none }
  now + Duration.from_seconds(Int(seconds))
}

// ## A cartridge's wear

// A big fall in level, which may be real or only a dip, and what had been measured before it.
// `lowest` is the lowest level since, leaving out those of a later Fall.
pub data Fall { lowest: Level, measured_yield: Int?, step: Level? }
pub Fall is Json { is_saved = true }

// Only levels above 0 make a fall or a rise.
fn Fall.is_undone_by(self, level: Level) -> Bool { @lowest > 0 and level >= @lowest + jump }

// How far the cartridge in a printer has gone since it was first seen.
pub data Wear {
  first_level: Level = 0,
  pages_since_first: Int = 0,

  // How many pages a whole cartridge lasts in this printer, once that has been measured. It's kept
  // from one cartridge to the next.
  measured_yield: Int? = none,

  // The smallest fall in level that this gauge has shown, in any cartridge.
  step: Level? = none,

  // The falls since the last replacement that the level hasn't come back from, oldest first.
  falls: json.AsText<List<Fall>> = json.AsText([]),
}

pub Wear is Row

// Starts over with a different cartridge.
pub fn Wear.restarted(self, level: Level) -> Wear {
  Wear { ..self, first_level: level, pages_since_first: 0 }
}

// The cartridge has printed that many more pages, and gone from the level `was` to `level`.
pub fn Wear.after(self, printed: PageCount, was: Level, level: Level) -> Wear {
  var wear = Wear { ..self, pages_since_first: @pages_since_first + printed }
  if level < was { wear.step = min(was - level, @step else 100) }
  wear
}

// Measures the yield by a level that has gone from `was` to `level`. One that stays the same says
// nothing, as some printers only report it in steps of 10 or 25. For the same reason a fall over a
// few pages is no measure, since the cartridge may have been first seen just before a step.
pub fn Wear.measure(edit self, was: Level, level: Level, rated: RatedPages) {
  fall = @first_level - level
  if level != was and fall >= least_fall_measured and @pages_since_first > rated / 20 {
    @measured_yield = @pages_since_first * 100 / fall
  }
}

// The level has gone from `was` to `level` with no replacement, and `before` is the wear until
// then. A big fall that the level comes back from was a swap or a misreading, so it measured
// nothing.
pub fn Wear.without_dips(self, before: Wear, was: Level, level: Level) -> Wear {
  var wear = copy self, falls = copy @falls.value
  if was - level >= jump {
    falls.push(Fall { lowest: level, measured_yield: before.measured_yield, step: before.step })
  } else if falls.find_where(fall => fall.is_undone_by(level)) is some(at) {
    wear = Wear {
      ..@restarted(level),
      measured_yield: falls[at].measured_yield,
      step: falls[at].step,
    }

    falls.truncate(at)
  }

  if edit falls.last() is some(latest) { latest.lowest = min(latest.lowest, level) }
  Wear { ..wear, falls: json.AsText(falls) }
}

// What's been measured stands once the cartridge is replaced.
pub fn Wear.replaced(self, level: Level) -> Wear {
  Wear { ..@restarted(level), falls: json.AsText([]) }
}

// A printer's pages may be nearly all black, so a rating says little of how fast another color
// goes. Until that's measured, the rating only stands in for it once the cartridge is low.
pub fn Wear.can_forecast(self, color: Color, level: Level) -> Bool {
  color == :black or @measured_yield is not none or level <= highest_by_rating
}

// `pages_at_level` have been printed since the printer first showed `level`. Those use up to one of
// its steps, or `least_unseen` if that's more. If the level still hasn't fallen, this color isn't
// being used.
pub fn Wear.pages_left(self, level: Level, pages_at_level: Int, rated: RatedPages) -> Int {
  whole = @measured_yield else rated
  most_unseen = whole * max(@step else 0, least_unseen) / 100
  max(whole * level / 100 - min(pages_at_level, most_unseen), 0)
}

// ## When to find another cartridge

// Whether a level is only this high because a cartridge that had run low has been shaken.
pub fn looks_shaken(had_run_low: Bool, level: Level) -> Bool {
  had_run_low and nearly_empty < level <= highest_when_shaken
}

// A printer's own warning comes at 10 to 25 points, which in a quiet printer is months too early.
// So unless a cartridge has run low, which shaking doesn't undo, this goes by the date. Once one is
// needed it stays so until the forecast has doubled, or a quiet day would withdraw an order that
// the next day raises again.
pub fn is_running_out(
  level: Level,
  is_shaken: Bool,
  time_left: Duration?,
  was_running_out: Bool,
) -> Bool {
  claim if level <= 5 or is_shaken or (time_left is some(left) and left <= 336h) { result }
  claim if result and level > 5 and not is_shaken { time_left is some(left) and left <= 672h }

  notice = if was_running_out { day * 28 } else { day * 14 }
  level <= nearly_empty or is_shaken or (time_left is some(left) and left <= notice)
}
