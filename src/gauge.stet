// Tells from the levels that a printer reports for one color when its cartridge was replaced.
//
// Not every jump is a new cartridge. One that's taken out reads 0, one that's shaken reads higher
// than it did, and one that's swapped for an emptier one may come back. So a Gauge remembers the
// levels of the cartridges that could come back, and only one that's fuller than those is new.
import sql { Row }
import ./toner { Level, PageCount, RatedPages }

// A rise of less than this many points is the same cartridge, shaken or misread.
pub const jump = 25

// A cartridge that's put back may read this many points lower than it did.
const drift = 10

// A new cartridge reads at least this, unless enough was printed to bring it lower.
const nearly_full = 70

// A cartridge that has printed a good part of its pages no longer reads this.
const full = 95

// Printing is taken to use toner at most this many times as fast as the cartridge's rating says.
const heaviest_use = 3

// What one reading says about one color. `printed` counts the pages since the reading before.
pub data Sample { level: Level?, printed: PageCount, rated: RatedPages }

// Whether a cartridge that went in full since the reading before could show this level.
pub spec fn Sample.reads_as_new(self) -> Bool {
  @level is some(level) and (level >= 95 or @printed * 300 >= (100 - level) * @rated)
}

pub type State =
  | showing  // The last reading had a level above 0.
  | out      // It had no level, or a 0 that may only mean that the cartridge is out of the printer.
  | dry      // The cartridge is believed to be used up.

pub State is Row

pub data Gauge {
  state: State = :out,
  level: Level = 0,         // The last level above 0, or 0 if there has never been one.
  pages_at_level: Int = 0,  // The pages that were printed since that level was first shown.

  // The level of a cartridge that was surely swapped for an emptier one, or 0. Not even a level
  // that reads as new counts unless it's fuller, so this is forgotten at any sign that it's back.
  surely_swapped_out: Level = 0,

  // The level of the fullest that was or may have been swapped out, or 0. If earlier pages explain
  // a fall, it may only have been a gauge's big step. So this doesn't hold back a level that reads
  // as new, and is kept until a rise looks like that very cartridge's return.
  expected_back: Level = 0,
}

pub Gauge is Row {
  surely_swapped_out as "set_aside"
  expected_back as "maybe_set_aside"
}

// Whether printing that many pages could have lowered the level by `fall` points.
fn explains(pages: Int, fall: Int, rated: RatedPages) -> Bool {
  pages >= (fall * rated).ceil_div(100 * heaviest_use)
}

pub fn Gauge.is_replaced_by(self, sample: Sample) -> Bool {
  // A level under 70 never counts unless enough was printed to bring a full cartridge down to it.
  claim if result {
    sample.level is some(level)
      and (level >= 70 or sample.printed * 300 >= (100 - level) * sample.rated)
  }

  // If enough was, it has to be 25 over the last level and any cartridge surely swapped out.
  claim if sample.level is some(level)
      and level < 70
      and sample.printed * 300 >= (100 - level) * sample.rated {
    result == (@level > 0 and level >= max(@level, @surely_swapped_out) + 25)
  }

  // So has a level of 70 or more. If it's lower than a full cartridge would be by now, it also has
  // to be 25 over any that's expected back.
  claim if sample.level is some(level) and level >= 70 and @level > 0 and level >= @level + 25 {
    result
      == (level >= @surely_swapped_out + 25
        and (sample.reads_as_new() or level >= @expected_back + 25))
  }

  // Without such a jump, only 95 or more counts, and only after a cartridge has run dry.
  claim if sample.level is some(level) and (@level == 0 or level < @level + 25) {
    result == (@state == :dry and level >= 95 and level >= @surely_swapped_out + 25)
  }

  level = sample.level else return false
  has_jumped = (@level > 0 and level >= @level + jump) or (@state == :dry and level >= full)
  reads_as_new = level >= full or explains(sample.printed, 100 - level, sample.rated)
  is_too_full_to_be_old = level >= nearly_full and level >= @expected_back + jump
  has_jumped and (reads_as_new or is_too_full_to_be_old) and level >= @surely_swapped_out + jump
}

// Whether the level has jumped without a replacement. It may still be a new cartridge's.
pub fn Gauge.is_unexplained_rise(self, sample: Sample) -> Bool {
  @level > 0
    and sample.level is some(level)
    and level >= @level + jump
    and not @is_replaced_by(sample)
}

pub fn Gauge.after(self, sample: Sample) -> Gauge {
  pages_at_level = @pages_at_level + sample.printed
  level = sample.level
    else return Gauge { ..self, state: if @state == :dry { :dry } else { :out }, pages_at_level }

  if level == 0 {
    return Gauge { ..self, state: if @has_run_dry(sample) { :dry } else { :out }, pages_at_level }
  }

  Gauge {
    state: :showing,
    level,
    pages_at_level: if level == @level and not @is_replaced_by(sample) {
      pages_at_level
    } else {
      0
    },
    surely_swapped_out: @surely_swapped_out_after(level, pages_at_level, sample.rated),
    expected_back: @expected_back_after(level, sample),
  }
}

// Whether the sample is of a different cartridge than the last level was, be it new or not.
pub fn Gauge.shows_another_cartridge(self, sample: Sample) -> Bool {
  next = @after(sample)
  @is_replaced_by(sample)
    or next.surely_swapped_out != @surely_swapped_out
    or next.level >= @level + jump
    or (@level == 0 and next.level > 0)
}

// Whether the pages printed since the last level could have used it up.
pub fn Gauge.may_be_used_up(self, rated: RatedPages) -> Bool {
  explains(@pages_at_level, @level, rated)
}

// Whether a 0 is sure enough that a full cartridge after it must be new.
// Only the pages since the reading just before count, because a color printer can print any number
// in black without using its cyan, or with its cyan out.
fn Gauge.has_run_dry(self, sample: Sample) -> Bool {
  if @state == :dry or @level == 0 { return true }
  @state == :showing and explains(sample.printed, @level, sample.rated)
}

// Whether `level` is a big fall that those pages don't explain.
fn Gauge.is_swapped_for(self, level: Level, pages: Int, rated: RatedPages) -> Bool {
  fall = @level - level
  fall >= jump and not explains(pages, fall, rated)
}

fn Gauge.surely_swapped_out_after(self, level: Level, pages: Int, rated: RatedPages) -> Level {
  if @is_swapped_for(level, pages, rated) { return max(@surely_swapped_out, @level) }

  may_be_back =
    level >= @surely_swapped_out or (level >= @level + jump and level + jump > @surely_swapped_out)
  if may_be_back { 0 } else { @surely_swapped_out }
}

fn Gauge.expected_back_after(self, level: Level, sample: Sample) -> Level {
  // Builds from before the step add_slot_maybe_set_aside only saved a sure swap, and left
  // `expected_back` at 0.
  expected = max(@expected_back, @surely_swapped_out)
  if @is_swapped_for(level, sample.printed, sample.rated) { return max(expected, @level) }

  is_back = @is_unexplained_rise(sample) and level >= expected - drift
  if is_back { 0 } else { expected }
}
