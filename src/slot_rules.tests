import ./toner { Level }

fn idle_at(level: Level?) -> News {
  at = Moment.epoch()
  sample = Sample { level, printed: 0, rated: 3000 }
  News { sample, pace: Pace.starting(at), at, came_in_at: at }
}

test "an idle printer's cartridge stays running out while it's taken out and shaken" {
  later = [idle_at(0), idle_at(25), idle_at(none), idle_at(6)]
  expect not is_misled_by_shaking(Slot {}, each(Color.all), idle_at(5), later)
}
