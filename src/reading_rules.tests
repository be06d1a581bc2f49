fn report(minute: Int, page_count: PageCount, level: Level?) -> Report {
  Report { taken_at: Moment.epoch() + 1m * minute, page_count, level }
}

test "a reinsertion isn't recorded, despite a late reading and a reset counter" {
  away = [report(2, 5000, 0), report(0, 9000, 100), report(1, 5000, 4), report(3, 0, none)]
  expect not records_reinsertion(Memory {}, report(1, 5000, 60), away, report(4, 900, 84), 3000)
}

test "one that may have run dry is recorded if it comes back full" {
  (pages, is_recorded) = each((999, false), (1000, true))
  (seen, back) = (report(0, 0, 100), report(2, pages, 100))
  expect records_reinsertion(Memory {}, seen, [report(1, pages, 0)], back, 3000) == is_recorded
}

test "a return from a swap is only recorded if it reads as new" {
  (level, is_recorded) = each((80, false), (95, true))
  var memory = Memory {}
  _ = memory.judge(report(0, 0, 80), 3000)
  (seen, back) = (report(1, 2000, 80), report(5, 2000, level))
  away = [report(2, 2000, 0), report(3, 2000, 20), report(4, 2000, 50)]
  expect records_return(memory, seen, away, back, 3000) == is_recorded
}

test "a counter that reads 0 once adds just the pages that were printed" {
  (seen, back) = (report(0, 50_015, 91), report(2, 50_045, 90))
  expect pages_over_fall(Memory {}, seen, report(1, 0, 90), back) == 30
}
