// Plays readings of (level, pages since the last) for a cartridge that's rated for 3,000 pages, and
// returns the positions of those that count as replacements.
fn replacements(readings: [(Level?, PageCount)]) -> List<Int> {
  var gauge = Gauge {}, found = List<Int>()
  for at, (level, printed) in readings {
    sample = Sample { level, printed, rated: 3000 }
    if gauge.is_replaced_by(sample) { found.push(at) }
    gauge = gauge.after(sample)
  }

  found
}

test "a jump to nearly full is a replacement" {
  expect replacements([(100, 0), (8, 2700), (100, 5), (3, 2900), (0, 90), (97, 60)]) == [2, 5]
  expect replacements([(45, 0), (70, 0)]) == [1]
  expect replacements([(75, 0), (none, 0), (100, 0)]) == [2]
}

test "a jump to under 70 goes by the pages since the reading just before" {
  away = each(0, none)
  expect replacements([(2, 0), (away, 0), (62, 380)]) == [2]
  expect replacements([(2, 0), (away, 9000), (62, 379)]) == []
  expect replacements([(2, 0), (2, 9000), (62, 379)]) == []
}

test "a level under 70 isn't a replacement if there has been no level above 0" {
  expect replacements([(each(0, none), 0), (62, 750)]) == []
}

test "a level under 70 is new if it's 25 over the cartridge that was set aside" {
  swapped: List<(Level?, PageCount)> = [(40, 0), (10, 0), (3, 200)]
  expect replacements(swapped + [(64, 750)]) == []
  expect replacements(swapped + [(65, 750), (3, 1800), (40, 1800)]) == [3, 5]
}

test "a new cartridge that's first seen under 70 counts once, however it goes in and out" {
  expect replacements([(2, 0), (62, 750), (2, 0), (60, 750), (0, 750), (60, 750)]) == [1]
}

test "a fall that the pages at its level explain isn't a swap, so a jump to under 70 then counts" {
  expect replacements([(2, 0), (62, 750), (0, 750), (62, 750), (2, 0), (60, 750)]) == [1, 5]
}

test "the first level that's seen isn't a replacement" {
  expect replacements([(100, 0)]) == []
  expect replacements([(none, 0), (100, 0)]) == []
}

test "a cartridge that's taken out and put back isn't a replacement" {
  (level, away) = (each(1..=100), each(0, none))
  expect replacements([(level, 0), (away, 0), (away, 9000), (level, 0)]) == []
}

test "a shaken cartridge isn't a replacement, and doesn't hide the next one" {
  expect replacements([(4, 0), (0, 0), (35, 0), (2, 100), (100, 0)]) == [4]
  expect replacements([(76, 0), (100, 0)]) == []
  expect replacements([(5, 0), (69, 0)]) == []
}

test "a new cartridge counts once, however often it's swapped with the old one" {
  swaps: List<(Level?, PageCount)> = [
    (10, 0),
    (100, 0),
    (10, 20),
    (0, 300),
    (100, 0),
    (9, 0),
    (99, 0),
  ]
  expect replacements(swaps) == [1]
  expect replacements(swaps + [(5, 2800), (100, 0)]) == [1, 8]
}

test "a cartridge that's fuller than the one set aside is new" {
  expect replacements([(60, 0), (10, 0), (100, 0), (5, 2800), (85, 0)]) == [2, 4]
  expect replacements([(60, 0), (10, 0), (100, 0), (5, 2800), (80, 0)]) == [2]
}

test "a gauge that moves in big steps isn't taken for a swap" {
  expect replacements([(100, 0), (100, 2600), (10, 1), (100, 0)]) == [3]
}

test "a cartridge whose level had stood still isn't new when it's swapped back" {
  (away, printed) = (each(80, 0, none), each(0, 1, 199))
  swapped: List<(Level?, PageCount)> = [(80, 0), (80, 2000), (away, 0), (20, 599), (15, 400)]
  expect replacements(swapped + [(80, printed)]) == []
  expect replacements(swapped + [(80, printed), (5, 2200), (80, 0)]) == [7]
}

test "after a fall that may have been a step, a level that a new cartridge would show counts" {
  fallen: List<(Level?, PageCount)> = [(80, 0), (80, 2000), (20, 0)]
  expect replacements(fallen + [(94, 0)]) == []
  expect replacements(fallen + [(95, 0)]) == [3]
  expect replacements(fallen + [(80, 200)]) == [3]
}

test "a swapped-out cartridge is expected until one rise ends no more than 10 below it" {
  swapped: List<(Level?, PageCount)> = [(90, 0), (20, 0)]
  next: List<(Level?, PageCount)> = [(5, 2700), (90, 0)]
  expect replacements(swapped + [(80, 0)] + next) == [4]
  expect replacements(swapped + [(79, 0)] + next) == []
  expect replacements(swapped + [(66, 0), (90, 0)] + next) == []
}

test "a cartridge that may have been swapped out is still expected after a new one" {
  renewed: List<(Level?, PageCount)> = [(60, 0), (60, 2000), (20, 0), (100, 0), (5, 2800)]
  expect replacements(renewed + [(84, 159)]) == [3]
  expect replacements(renewed + [(84, 160)]) == [3, 5]
  expect replacements(renewed + [(85, 0)]) == [3, 5]
}

test "a full cartridge after one that ran dry unseen is a replacement" {
  expect replacements([(100, 0), (0, 3000), (100, 0)]) == [2]
  expect replacements([(0, 0), (100, 0)]) == [1]

  // It was only out, and had been used since it was last seen.
  expect replacements([(100, 0), (0, 1000), (70, 0)]) == []
  expect replacements([(100, 0), (0, 999), (100, 0)]) == []
}
