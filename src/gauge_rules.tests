test "a busy printer whose cartridges run dry, or go early, is ordinary and is counted exactly" {
  stretches = [
    Stretch { printed: 370, replaced_at: none, level: 0 },
    Stretch { printed: 370, replaced_at: 0, level: 63 },
    Stretch { printed: 750, replaced_at: none, level: 38 },
    Stretch { printed: 1110, replaced_at: 38, level: 63 },
  ]
  expect not miscounts(37, stretches, 3000)
}

test "a cartridge that's put back after a new one is only counted if it reads as new" {
  (level, is_counted) = each((75, false), (98, true))
  seen = [(75, 0), (40, 0), (100, 900), (10, 2700), (level, 20)].map(((shown, printed)) => Sample {
    level: Level.of(shown),
    printed,
    rated: 3000,
  })

  expect counts_late_return(Gauge {}.after(seen[0]), seen[1], seen[2..4], seen[4]) == is_counted
}
