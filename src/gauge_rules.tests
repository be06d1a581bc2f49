test "a busy printer whose cartridges run dry, or go early, is ordinary and is counted exactly" {
  stretches = [
    Stretch { printed: 370, replaced_at: none, level: 0 },
    Stretch { printed: 370, replaced_at: 0, level: 63 },
    Stretch { printed: 750, replaced_at: none, level: 38 },
    Stretch { printed: 1110, replaced_at: 38, level: 63 },
  ]
  expect not miscounts(37, stretches, 3000)
}
