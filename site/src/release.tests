fn run_for(edit release: Release, seconds: Int) {
  for _ in 0..seconds * 50 { release.advance(0.02) }
}

test "a release is held still at first, then swings, and at last stops" {
  var release = Release(square.whole_table)
  run_for(edit release, 1)
  expect release.steps_due() == 0
  run_for(edit release, 1)
  expect 10 < release.steps_due() < 20
  run_for(edit release, 60)
  expect release.steps_due() == 4500
}
