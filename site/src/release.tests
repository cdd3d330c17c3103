fn run_for(edit release: Release, seconds: Int) {
  for _ in 0..seconds * 50 { release.advance(0.02) }
}

test "a release is held still at first, then swings, and at last stops" {
  var release = Release(0, square.whole_table)
  run_for(edit release, 1)
  expect release.steps_due() == 0
  run_for(edit release, 1)
  expect 8 < release.steps_due() < 12
  run_for(edit release, 60)
  expect release.steps_due() == 4500 and release.is_over()
}

test "a release is over soon after its last bob settles" {
  var release = Release(0, square.whole_table)
  run_for(edit release, 15)
  release.record(List.filled(bob_count, Fate.settled(0)))
  run_for(edit release, 1)
  expect not release.is_over()
  run_for(edit release, 1)
  expect release.is_over()
}
