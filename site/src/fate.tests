fn stay(start: Fate, magnet: MagnetId, steps: Int) -> Fate {
  var fate = start
  for _ in 0..steps { fate = fate.after(magnet) }
  fate
}

test "a bob settles on its 75th calm step, and not before" {
  expect stay(:roaming, 2, 74).resting_place() is none
  expect stay(:roaming, 2, 75).resting_place() == some(2)
}

test "one restless step starts the count again" {
  disturbed = stay(:roaming, 2, 74).after(none)
  expect stay(disturbed, 2, 74).resting_place() is none
}

test "time spent at one magnet doesn't count toward another" {
  expect stay(stay(:roaming, 0, 74), 1, 74).resting_place() is none
  expect stay(stay(:roaming, 0, 74), 1, 75).resting_place() == some(1)
}
