fn stay(start: Fate, magnet: MagnetId, steps: Int) -> Fate {
  var fate = start
  for _ in 0..steps { fate = fate.after(:calm(magnet)) }
  fate
}

test "a bob settles on its 75th calm step, and not before" {
  expect stay(:roaming, 2, 74).resting_place() is none
  expect stay(:roaming, 2, 75).resting_place() == some(2)
}

test "one restless step starts the count again" {
  disturbed = stay(:roaming, 2, 74).after(:free)
  expect stay(disturbed, 2, 74).resting_place() is none
}

test "time spent at one magnet doesn't count toward another" {
  expect stay(stay(:roaming, 0, 74), 1, 74).resting_place() is none
  expect stay(stay(:roaming, 0, 74), 1, 75).resting_place() == some(1)
}

test "a bob is caught at its first confined step, and is never assigned after that" {
  caught = stay(:roaming, 2, each(0, 74)).after(:confined)
  expect caught == :caught and stay(caught.after(:free), 2, 75) == :caught
}
