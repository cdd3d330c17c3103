test "a bob that only lingers at a magnet still counts as swinging" {
  census = Census.of([:settled(2), :roaming, :lingering(1, 74), :settled(0), :settled(2)], 6)
  expect (census.released, census.swinging) == (5, 2)
  expect census.tallies == [1, 0, 2, 0, 0, 0]
  expect census.settled_share() == 0.6
}

test "nothing has settled in an empty release, or in a fresh one" {
  expect Census.of([], 3).settled_share() == 0.0
  expect Census.all_swinging(9, 3) == Census.of(List.filled(9, Fate.roaming), 3)
}

test "there's one tally for each magnet on the table" {
  expect Census.of([:settled(2)], 3).tallies == [0, 0, 1]
  expect Census.all_swinging(9, 2).tallies == [0, 0]
}

test "caught bobs are counted among the swinging ones" {
  census = Census.of([:caught, :roaming, :settled(1), :caught, :lingering(0, 3)], 2)
  expect (census.swinging, census.caught) == (4, 2) and census.tallies == [0, 1]
}
