// A square that's all Coral, but for these starts.
fn coral_but(others: [(Int, Int, Fate)]) -> List<Fate> {
  var fates = List.filled(102_400, Fate.settled(0))
  for (column, row, fate) in others { fates[row * 320 + column] = fate }
  fates
}

fn counts(fates: [Fate], slip: Slip) -> (Size, Size, Size) {
  verdicts = Verdicts.of(fates, slip)
  (verdicts.matters, verdicts.safe, verdicts.not_known)
}

test "a slip matters for an odd start and for its partners, of which it has fewer near an edge" {
  slip = each(Slip.all)
  odd = each(Fate.settled(1), Fate.caught)
  expect counts(coral_but([(100, 200, odd)]), slip) == (5, 102_395, 0)
  expect counts(coral_but([(319, 200, odd)]), slip) == (4, 102_396, 0)
  expect counts(coral_but([(slip.stitches - 1, 320 - slip.stitches, odd)]), slip) == (3, 102_397, 0)
  expect counts(coral_but([(slip.stitches, 319 - slip.stitches, odd)]), slip) == (5, 102_395, 0)
}

test "a bob that has no ending leaves itself and its partners not known" {
  unended = each(Fate.roaming, Fate.lingering(0, 74), Fate.lingering(1, 1))
  expect counts(coral_but([(100, 200, unended)]), :four) == (0, 102_395, 5)
  expect counts(List.filled(102_400, unended), :four) == (0, 0, 102_400)
}

test "one partner that ends differently is enough, even if another has no ending yet" {
  fates = coral_but([(100, 200, :settled(1)), (100 + each(-2, 2), 200, :roaming)])
  expect counts(fates, :two) == (4, 102_392, 4)
}

test "caught bobs all have the same ending" {
  expect counts(List.filled(102_400, Fate.caught), :sixteen) == (0, 102_400, 0)
}

test "in stripes two stitches wide, a slip of four stitches or more is safe" {
  stripes = List.filled_by(102_400, k => Fate.settled(u32(k % 4 / 2)))
  expect Slip.all.map(slip => Verdicts.of(stripes, slip).percent_that_matter())
    == [99.375, 100.0, 0.0, 0.0, 0.0]
}
