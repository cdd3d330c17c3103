import ./census { Census }
import ./samples { triangle }
import ./square { whole_table }

test "bobs are laid down at rest on their starting points" {
  patch = Square { center: vec2(1, -2).to_f64(), width: 0.5 }
  cloth = Handkerchief(patch)
  for (column, row) in [(0, 0), (319, 0), (40, 319)] {
    bob = cloth.bobs.at(column, row)
    expect (bob.at.to_f64() - patch.starting_point(column, row)).length() < 1e-6
    expect bob == Bob { at: bob.at }
  }
}

test "neighbors start apart even in the narrowest square, at the table's edge" {
  cloth = Handkerchief(Square { center: vec2(9, 9).to_f64(), width: 0.0 }.fitted())
  for k in 1..320 {
    expect cloth.bobs.at(k, 0).at.x > cloth.bobs.at(k - 1, 0).at.x
  }
}

test "each bob swings just as it would alone" {
  var cloth = Handkerchief(whole_table)
  var alone = cloth.bobs.at(30, 200)
  for step in [2, 5, 3] { cloth.swing_to(u32(step), triangle().field) }
  for _ in 0..5 { alone.swing(triangle().field) }
  expect cloth.bobs.at(30, 200) == alone
  expect Census.of(cloth.fates().items(), 3) == Census.all_swinging(102_400, 3)
}

test "a cloth that lies on a magnet settles on its 75th step, however the steps are dealt out" {
  set_time_limit(2m)
  var cloth = Handkerchief(Square { center: vec2(0.85, 0.49).to_f64(), width: 0.02 })
  for step in [1, 1, 40, 74] { cloth.swing_to(u32(step), triangle().field) }
  expect cloth.fates().items().all(one => one == :lingering(1, 74))
  cloth.swing_to(75, triangle().field)
  expect cloth.fates().items().all(one => one == :settled(1))
}

test "each bob's fate is read back once, in rows" {
  var cloth = Handkerchief(whole_table)
  (odd_column, odd_row) = each((0, 0), (319, 2), (7, 319))
  cloth.bobs.update((column, row, edit bob) => {
    if column == odd_column and row == odd_row { bob.fate = :settled(2) }
  })

  var expected = List.filled(102_400, Fate.roaming)
  expected[odd_row * 320 + odd_column] = :settled(2)
  expect cloth.fates().items() == expected
}

test "a long stride takes exactly its steps" {
  set_time_limit(2m)
  var cloth = Handkerchief(whole_table)
  var alone = cloth.bobs.at(30, 200)
  cloth.swing_to(203, triangle().field)
  for _ in 0..203 { alone.swing(triangle().field) }
  expect cloth.bobs.at(30, 200) == alone and alone.steps == 203
}
