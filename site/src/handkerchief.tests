import ./census { Census }
import ./pendulum { usual_friction }
import ./presets { Preset }
import ./square { whole_table }

fn triangle() -> Field { Field(Preset.triangle.layout(), usual_friction) }

test "bobs are laid down at rest on their starting points" {
  patch = Square { center: vec2(1, -2).to_f64(), width: 0.5 }
  cloth = Handkerchief(patch)
  for (column, row) in [(0, 0), (319, 0), (40, 319)] {
    bob = cloth.bobs.at(column, row)
    expect (bob.at.to_f64() - patch.starting_point(column, row)).length() < 1e-6
    expect bob == Bob { at: bob.at }
  }
}

test "neighbors start apart even in the narrowest square, at the table's edge" {
  cloth = Handkerchief(Square { center: vec2(9, 9).to_f64(), width: 0.0 }.fitted())
  for k in 1..320 {
    expect cloth.bobs.at(k, 0).at.x > cloth.bobs.at(k - 1, 0).at.x
  }
}

test "each bob swings just as it would alone" {
  var cloth = Handkerchief(whole_table)
  var alone = cloth.bobs.at(30, 200)
  for step in [2, 5, 3] { cloth.swing_to(u32(step), triangle()) }
  for _ in 0..5 { alone.swing(triangle()) }
  expect cloth.bobs.at(30, 200) == alone
  expect Census.of(cloth.fates().items()) == Census.all_swinging(102_400)
}
