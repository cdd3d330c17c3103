import shading { random }
import vectors { vec2 }
import ./fate { Fate }
import ./handkerchief { Handkerchief }
import ./pendulum { Friction }
import ./samples { either_side, rig_of, triangle }
import ./square { least_width, whole_table }

fn pair_at(point: Point) -> Pair { Pair(whole_table, point, triangle().field) }

test "neighbors beside a magnet end up together" {
  expect pair_at(vec2(0.1, -0.7)).story() == "Two bobs start 1.5 mm apart. Both end at Coral."
}

test "neighbors on either side of the line of symmetry part ways" {
  parted = pair_at(vec2(-0.001, -1.5))
  expect parted.story() == "Two bobs start 1.5 mm apart. One ends at Gold, and the other at Teal."
  expect parted.first.at(9999).x > 0.6 and parted.second.at(9999).x < -0.6
}

test "neighbors that dawdle in the middle are traced to the magnet where they end" {
  dawdlers = Pair(whole_table, vec2(0.05, 0.5), rig_of(either_side(195)).field)
  expect dawdlers.story() == "Two bobs start 1.5 mm apart. Both end at Coral."
}

type Reach = Int where 185 <= it <= 200

test "a traced bob that's said to end between the magnets would stay there" (
  reach_mm: Reach,
  friction: Friction,
  seed: u32,
) {
  set_time_limit(2m)
  field = rig_of(either_side(reach_mm), friction: friction).field
  start = vec2(random(Int(seed)) * 0.1, random(Int(seed) + 1) * 2).to_f64()
  traced = Pair(whole_table, start, field)
  if traced.story().contains("Both end between the magnets") {
    var twin = Bob { at: traced.first.at(0) }
    for _ in 0..40_000 { twin.swing(field) }
    expect twin.at.length() < 1 and twin.fate == :caught
  }
}

test "a pair is said to end between the magnets only if it's caught there" {
  expect Pair(whole_table, vec2(0.0, 0.5), rig_of(either_side(200)).field).story()
    == "Two bobs start 1.5 mm apart. Both end between the magnets."

  // These start so near the line of symmetry that they take minutes to slide off it.
  tiny = Square { center: vec2(0.0, 0.1), width: 0.01 }
  expect Pair(tiny, tiny.center, rig_of(either_side(195), friction: 30).field).story()
    == "Two bobs start 3.1 µm apart. It would take too long to follow both to the end."
}

test "bobs in a hollow that's too shallow to tell aren't said to end between the magnets" {
  field = rig_of(either_side(each(196, 197))).field
  expect field.hollow is none
  expect Pair(whole_table, vec2(0.0, 0.5), field).story()
    == "Two bobs start 1.5 mm apart. It would take too long to follow both to the end."
}

test "in the finest square, a traced bob ends at the magnet that paints its stitch" {
  finest = Square { center: vec2(-1.7553955078125, 0.9744873046875), width: least_width }
  field = triangle().field
  var painter = Handkerchief(finest).bobs.at(31, 166)
  for _ in 0..4500 { painter.swing(field) }
  traced = Pair(finest, finest.starting_point(31, 166), field).first
  expect traced.magnet() == painter.fate.resting_place() and traced.magnet() is not none
}

test "in any square, the traced bobs start exactly where the map's own bobs do" (seed: u32) {
  set_time_limit(2m)
  draw = List.filled_by(5, k => F64(random(Int(seed) + k)))
  patch = Square {
    center: (vec2(draw[0], draw[1]) - 0.5) * 4.8,
    width: least_width * (4096.0).pow(draw[2]),
  }.fitted()

  (column, row) =
    ((draw[3] * 319.0).to_int_clamped(0, 318), (draw[4] * 320.0).to_int_clamped(0, 319))
  traced = Pair(patch, patch.starting_point(column, row), triangle().field)
  bobs = Handkerchief(patch).bobs
  expect traced.first.at(0) == bobs.at(column, row).at
  expect traced.second.at(0) == bobs.at(column + 1, row).at
}

// How many stitches across and down the second bob starts from the first.
fn offset_of(pair: Pair) -> (Int, Int) {
  stitches = (pair.second.at(0) - pair.first.at(0)).to_f64() / whole_table.spacing()
  (stitches.x.round().to_int_clamped(), stitches.y.round().to_int_clamped())
}

test "the second bob is the first partner that ends differently, or else the first partner" (
  slip: Slip,
  seed: u32,
) {
  set_time_limit(2m)
  field = triangle().field

  // More than a third of these are on an edge.
  (column, row) =
    whole_table.stitch_at(vec2(random(Int(seed)) - 0.5, random(Int(seed) + 1) - 0.5).to_f64() * 6.0)
  start = whole_table.starting_point(column, row)
  own = pair_at(start).first.ending
  gap = slip.stitches
  inside = [(gap, 0), (-gap, 0), (0, -gap), (0, gap)].filter(
    ((x, y)) => column + x is 0..=319 and row + y is 0..=319
  )
  differing = inside.filter(
    ((x, y)) => pair_at(whole_table.starting_point(column + x, row + y)).first.ending != own
  )
  traced = Pair.across(slip, whole_table, start, field)
  expect traced.first.at(0) == start.to_f32() and offset_of(traced) == (differing + inside)[0]
}

// Each of these starts is the last one in its row that reaches Gold, on the way in to the hollow.
test "a caught partner ends differently, but one that's given up on doesn't" {
  (reach_mm, column, on_its_left, outcome) = each(
    (200, 186, Fate.caught.ending(), "One ends at Gold, and the other between the magnets."),
    (197, 175, none, "Both end at Gold."),
  )
  field = rig_of(either_side(reach_mm)).field
  expect Trace(whole_table.starting_point(column - 1, 160), field).ending == on_its_left
  expect Pair.across(:one, whole_table, whole_table.starting_point(column, 160), field).story()
    == "Two bobs start 1.5 mm apart. {outcome}"
}
