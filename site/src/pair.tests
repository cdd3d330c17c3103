import vectors { vec2 }
import ./pendulum { usual_friction }
import ./presets { Preset }
import ./square { whole_table }

fn pair_at(point: Point) -> Pair {
  Pair(whole_table, point, Field(Preset.triangle.layout(), usual_friction))
}

test "neighbors beside a magnet end up together" {
  expect pair_at(vec2(0.1, -0.7)).story() == "Two bobs start 1.5 mm apart. Both end at Coral."
}

test "neighbors on either side of the line of symmetry part ways" {
  parted = pair_at(vec2(-0.001, -1.5))
  expect parted.story() == "Two bobs start 1.5 mm apart. One ends at Gold, and the other at Teal."
  expect parted.first.at(9999).x > 0.6 and parted.second.at(9999).x < -0.6
}
