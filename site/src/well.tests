import shading { vec2 }

fn well_of(potential: fn(Vec2) -> F32) -> Well {
  Well.around(vec2(1, 2), 0.25, at => potential(at - vec2(1, 2)))
}

test "a tilted bowl holds a bob up to its lowest edge" {
  downhill = direction(each(0.0, 1.0, 2.5, 4.0, 5.5))
  bowl = well_of(at => 16 * at.length_squared() - at.dot(downhill))
  expect bowl.holds(vec2(0, 0.25), 0.749)
  expect not bowl.holds(vec2(0, 0), 0.75) and not bowl.holds(vec2(0, 0.26), 0)
}

test "a well ends at its crest, if the ground falls away beyond that" {
  crater = well_of(at => -(at.length() - 0.2).abs())
  expect crater.holds(vec2(0.19, 0), -0.01) and not crater.holds(vec2(0.21, 0), -0.01)
}

test "a slope holds nothing, however gentle it is" {
  ledge = well_of(at => at.x * 0.001)
  x = F32(each(-25..=25)) / 100
  expect not ledge.holds(vec2(x, 0), x * 0.001)
}
