test "starting points are in the middles of their stitches, in rows from the top left" {
  patch = Square { center: vec2(1.0, -1.0), width: 0.32 }
  expect (patch.starting_point(0, 319) - vec2(0.8405, -0.8405)).length() < 1e-12
  expect patch.contains(vec2(1.15, -0.85)) and not patch.contains(vec2(1.0, -1.17))
}

test "a square that hangs over the edge is slid back onto the table" {
  fitted = Square { center: vec2(9.0, -0.5), width: 0.8 }.fitted()
  expect fitted == Square { center: vec2(2.0, -0.5), width: 0.8 }
}

test "a square is magnified from 1 to 4,096 times" {
  expect Square { center: vec2(1.0, 1.0), width: 99.0 }.fitted() == whole_table
  expect Square { center: vec2(1.0, 1.0), width: 0.0 }.fitted().magnification() == 4096.0
}
