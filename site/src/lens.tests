import shading { vec2 }

test "the square in view is centered, and fills most of the picture's shorter side" {
  wide = Lens(Square { center: vec2(1, 1).to_f64(), width: 2.0 }, vec2(400, 200))
  expect wide.to_picture(vec2(0, 2)) == vec2(110, 190)
  expect wide.to_table(vec2(110, 190)) == vec2(0, 2)
}
