import vectors { vec2 }

test "a zoom keeps the point under the pointer where it is" {
  var camera = Camera()
  camera.drag(vec2(0.0, 0.0), vec2(1.2, -2.4), 2.0)
  expect camera.in_view == Square { center: vec2(0.6, -1.2), width: 2.4 }
}

test "the table can't be dragged out of view" {
  var camera = Camera()
  camera.drag(vec2(50.0, 0.5), vec2(0.0, 0.0), 2.0)
  expect camera.in_view == Square { center: vec2(-1.2, -0.5), width: 2.4 }
  camera.drag(vec2(0.0, 0.0), vec2(1.0, 1.0), 0.0)
  expect camera.in_view == whole_table
}

test "a glide in to a tiny square and out again never loses sight of it" {
  tiny = Square { center: vec2(-2.0, 1.0), width: least_width }
  var camera = Camera()
  for goal in [tiny, whole_table] {
    for _ in 0..300 {
      before = camera.in_view.width
      camera.glide(goal, 1.0 / 60.0)
      expect camera.in_view.contains(tiny.center) and 0.9 < camera.in_view.width / before < 1.1
    }

    expect 0.99 < camera.in_view.width / goal.width < 1.01
  }
}
