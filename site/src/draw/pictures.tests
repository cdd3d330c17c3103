import ../samples { patch }

test "a map is drawn unless a finer one fills the whole picture" {
  var lesson = Lesson()
  for width in [2.4, 1.2, 0.6] { lesson.release(patch(width)) }

  // The picture is half as wide again as the square in view.
  (width, widest) = each((4.8, 0), (1.7, 0), (1.6, 1), (0.6, 2), (0.01, 3))
  lens = Lens(patch(width), each(vec2(960, 720), vec2(720, 960)))
  expect uncovered(lesson.releases(), lens).map(one => one.id) == [0, 1, 2, 3][widest..]
}
