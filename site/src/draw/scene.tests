import shading { vec2 }
import ../samples { patch }
import ../square { whole_table }

test "a map is drawn unless a finer one fills the whole picture" {
  var lesson = Lesson()
  for width in [2.4, 1.2, 0.6] { lesson.release(patch(width)) }

  // The picture is half as wide again as the square in view.
  (width, widest) = each((4.8, 0), (1.7, 0), (1.6, 1), (0.6, 2), (0.01, 3))
  lens = Lens(patch(width), each(vec2(960, 720), vec2(720, 960)))
  expect Scene(lesson, lens, 1).maps.map(layer => layer.release.id) == [0, 1, 2, 3][widest..]
}

test "the finest map is in front, unless a wider one is being measured" {
  var lesson = Lesson()
  for width in [2.4, 1.2] { lesson.release(patch(width)) }
  lesson.choose(1)
  lens = Lens(whole_table, vec2(960, 720))
  plain = Scene(lesson, lens, 0.5)
  expect plain.maps.map(layer => layer.light) == [0.5, 0.5, 1] and plain.outlines.is_empty()
  expect plain.maps.all(layer => layer.measured is none) and plain.chosen.id == 1

  lesson.measure(true, :four)
  measuring = Scene(lesson, lens, 0.5)
  expect measuring.maps.map(layer => layer.light) == [0.5, 1] and measuring.outlines == [patch(1.2)]
  expect measuring.maps.map(layer => layer.measured) == [none, some(:four)]
}
