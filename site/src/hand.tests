// The canvas is of a size that makes each pixel a millimeter of the whole table.
fn at(x_mm: F64, y_mm: F64, id: Int = 0) -> PointerEvent {
  PointerEvent {
    x: 400.0 + x_mm,
    y: 800.0 / 3.0 + y_mm,
    width: 800.0,
    height: 1600.0 / 3.0,
    id,
    touch: id > 0,
  }
}

test "a magnet follows the pointer, and the bobs wait until it's let go" {
  var hand = Hand(), lesson = Lesson()
  hand.press(at(87.0, 50.0), lesson)
  hand.move(at(150.0, -20.0), edit lesson)
  for _ in 0..50 { lesson.advance(0.1) }
  expect lesson.layout().spots[1] == Spot { x: 150, y: -20 } and lesson.latest.clock == 0.0

  if each(true, false) {
    hand.lift(at(150.0, -20.0), edit lesson)
  } else {
    hand.cancel(at(150.0, -20.0), edit lesson)
  }

  for _ in 0..50 { lesson.advance(0.1) }
  expect lesson.latest.clock > 0.0
}

test "a click on a magnet doesn't wipe the map" {
  var hand = Hand(), lesson = Lesson()
  hand.press(at(87.0, 50.0), lesson)
  hand.lift(at(87.0, 50.0), edit lesson)
  expect lesson == Lesson()
}

test "a click releases the square that was offered, an eighth as wide as the view" {
  var hand = Hand(), lesson = Lesson()
  hand.move(at(-150.0, 120.0), edit lesson)
  offered = hand.offered_square(lesson)
  hand.press(at(-150.0, 120.0), lesson)
  hand.lift(at(-150.0, 120.0), edit lesson)
  fresh = lesson.latest.square
  expect offered == some(fresh) and fresh.width == 0.6
  expect (fresh.center.to_f32() - vec2(-1.5, 1.2)).length() < 1e-5
}

test "a pinch zooms, and neither releases a square nor moves the magnet under a finger" {
  var hand = Hand(), lesson = Lesson()
  hand.press(at(87.0, 50.0, id: 1), lesson)
  hand.press(at(37.0, 50.0, id: 2), lesson)
  hand.move(at(137.0, 50.0, id: 1), edit lesson)
  hand.lift(at(137.0, 50.0, id: 1), edit lesson)
  hand.lift(at(37.0, 50.0, id: 2), edit lesson)
  expect lesson.camera.in_view.width == 2.4
  expect lesson.latest.id == 0 and lesson.layout() == Lesson().layout()
}
