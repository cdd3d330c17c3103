import shading { random }
import ./fate { Fate }
import ./samples { magnified }
import ./square { whole_table }

fn jumble() -> List<Fate> {
  List.filled_by(102_400, k => Fate.settled(u32((random(k) * 3).to_int_clamped(0, 2))))
}

// Ends the latest release with these fates, and gives the tour up to half a minute to move on.
fn end_and_wait(edit tour: Tour, edit lesson: Lesson, fates: [Fate]) {
  id = lesson.latest.id
  lesson.record(id, fates)
  for _ in 0..300 {
    lesson.advance(0.1)
    tour.advance(0.1, edit lesson)
    if lesson.latest.id != id { return }
  }
}

test "the tour dives twice, and then rearranges the magnets" {
  var tour = Tour(), lesson = Lesson()
  tour.switch(true, edit lesson)
  for expected in [8.0, 64.0, 1.0] {
    end_and_wait(edit tour, edit lesson, jumble())
    expect lesson.latest.square.magnification().round() == expected
  }

  expect lesson.layout() == Preset.cross.layout() and lesson.friction() == 20
}

test "the tour doesn't dive into a plain map" {
  var tour = Tour(), lesson = Lesson()
  tour.switch(true, edit lesson)
  end_and_wait(edit tour, edit lesson, List.filled(102_400, Fate.settled(0)))
  expect lesson.latest.square == whole_table and lesson.layout() == Preset.cross.layout()
}

test "the tour stops when someone takes over" {
  var tour = Tour(), lesson = Lesson()
  tour.switch(true, edit lesson)
  match each(0..4) {
    0 => lesson.add_magnet()
    1 => lesson.choose(0)
    2 => lesson.slide_magnet(0, lesson.layout().spots[0])
    else => lesson.pick_up(:pair)
  }

  id = lesson.latest.id
  end_and_wait(edit tour, edit lesson, jumble())
  expect lesson.latest.id == id and not tour.is_on()
}

test "the tour outlines a square for a couple of seconds, and then releases that very square" {
  var tour = Tour(), lesson = Lesson(), outlines = List<Square>()
  tour.switch(true, edit lesson)
  lesson.record(0, jumble())
  while lesson.latest.id == 0 {
    if tour.next_square(lesson) is some(next) { outlines.push(next) }
    lesson.advance(0.25)
    tour.advance(0.25, edit lesson)
  }

  expect outlines == List.filled(9, lesson.latest.square)
  expect tour.next_square(lesson) is none
}

test "the tour doesn't wait for ever for a bob that's stranded" {
  var tour = Tour(), lesson = Lesson(), fates = jumble()
  fates[0] = :roaming
  tour.switch(true, edit lesson)
  while not lesson.latest.is_worth_exploring() { lesson.advance(0.25) }
  end_and_wait(edit tour, edit lesson, fates)
  expect lesson.latest.square.magnification() == 8.0
}

test "the tour moves on from the finest square, which it can't dive into" {
  var tour = Tour(), lesson = Lesson()
  lesson.release(magnified(4096.0))
  tour.switch(true, edit lesson)
  end_and_wait(edit tour, edit lesson, jumble())
  expect lesson.layout() == Preset.cross.layout()
}

type Doublings = Int where 0 <= it <= 12

test "from any depth, the tour dives only deeper, and moves on after two dives at most" (
  doublings: Doublings,
  keeps_every_map: Bool,
) {
  set_time_limit(2m)
  var tour = Tour(), lesson = Lesson()
  for k in 0..=doublings {
    if keeps_every_map or k == doublings { lesson.release(magnified(F64(2.pow(k)))) }
  }

  tour.switch(true, edit lesson)
  for _ in 0..3 {
    before = lesson.latest.square
    end_and_wait(edit tour, edit lesson, jumble())
    if lesson.layout() == Preset.cross.layout() { break }
    expect lesson.latest.square.width < before.width / 7.0
  }

  expect lesson.layout() == Preset.cross.layout()
}

test "switching the tour on chooses the map that it shows" {
  var tour = Tour(), lesson = Lesson()
  lesson.release(magnified(8.0))
  lesson.choose(0)
  tour.switch(true, edit lesson)
  expect lesson.chosen().square == magnified(8.0)
}

test "after a finish the tour takes its whole rest, even if bobs are left or it had begun one" {
  var tour = Tour(), lesson = Lesson(), fates = jumble(), frames_at_rest = 0
  fates[0] = each(Fate.settled(0), Fate.caught, Fate.roaming)
  tour.switch(true, edit lesson)
  if each(false, true) {
    while tour.rested < 4.0 {
      lesson.advance(0.25)
      tour.advance(0.25, edit lesson)
    }
  }

  lesson.finish()
  while lesson.latest.id == 0 {
    lesson.advance(0.25)
    lesson.record(0, fates)
    if lesson.latest.finish_phase() != :hurrying { frames_at_rest += 1 }
    tour.advance(0.25, edit lesson)
  }

  expect frames_at_rest == 18 and tour.is_on() and lesson.latest.square.magnification() == 8.0
}

test "the tour's next arrangement brings its own friction, even if its magnets are already there" {
  var tour = Tour(), lesson = Lesson()
  lesson.set_up(Preset.cross.layout(), 25)
  tour.switch(true, edit lesson)
  end_and_wait(edit tour, edit lesson, List.filled(102_400, Fate.settled(0)))
  expect lesson.is_arranged_as(:cross) and lesson.friction() == 20
}
