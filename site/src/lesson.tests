import shading { vec2 }
import ./samples { magnified, patch }

fn run_for(edit lesson: Lesson, seconds: Int) {
  for _ in 0..seconds * 50 { lesson.advance(0.02) }
}

fn all_at_gold() -> List<Fate> { List.filled(102_400, Fate.settled(1)) }

test "a late count of the last release isn't credited to the next" {
  var lesson = Lesson()
  first = lesson.latest.id
  lesson.start_over()
  lesson.record(first, all_at_gold())
  expect lesson.latest.census.swinging == 102_400
  lesson.record(lesson.latest.id, all_at_gold())
  expect lesson.latest.census.tallies[1] == 102_400
}

test "nothing swings while the lesson is paused" {
  var lesson = Lesson()
  run_for(edit lesson, 3)
  clock = lesson.latest.clock
  lesson.pause_or_resume()
  run_for(edit lesson, 3)
  expect 0.0 < lesson.latest.clock and lesson.latest.clock == clock
}

test "any change to the table starts the count again" {
  var lesson = Lesson()
  lesson.record(0, all_at_gold())
  match each(0..5) {
    0 => lesson.arrange(:row)
    1 => lesson.add_magnet()
    2 => lesson.remove_magnet()
    3 => lesson.set_friction(25)
    else => lesson.slide_magnet(0, Spot { x: 0, y: -150 })
  }

  expect lesson.field() != Lesson().field()
  expect lesson.latest.id != 0 and lesson.latest.census.swinging == 102_400
}

test "a fresh square keeps just the maps that surround it" {
  var lesson = Lesson()
  for fresh in [patch(0.6, x: 1.0), patch(0.1, x: 1.1), patch(0.01, x: 1.1), patch(0.02, x: 1.25)] {
    lesson.release(fresh)
  }

  expect lesson.releases().map(one => one.square.width) == [4.8, 0.6, 0.02]
  lesson.add_magnet()
  expect lesson.releases().map(one => one.square) == [whole_table]
}

test "a click replaces a map that isn't half as wide again as its square" {
  (times, kept) = each((1.4, 0), (1.6, 1), (11.0, 1), (13.0, 2))
  var lesson = Lesson()
  for fresh in [magnified(8.0), magnified(times)] { lesson.release(fresh) }
  expect lesson.earlier.map(one => one.square) == [whole_table, magnified(8.0)][..kept]
  expect lesson.latest.square == (if kept == 0 { whole_table } else { magnified(times) })
}

test "an earlier release swings on" {
  var lesson = Lesson()
  lesson.release(patch(0.6, x: 1.0))
  run_for(edit lesson, 3)
  expect lesson.earlier[0].clock > 0.0
}

test "a count from partway through a drag isn't credited to the table that the drag ends on" {
  var lesson = Lesson()
  lesson.slide_magnet(0, Spot { x: 0, y: -150 })
  midway = lesson.latest.id
  lesson.slide_magnet(0, Spot { x: 0, y: -200 })
  lesson.drop_magnet()
  lesson.record(midway, all_at_gold())
  expect lesson.layout().spots[0].y == -200 and lesson.latest.census.swinging == 102_400
}

test "the magnets and the friction are each kept when the other changes, or a square is released" {
  var lesson = Lesson()
  lesson.arrange(:row)
  lesson.set_friction(25)
  lesson.remove_magnet()
  lesson.release(patch(0.6, x: 1.0))
  lesson.start_over()
  field = lesson.field()
  expect field.count == 2 and field.magnets[..2] == [vec2(-1.2, 0), vec2(0, 0)]
  expect field.friction == 0.25
}

test "the maps are kept if the table is set up just as it was" {
  var lesson = Lesson()
  lesson.release(patch(0.6, x: 1.0))
  before = lesson.releases()
  match each(0..3) {
    0 => lesson.arrange(:triangle)
    1 => lesson.slide_magnet(0, Spot { x: 0, y: -100 })
    else => lesson.slide_magnet(0, Spot { x: 80, y: 50 })  // That's too close to Gold.
  }

  expect lesson.releases().map(one => one.id) == before.map(one => one.id)
}

test "a map stays chosen while the view moves, until there's a fresh release" {
  var lesson = Lesson()
  lesson.release(patch(0.6, x: 1.0))
  expect lesson.chosen().square == patch(0.6, x: 1.0)
  lesson.choose(0)
  run_for(edit lesson, 3)
  expect lesson.chosen().square == whole_table and lesson.camera.in_view == whole_table
  lesson.drag_view(Point.zero(), patch(0.6, x: 1.0).center, 8.0)
  expect lesson.chosen().square == whole_table

  lesson.release(patch(0.6, x: -1.0))
  lesson.choose(1)  // That one has just been dropped.
  expect lesson.chosen().square == patch(0.6, x: -1.0)
}

test "a count goes to its own map, whichever is chosen when it arrives" {
  var lesson = Lesson()
  lesson.release(patch(0.6, x: 1.0))
  lesson.release(patch(0.1, x: 1.0))
  counted = each(0..3)
  lesson.choose(each(0..3))
  lesson.record(counted, all_at_gold())
  for id in 0..3 {
    lesson.choose(id)
    expect lesson.chosen().census.tallies == [0, if id == counted { 102_400 } else { 0 }, 0]
  }
}

fn gap_in_mm(lesson: Lesson) -> Text? {
  lesson.pair.map(traced => (traced.gap * 100.0).to_fixed(2))
}

test "a trace uses the slip inside the chosen square, and neighbors anywhere else" {
  var lesson = Lesson()
  lesson.release(patch(0.6, x: 1.0))
  lesson.measure(true, :four)
  lesson.trace_pair(patch(0.6, x: -1.0).center)
  expect gap_in_mm(lesson) == some("1.50")
  lesson.trace_pair(patch(0.6, x: 1.0).center)
  expect gap_in_mm(lesson) == some("0.75")
  lesson.choose(0)
  expect gap_in_mm(lesson) == some("6.00")
  lesson.measure(false, :four)
  expect gap_in_mm(lesson) == some("0.19")
}

fn clocks(lesson: Lesson) -> List<F64> { lesson.releases().map(one => one.clock) }

test "a finish hurries the map that it was asked for, whichever is chosen next, and no other" {
  var lesson = Lesson()
  for width in [0.6, 0.1] { lesson.release(patch(width, x: 1.0)) }
  asked = each(0..3)
  lesson.choose(asked)
  var unhurried = copy lesson
  lesson.finish()
  lesson.choose(each(0..3))
  run_for(edit lesson, 3)
  run_for(edit unhurried, 3)
  for id, clock in clocks(lesson) {
    expect if id == asked { clock > 100_000.0 } else { clock == clocks(unhurried)[id] }
  }
}

test "a release that follows a finish is held, and then goes at its usual pace" {
  var lesson = Lesson()
  lesson.finish()
  run_for(edit lesson, 1)
  match each(0..3) {
    0 => lesson.release(patch(0.6, x: 1.0))
    1 => lesson.start_over()
    else => lesson.set_friction(30)
  }

  run_for(edit lesson, 1)
  expect lesson.latest.clock == 0.0
  run_for(edit lesson, 2)
  expect 20.0 < lesson.latest.clock < 40.0 and lesson.latest.can_be_finished()
}

test "finishing resumes the lesson, but asking again does nothing" {
  var lesson = Lesson()
  lesson.pause_or_resume()
  lesson.finish()
  run_for(edit lesson, 1)
  clock = lesson.latest.clock
  lesson.pause_or_resume()
  lesson.finish()
  run_for(edit lesson, 10)
  expect lesson.is_paused and 0.0 < clock and lesson.latest.clock == clock

  lesson.pause_or_resume()
  run_for(edit lesson, 2)
  expect lesson.latest.clock > 100_000.0
}

test "a finish brings a following view back to its square, and leaves any other where it is" {
  var lesson = Lesson()
  lesson.release(patch(each(0.6, 0.002), x: 1.0))
  run_for(edit lesson, 6)
  expect lesson.is_chasing()
  is_moved = each(false, true)
  if is_moved {
    lesson.drag_view(Point.zero(), patch(0.6, x: -1.0).center, 2.0)
  }

  wanted = if is_moved { lesson.camera.in_view } else { lesson.latest.square }
  lesson.finish()
  run_for(edit lesson, 5)
  expect lesson.camera.in_view == wanted
}

test "a trace goes on at its own pace during a finish" {
  var lesson = Lesson()
  lesson.trace_in_view()
  var unhurried = copy lesson
  lesson.finish()
  run_for(edit lesson, 2)
  run_for(edit unhurried, 2)
  expect lesson.pair is not none and lesson.pair == unhurried.pair and lesson.tool == :pair
  expect lesson.seconds_traced == unhurried.seconds_traced
}

type Gesture = scroll(notches: i8) | pan(shift: i8) | click | visit(nth: u8) | watch | release_here

test "however she got there, Release here keeps the maps around the view, and no finer ones" (
  gestures: [Gesture; 12],
) {
  set_time_limit(5m)
  var lesson = Lesson()
  for gesture in gestures {
    (seen, maps) = (lesson.camera.in_view, lesson.releases())
    match gesture {
      :scroll(notches) =>
        lesson.drag_view(Point.zero(), seen.center, (F64(notches % 8) * 0.3).exp())
      :pan(shift) =>
        lesson.drag_view(vec2(F32(shift), 0).to_f64() * (seen.width / 100.0), seen.center, 1.0)
      :click => lesson.release(lesson.square_at(seen.center))
      :visit(nth) => lesson.choose(maps[Int(nth) % maps.size].id)
      :watch => run_for(edit lesson, 4)
      :release_here => check_release_here(edit lesson)
    }
  }

  check_release_here(edit lesson)
}

fn check_release_here(edit lesson: Lesson) {
  meant = if lesson.aim == :following { lesson.latest.square } else { lesson.camera.in_view }
  before = lesson.releases()
  lesson.release_in_view()
  fresh = lesson.latest.square
  expect fresh.contains(meant.center) and meant.width / 2.0 <= fresh.width <= meant.width * 2.0
  for was in before {
    is_kept = lesson.earlier.any(kept => kept.id == was.id)
    is_around = was.square.width > meant.width * 1.01 and was.square.contains(meant.center)
    if is_around and was.square.magnification() <= 2048.0 { expect is_kept }
    if was.square.width <= fresh.width or not was.square.contains(fresh.center) {
      expect not is_kept
    }
  }
}

// The maps' magnifications after Release here, with these maps and this view about one middle.
fn after_release_here(maps: [F64], zoom: F64) -> List<Int> {
  var lesson = Lesson()
  for times in maps { lesson.release(magnified(times)) }
  lesson.drag_view(Point.zero(), Point.zero(), zoom)
  lesson.release_in_view()
  lesson.releases().map(one => one.square.magnification().round().to_int_clamped())
}

test "Release here covers the view, but with no more than half the width of the map under it" {
  expect after_release_here([8.0], 1.0) == [1]
  expect after_release_here([8.0], 1.01) == [1, 2]
  expect after_release_here([8.0], 6.0) == [1, 6]
  expect after_release_here([8.0], 8.000001) == [1, 8]
  expect after_release_here([8.0], 11.0) == [1, 8, 16]
  expect after_release_here([8.0], 20.0) == [1, 8, 20]
  expect after_release_here([8.0, 13.0], 11.0) == [1, 8, 13, 16]
  expect after_release_here([2048.0], 2500.0) == [1, 2048, 4096]
  expect after_release_here([3000.0], 3500.0) == [1, 3500]
  expect after_release_here([4096.0], 8192.0) == [1, 4096]
}
