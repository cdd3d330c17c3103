import ./samples { patch }

// Lets the cloth go, and takes its first few steps.
fn set_going(edit stage: Stage, edit lesson: Lesson) {
  for seconds in [1.6, 0.1] {
    lesson.advance(seconds)
    stage.catch_up(lesson)
  }
}

test "each release's bobs start in its own square, and swing on the table as it now stands" {
  var stage = Stage(), lesson = Lesson()
  set_going(edit stage, edit lesson)
  lesson.arrange(:row)
  set_going(edit stage, edit lesson)
  lesson.release(patch(0.6, x: 1.0, y: -0.5))
  set_going(edit stage, edit lesson)
  expect stage.handkerchiefs.keys() == [1, 2]
  for release in lesson.releases() {
    var alone = Bob { at: release.square.starting_point(30, 200).to_f32() }
    for _ in 0..release.steps_due() { alone.swing(lesson.field()) }
    staged = stage.bobs(release).at(30, 200)
    expect staged.steps > 0 and staged.steps == alone.steps
    expect (staged.at - alone.at).length() < 1e-6
      and (staged.velocity - alone.velocity).length() < 1e-6
  }
}

test "the fates are offered once for each release and step" {
  var stage = Stage(), lesson = Lesson()
  for _ in 0..2 {
    lesson.start_over()
    set_going(edit stage, edit lesson)
    expect stage.new_fates(lesson.latest) is not none
    expect stage.new_fates(lesson.latest) is none
  }

  lesson.advance(0.1)
  stage.catch_up(lesson)
  expect stage.new_fates(lesson.latest) is not none
}

test "every unfinished map gets its turn to be counted, and the chosen one gets the most" {
  set_time_limit(2m)
  var stage = Stage(), lesson = Lesson(), turns = [0, 0, 0]
  for width in [2.4, 1.2] { lesson.release(patch(width)) }
  chosen = each(0, 2)
  lesson.choose(chosen)
  for seconds in [1.6, 0.5] { lesson.advance(seconds) }
  for _ in 0..12 {
    lesson.advance(0.1)
    stage.catch_up(lesson)
    release = stage.next_to_count(lesson) else panic("they've all moved")
    expect stage.new_fates(release) is not none
    turns[release.id] += 1
  }

  expect turns.all(count => count >= 2) and turns[chosen] >= 6
}

test "while the lesson is paused, each map is counted once more" {
  var stage = Stage(), lesson = Lesson(), counted = List<Int>()
  lesson.release(patch(2.4))
  set_going(edit stage, edit lesson)
  while stage.next_to_count(lesson) is some(release) {
    expect stage.new_fates(release) is not none
    counted.push(release.id)
  }

  expect counted == [1, 0]
}

test "a map whose clock runs faster doesn't take the chosen one's turns" {
  set_time_limit(2m)
  var stage = Stage(), lesson = Lesson(), turns = [0, 0]
  for seconds in [1.6, 0.5] { lesson.advance(seconds) }

  // The finest square's clock starts far more slowly than the whole table's.
  lesson.release(patch(0.0))
  set_going(edit stage, edit lesson)
  for _ in 0..10 {
    lesson.advance(0.25)
    stage.catch_up(lesson)
    release = stage.next_to_count(lesson) else panic("the whole table has moved")
    expect stage.new_fates(release) is not none
    turns[release.id] += 1
  }

  expect turns[0] >= 1 and turns[1] >= 5
}

test "the bobs keep up with a finish, so that they can be counted at every frame" {
  set_time_limit(2m)
  var stage = Stage(), lesson = Lesson()

  // These bobs settle at once, which keeps the test quick.
  lesson.release(patch(0.02, x: 0.85, y: 0.49))
  lesson.finish()
  for _ in 0..16 {
    lesson.advance(0.25)
    stage.swing(lesson.latest)
    expect stage.has_new_fates(lesson.latest)
  }

  expect lesson.latest.steps_due() > 50_000
}

test "maps that are being finished at once are each counted as often as the chosen one" {
  set_time_limit(2m)
  var stage = Stage(), lesson = Lesson(), turns = [0, 0, 0, 0]
  for width in [2.4, 1.2, 0.6] { lesson.release(patch(width)) }
  for seconds in [1.6, 0.5] { lesson.advance(seconds) }
  for id in 0..2 {
    lesson.choose(id)
    lesson.finish()
  }

  lesson.choose(3)
  for _ in 0..13 {
    lesson.advance(0.05)
    stage.catch_up(lesson)
    release = stage.next_to_count(lesson) else panic("they've all moved")
    expect stage.new_fates(release) is not none
    turns[release.id] += 1
  }

  expect turns == [4, 4, 1, 4]
}
