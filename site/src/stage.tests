import vectors { vec2 }
import ./square { Square }

// Lets the cloth go, and takes its first few steps.
fn set_going(edit stage: Stage, edit lesson: Lesson) {
  for seconds in [1.6, 0.1] {
    lesson.advance(seconds)
    stage.catch_up(lesson)
  }
}

test "each release's bobs start in its own square, and swing on the table as it now stands" {
  var stage = Stage(), lesson = Lesson()
  set_going(edit stage, edit lesson)
  lesson.arrange(:row)
  set_going(edit stage, edit lesson)
  lesson.release(Square { center: vec2(1.0, -0.5), width: 0.6 })
  set_going(edit stage, edit lesson)
  expect stage.handkerchiefs.keys() == [1, 2]
  for release in lesson.releases() {
    var alone = Bob { at: release.square.starting_point(30, 200).to_f32() }
    for _ in 0..release.steps_due() { alone.swing(lesson.field()) }
    staged = stage.bobs(release).at(30, 200)
    expect staged.steps > 0 and staged.steps == alone.steps
    expect (staged.at - alone.at).length() < 1e-6
      and (staged.velocity - alone.velocity).length() < 1e-6
  }
}

test "the fates are offered once for each release and step" {
  var stage = Stage(), lesson = Lesson()
  for _ in 0..2 {
    lesson.start_over()
    set_going(edit stage, edit lesson)
    expect stage.new_fates(lesson.latest) is not none
    expect stage.new_fates(lesson.latest) is none
  }

  lesson.advance(0.1)
  stage.catch_up(lesson)
  expect stage.new_fates(lesson.latest) is not none
}
