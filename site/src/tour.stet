// Left alone, the page gives the lesson itself. It dives into the most tangled part of each
// finished map, and after a few dives it tries the next arrangement of magnets.
import ./lesson { Lesson }
import ./presets { Preset }
import ./square { Square }

// A finished map is shown for this long, and the next square is outlined for the second half of it.
const rest_seconds = 4.5

// Friction irons the borders into plain stripes at a fine enough scale, so the tour dives no
// further once a square is magnified this many times.
const deep_enough = 64.0

// `watching` is the id of the release that the tour is showing, or none if the tour is off.
pub type Tour { watching: Int? = none, rested: F64 = 0.0, preset: Preset = :triangle }

pub fn Tour.new() -> Tour { Tour {} }

pub fn Tour.is_on(self) -> Bool { @watching is not none }

pub fn Tour.switch(edit self, is_on: Bool, edit lesson: Lesson) {
  @watching = if is_on { lesson.latest.id } else { none }
  @rested = 0.0
  if is_on { lesson.sit_back() }
}

pub fn Tour.advance(edit self, seconds: F64, edit lesson: Lesson) {
  // Once someone has taken over, the tour mustn't sweep away what she's showing.
  if @watching != some(lesson.latest.id) or lesson.is_being_explored() { @watching = none }
  if not @is_on() or lesson.is_paused or not lesson.latest.is_worth_exploring() { return }

  // The rest is for looking at the finished map, so none of it is spent on a finish's hurry.
  @rested = if lesson.latest.finish_phase() == :hurrying { 0.0 } else { @rested + seconds }
  if @rested < rest_seconds { return }

  if @next_square(lesson) is some(next) {
    lesson.release(next)
  } else {
    @preset = Preset.all[(Int(@preset) + 1) % Preset.all.size]
    lesson.set_up(@preset.layout(), @preset.friction)
  }

  (@watching, @rested) = (lesson.latest.id, 0.0)
}

// The square that the tour is about to release, if it's nearly time.
pub fn Tour.next_square(self, lesson: Lesson) -> Square? {
  has_room = lesson.latest.square.magnification() < deep_enough
  if not @is_on() or @rested < rest_seconds / 2.0 or not has_room { return none }
  lesson.square_at(try lesson.latest.tangle)
}
