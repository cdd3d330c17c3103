// All that the CPU knows: the table as it's set up, and what has been released over it. The page
// changes a Lesson, and the GPU's stage follows it.
import ./fate { Fate, MagnetId }
import ./layout { Layout, Spot }
import ./pendulum { Field, Friction, usual_friction }
import ./presets { Preset }
import ./release { Release }
import ./square { whole_table }

pub type Lesson {
  pub readonly layout: Layout,
  pub readonly friction: Friction = usual_friction,
  pub readonly latest: Release,
  pub is_paused: Bool = false,
  is_sliding_magnet: Bool = false,
}

pub fn Lesson.new() -> Lesson {
  Lesson { layout: Preset.triangle.layout(), latest: Release(0, whole_table) }
}

pub fn Lesson.field(self) -> Field { Field(@layout, @friction) }

pub fn Lesson.advance(edit self, seconds: F64) {
  if not @is_paused and not @is_sliding_magnet { @latest.advance(seconds) }
}

// Takes in the fates that were read back from the GPU. They arrive late, so they may be those of a
// release that has been replaced.
pub fn Lesson.record(edit self, release_id: Int, fates: [Fate]) {
  if release_id == @latest.id { @latest.record(fates) }
}

// Wipes the map, and lays a handkerchief over the whole table.
pub fn Lesson.start_over(edit self) {
  @latest = Release(@latest.id + 1, whole_table)
  @is_paused = false
}

// ## Setting up the table
// A map is only true of the table that it was made on, so each of these starts over.

pub fn Lesson.arrange(edit self, preset: Preset) {
  @layout = preset.layout()
  @start_over()
}

pub fn Lesson.add_magnet(edit self) {
  @layout.add()
  @start_over()
}

pub fn Lesson.remove_magnet(edit self) {
  @layout.remove()
  @start_over()
}

pub fn Lesson.set_friction(edit self, friction: Friction) {
  @friction = friction
  @start_over()
}

// The new handkerchief is held back until `drop_magnet`.
pub fn Lesson.slide_magnet(edit self, magnet: MagnetId, to: Spot) {
  if not @is_sliding_magnet { @start_over() }
  @is_sliding_magnet = true
  @layout.move(magnet, to)
}

pub fn Lesson.drop_magnet(edit self) { @is_sliding_magnet = false }
