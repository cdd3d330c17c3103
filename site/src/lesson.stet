// All that the CPU knows: the table as it's set up, and what has been released over it. The page
// changes a Lesson, and the GPU's stage follows it.
import ./fate { Fate }
import ./layout { Layout }
import ./pendulum { Field, Friction, usual_friction }
import ./presets { Preset }
import ./release { Release }
import ./square { whole_table }

pub type Lesson {
  pub readonly layout: Layout,
  pub readonly friction: Friction = usual_friction,
  pub readonly latest: Release,
  pub is_paused: Bool = false,
}

pub fn Lesson.new() -> Lesson {
  Lesson { layout: Preset.triangle.layout(), latest: Release(0, whole_table) }
}

pub fn Lesson.field(self) -> Field { Field(@layout, @friction) }

pub fn Lesson.advance(edit self, seconds: F64) {
  if not @is_paused { @latest.advance(seconds) }
}

// Takes in the fates that were read back from the GPU. They arrive late, so they may be those of a
// release that has been replaced.
pub fn Lesson.record(edit self, release_id: Int, fates: [Fate]) {
  if release_id == @latest.id { @latest.record(fates) }
}

// Wipes the map, and lays a handkerchief over the whole table.
pub fn Lesson.start_over(edit self) {
  @latest = Release(@latest.id + 1, whole_table)
  @is_paused = false
}
