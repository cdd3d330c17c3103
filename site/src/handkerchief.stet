// A whole square of bobs, which swing on the GPU and ignore one another.
import gpu
import graphics { Grid }
import shading { Vec2, vec2 }
import ./fate { Fate }
import ./pendulum { Bob, Field, steps_to_tell }
import ./square { Square, bob_count, stitches_across }

// A bob keeps its place in the grid wherever it swings, so that place is also its stitch on the
// map.
pub type Handkerchief { pub readonly bobs: Grid<Bob>, pub readonly steps: u32 = 0 }

pub fn Handkerchief.new(square: Square) -> Handkerchief {
  // The CPU places the columns and rows, so that a bob that it traces starts in just the same spot.
  diagonal =
    gpu.Buffer.of(List.filled_by(stitches_across, k => square.starting_point(k, k).to_f32()))
  var bobs = Grid.filled(stitches_across, stitches_across, Bob { at: Vec2.zero() })
  bobs.update((column, row, edit bob) => {
    bob.at = vec2(diagonal.items()[column].x, diagonal.items()[row].y)
  })

  Handkerchief { bobs }
}

// Swings every bob on, until `step` steps have passed since the release. One that has stopped for
// good is spared the rest of them.
pub fn Handkerchief.swing_to(edit self, step: u32, field: Field) {
  if step <= @steps { return }
  owed = step - @steps
  @bobs.update((_, _, edit bob) => {
    if bob.fate is :settled(_) { return }
    local = field.local_copy()
    for taken in 0..owed by steps_to_tell {
      before = copy bob
      for _ in 0..min(owed - taken, steps_to_tell) { bob.swing(local) }
      if bob.has_stopped(before) { break }
    }
  })

  @steps = step
}

// A snapshot of every bob's fate, in rows, for the page to read back and count.
pub fn Handkerchief.fates(self) -> gpu.Buffer<Fate> {
  gpu.Buffer.filled_by(bob_count, k => @bobs.at(k % stitches_across, k / stitches_across).fate)
}
