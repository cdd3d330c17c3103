// Two bobs that start one stitch apart, traced on the CPU from start to finish.
import shading { Vec2 }
import ./dyes { dyes }
import ./fate { MagnetId }
import ./lengths
import ./pendulum { Bob, Field }
import ./release { last_step }
import ./square { Point, Square }

pub data Trace { path: List<Vec2>, ending: MagnetId? }

fn Trace.new(start: Point, field: Field) -> Trace {
  var bob = Bob { at: start.to_f32() }
  var path: List<Vec2> = [bob.at]
  while bob.fate is not :settled(_) and bob.steps < last_step {
    bob.swing(field)
    path.push(bob.at)
  }

  Trace { path, ending: bob.fate.resting_place() }
}

// Where the bob is after this many steps. It stays at the end of its path.
pub fn Trace.at(self, step: Size) -> Vec2 { @path[min(step, @path.size - 1)] }

pub data Pair { first: Trace, second: Trace, gap: F64 }

// The bob whose stitch is at this point, and the one on its right.
pub fn Pair.new(square: Square, point: Point, field: Field) -> Pair {
  (column, row) = square.stitch_at(point)
  Pair {
    first: Trace(square.starting_point(column, row), field),
    second: Trace(square.starting_point(column + 1, row), field),
    gap: square.spacing(),
  }
}

pub fn Pair.story(self) -> Text {
  outcome = if @first.ending == @second.ending {
    "Both end {place(@first.ending)}."
  } else {
    "One ends {place(@first.ending)}, and the other {place(@second.ending)}."
  }

  "Two bobs start {lengths.describe(@gap)} apart. {outcome}"
}

fn place(ending: MagnetId?) -> Text {
  if ending is some(magnet) { "at {dyes[magnet].name}" } else { "between the magnets" }
}
