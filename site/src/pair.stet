// Two bobs that start one stitch or one slip apart, traced on the CPU from start to finish.
import shading { Vec2 }
import ./dyes { dyes }
import ./fate { MagnetId }
import ./lengths
import ./pendulum { Bob, Field }
import ./slip { Slip }
import ./square { Point, Square }

// A bob that hasn't settled after a round of steps may be caught. If it isn't, it's followed for
// only a few more rounds, since a trace is worked out afresh at every move of the pointer.
const steps_per_round = 5000
const most_rounds = 4

pub type Ending = settled(MagnetId) | caught | unknown

pub fn Ending.magnet(self) -> MagnetId? {
  if self is :settled(magnet) { magnet } else { none }
}

fn Ending.differs_from(self, other: Ending) -> Bool {
  self != :unknown and other != :unknown and self != other
}

pub data Trace { path: List<Vec2>, ending: Ending }

fn Trace.new(start: Point, field: Field) -> Trace {
  var bob = Bob { at: start.to_f32() }
  var path: List<Vec2> = [bob.at]
  for _ in 0..most_rounds {
    for _ in 0..steps_per_round {
      bob.swing(field)
      path.push(bob.at)
      if bob.fate.resting_place() is some(magnet) {
        return Trace { path, ending: :settled(magnet) }
      }
    }

    if bob.fate == :caught { return Trace { path, ending: :caught } }
  }

  Trace { path, ending: :unknown }
}

// Where the bob is after this many steps. It stays at the end of its path.
pub fn Trace.at(self, step: Size) -> Vec2 { @path[min(step, @path.size - 1)] }

// `point` is the place that was pointed at.
pub data Pair { point: Point, first: Trace, second: Trace, gap: F64 }

// The bob whose stitch is at this point, and the one on its right.
pub fn Pair.new(square: Square, point: Point, field: Field) -> Pair {
  (column, row) = square.stitch_at(point)
  Pair {
    point,
    first: Trace(square.starting_point(column, row), field),
    second: Trace(square.starting_point(column + 1, row), field),
    gap: square.spacing(),
  }
}

// The bob whose stitch is at this point, and its first partner that ends differently, or else its
// first partner. They're traced to find out, so this works on an unfinished map too.
pub fn Pair.across(slip: Slip, square: Square, point: Point, field: Field) -> Pair {
  (column, row) = square.stitch_at(point)
  first = Trace(square.starting_point(column, row), field)
  partners = slip.partners(column, row)
    .map(((across, down)) => Trace(square.starting_point(across, down), field))
  second = partners.first_where(other => first.ending.differs_from(other.ending)) else partners[0]
  Pair { point, first, second, gap: slip.length(square.spacing()) }
}

pub fn Pair.story(self) -> Text {
  outcome = match (place(@first.ending), place(@second.ending)) {
    (some(one), some(other)) if one == other => "Both end {one}."
    (some(one), some(other)) => "One ends {one}, and the other {other}."
    else => "It would take too long to follow both to the end."
  }

  "Two bobs start {lengths.describe(@gap)} apart. {outcome}"
}

fn place(ending: Ending) -> Text? {
  match ending {
    :settled(magnet) => "at {dyes[magnet].name}"
    :caught => "between the magnets"
    :unknown => none
  }
}
