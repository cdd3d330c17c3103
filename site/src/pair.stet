// Two bobs that start one stitch or one slip apart, traced on the CPU from start to finish.
import shading { Vec2 }
import ./dyes { dyes }
import ./fate { Ending, MagnetId, differs }
import ./lengths
import ./pendulum { Bob, Field }
import ./slip { Slip }
import ./square { Point, Square }

// A bob that hasn't settled after a round of steps may be caught. If it isn't, it's followed for
// only a few more rounds, since a trace is worked out afresh at every move of the pointer.
const steps_per_round = 5000
const most_rounds = 4

// It has no `ending` if it was given up on.
pub data Trace { path: List<Vec2>, ending: Ending? }

fn Trace.new(start: Point, field: Field) -> Trace {
  var bob = Bob { at: start.to_f32() }
  var path: List<Vec2> = [bob.at]
  for _ in 0..most_rounds {
    for _ in 0..steps_per_round {
      bob.swing(field)
      path.push(bob.at)
      if bob.fate is :settled(_) { break }
    }

    if bob.fate.ending() is not none { break }
  }

  Trace { path, ending: bob.fate.ending() }
}

// The magnet where it ends, if it ends at one.
pub fn Trace.magnet(self) -> MagnetId? { MagnetId.of(try @ending) }

fn Trace.ends_differently(self, other: Trace) -> Bool {
  @ending is some(own) and differs(other.ending, own)
}

// Where the bob is after this many steps. It stays at the end of its path.
pub fn Trace.at(self, step: Size) -> Vec2 { @path[min(step, @path.size - 1)] }

// `point` is the place that was pointed at.
pub data Pair { point: Point, first: Trace, second: Trace, gap: F64 }

// The bob whose stitch is at this point, and the one on its right.
pub fn Pair.new(square: Square, point: Point, field: Field) -> Pair {
  (column, row) = square.stitch_at(point)
  Pair {
    point,
    first: Trace(square.starting_point(column, row), field),
    second: Trace(square.starting_point(column + 1, row), field),
    gap: square.spacing(),
  }
}

// The bob whose stitch is at this point, and its first partner that ends differently, or else its
// first partner. They're traced to find out, so this works on an unfinished map too.
pub fn Pair.across(slip: Slip, square: Square, point: Point, field: Field) -> Pair {
  (column, row) = square.stitch_at(point)
  first = Trace(square.starting_point(column, row), field)
  partners = slip.partners(column, row)
    .map(((across, down)) => Trace(square.starting_point(across, down), field))
  second = partners.first_where(other => first.ends_differently(other)) else partners[0]
  Pair { point, first, second, gap: slip.length(square.spacing()) }
}

pub fn Pair.story(self) -> Text {
  outcome = match (@first.place(), @second.place()) {
    (some(one), some(other)) if one == other => "Both end {one}."
    (some(one), some(other)) => "One ends {one}, and the other {other}."
    else => "It would take too long to follow both to the end."
  }

  "Two bobs start {lengths.describe(@gap)} apart. {outcome}"
}

fn Trace.place(self) -> Text? {
  if @ending is none { return none }
  if @magnet() is some(magnet) { "at {dyes[magnet].name}" } else { "between the magnets" }
}
