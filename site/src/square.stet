// A square of the table, and the starting points that are laid out in it. Each one has a little
// square of its own to paint, which is called a stitch.
import vectors { vec2 }

// The CPU keeps places in F64s, since a small square needs more digits than an F32 has.
pub type Point = vectors.Vec2<F64>

pub const stitches_across = 320
pub const bob_count = stitches_across * stitches_across

pub data Square { center: Point, width: F64 }

pub const whole_table = Square { center: vec2(0.0, 0.0), width: 4.8 }

// In a square much narrower than this, the GPU's rounding would matter more than the gap between
// neighbors does.
pub const least_width = whole_table.width / 4096.0

pub fn Square.top_left(self) -> Point { @center - @width / 2.0 }

// How far each starting point is from the next.
pub fn Square.spacing(self) -> F64 { @width / stitches_across }

pub fn Square.magnification(self) -> F64 { whole_table.width / @width }

pub fn Square.starting_point(self, column: Int, row: Int) -> Point {
  @top_left() + (vec2(F64(column), F64(row)) + 0.5) * @spacing()
}

// The column and row of the stitch that's nearest to a point.
pub fn Square.stitch_at(self, point: Point) -> (Int, Int) {
  across = (point - @top_left()) / @spacing()
  (across.x.to_int_clamped(0, stitches_across - 1), across.y.to_int_clamped(0, stitches_across - 1))
}

pub fn Square.contains(self, point: Point) -> Bool {
  (point - @center).max_abs_component() <= @width / 2.0
}

// Whether it's wider than the other, and holds that one's middle.
pub fn Square.is_around(self, other: Square) -> Bool {
  @width > other.width and @contains(other.center)
}

// How far apart two squares are, in size and place together. It's 1.0 if one is twice as wide as
// the other, or is a whole width away.
pub fn Square.remoteness(self, other: Square) -> F64 {
  ((@width - other.width).abs() + (@center - other.center).length()) / min(@width, other.width)
}

// The nearest square that lies on the table and is at least `narrowest` wide.
pub fn Square.fitted(self, narrowest: F64 = least_width) -> Square {
  width = @width.clamp(narrowest, whole_table.width)
  slack = (whole_table.width - width) / 2.0
  Square { center: @center.map(x => x.clamp(-slack, slack)), width }
}
