// Which square of the table is in view.
import ./square { Point, Square, least_width, whole_table }

// In each second of a glide, the view's width changes by up to e to this power.
const glide_rate = 3.6
const narrowest_view = least_width / 2.0

// `throttle` rises from 0.0 to 1.0 after the goal changes, so that a glide starts gently.
pub type Camera { pub readonly in_view: Square, goal: Square, throttle: F64 = 0.0 }

pub fn Camera.new() -> Camera { Camera { in_view: whole_table, goal: whole_table } }

// The center and the width go the same share of the way, so a goal that's in view stays in view.
pub fn Camera.glide(edit self, goal: Square, seconds: F64) {
  if goal != @goal { (@goal, @throttle) = (goal, 0.0) }
  @throttle = min(@throttle + seconds * 3.0, 1.0)
  growth = (glide_rate * @throttle * seconds).exp()
  widening = goal.width - @in_view.width
  var share = 1.0 - 1.0 / growth
  if widening > 0.0 {
    share = min(share, @in_view.width * (growth - 1.0) / widening)
  }

  // The last fraction of a pixel is taken at once, or the glide would never end.
  if widening.abs() + (goal.center - @in_view.center).length() < goal.width * 1e-3 { share = 1.0 }
  @in_view = Square {
    center: @in_view.center.mix(goal.center, share),
    width: @in_view.width + widening * share,
  }
}

// Drags the table by `shift`, and magnifies it by `scale` about the point `around`.
pub fn Camera.drag(edit self, shift: Point, around: Point, scale: F64) {
  width = (@in_view.width / scale).clamp(narrowest_view, whole_table.width)
  center = around.mix(@in_view.center, width / @in_view.width) - shift
  @in_view = Square { center, width }.fitted(narrowest: narrowest_view)
  @throttle = 0.0
}
