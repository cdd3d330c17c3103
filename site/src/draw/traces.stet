// The paths of a pair of bobs. They're white for as long as the two keep together, and each takes
// the color of its own ending as they part.
import gpu
import graphics { RenderPass }
import shading { Quad, Rgb, Vec2, black, saturate, smoothstep, white }
import ../dyes
import ../lens { Lens }
import ../pair { Pair, Trace }
import ./marks { distance_to_line }

const steps_per_stroke = 2
const bead_steps_per_second = 90.0

// Its places and its radius are in pixels.
data Stroke { from: Vec2, to: Vec2, radius: F32, color: Rgb }

// A bead runs along each path again and again, and has been doing so for this many `seconds`.
pub fn draw(edit pass: RenderPass, lens: Lens, pair: Pair, seconds: F64) {
  (first, second) = (pair.first, pair.second)
  lap = max(first.path.size, second.path.size) + 1
  step = (seconds * bead_steps_per_second).to_int_clamped().floor_mod(lap)
  beads: List<Stroke> = [
    bead(first.at(0), white, lens),
    bead(first.at(step), color_at(step, first, second), lens),
    bead(second.at(step), color_at(step, second, first), lens),
  ]

  draw_strokes(edit pass, strokes(first, second, lens) + strokes(second, first, lens), lens)
  draw_strokes(edit pass, beads, lens)
}

fn color_at(step: Size, own: Trace, other: Trace) -> Rgb {
  magnet = own.magnet() else return white
  white.mix(dyes.color_of(magnet), smoothstep(0.02, 0.1, (own.at(step) - other.at(step)).length()))
}

fn bead(at: Vec2, color: Rgb, lens: Lens) -> Stroke {
  Stroke {
    from: lens.to_picture(at),
    to: lens.to_picture(at),
    radius: lens.line_width() * 3.5,
    color,
  }
}

fn strokes(own: Trace, other: Trace, lens: Lens) -> List<Stroke> {
  List.filled_by(own.path.size / steps_per_stroke, k => {
    step = k * steps_per_stroke
    Stroke {
      from: lens.to_picture(own.at(step)),
      to: lens.to_picture(own.at(step + steps_per_stroke)),
      radius: lens.line_width() * 0.9,
      color: color_at(step, own, other),
    }
  })
}

// They're drawn on a dark casing, which makes them show on any part of the map. Dimming the map
// would do that too, but it turns Gold brown.
fn draw_strokes(edit pass: RenderPass, lines: [Stroke], lens: Lens) {
  casings = lines.map(line => Stroke {
    ..line,
    radius: line.radius + lens.line_width() * 1.5,
    color: black,
  })

  pass.draw_quads(
    gpu.Buffer.of(casings + lines),
    :alpha,
    line => Quad.stroke(line.from, line.to, line.radius + 1),
    (pixel, line) => {
      distance = distance_to_line(pixel.position_2d(), line.from, line.to)
      line.color.with_alpha(saturate(line.radius + 0.5 - distance))
    },
  )
}
