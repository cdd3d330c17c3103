// Outlines and arrows that point things out.
import gpu
import graphics { RenderPass }
import shading { Quad, Rgba, Vec2, saturate, smoothstep, step, vec2, white }
import ../lens { Lens }
import ../square { Square }

pub fn draw_frame(edit pass: RenderPass, lens: Lens, square: Square) {
  half = max(F32(square.width) * lens.scale / 2, lens.line_width() * 3)
  pass.draw_quads(
    gpu.Buffer.of([lens.to_picture(square.center.to_f32())]),
    :premultiplied,
    center => Quad.square(center, half + lens.line_width() * 4),
    (pixel, center) => outline((pixel.position_2d() - center).max_abs_component() - half, lens),
  )
}

// A ring round a traveling cloth, on the pendulum's string. They fade as the cloth spreads out.
pub fn draw_tether(edit pass: RenderPass, lens: Lens, extent: Square) {
  (pivot, center) = (lens.to_picture(Vec2.zero()), lens.to_picture(extent.center.to_f32()))
  radius = F32(extent.width) * lens.scale / 2 + lens.span * 0.018
  strength = smoothstep(0.16, 0.05, radius / lens.span) * 0.8
  pass.fill_with_alpha(:premultiplied, pixel => {
    from_center = (pixel.position_2d() - center).length()
    ring = outline(from_center - radius, lens)
    line = outline(distance_to_line(pixel.position_2d(), center, pivot), lens)
      * step(radius, from_center)
    (ring + line * (0.3 * (1 - ring.a))) * strength
  })
}

// Four bold arrows that point in at a place, and leave it in view. Like a magnet, they keep their
// size at any zoom. They're white and open, since magnets are round and paint has a color.
pub fn draw_arrows(edit pass: RenderPass, lens: Lens, place: Vec2) {
  size = lens.magnet_radius()
  pass.draw_quads(
    gpu.Buffer.of([lens.to_picture(place)]),
    :premultiplied,
    center => Quad.square(center, size * 3 + lens.line_width() * 4),
    (pixel, center) => {
      // The picture is folded into eighths, each of which has a shaft and one barb.
      offset = (pixel.position_2d() - center).map(x => x.abs()) / size
      folded = vec2(max(offset.x, offset.y), min(offset.x, offset.y))
      tip = vec2(0.7, 0.7)
      distance = min(
        distance_to_line(folded, tip, vec2(2.6, 2.6)),
        distance_to_line(folded, tip, vec2(1.8, 0.7)),
      )
      outline(max(distance - 0.13, 0) * size, lens)
    },
  )
}

// A white line with a dark edge, which shows on any color. `offset` is in pixels from its middle.
fn outline(offset: F32, lens: Lens) -> Rgba {
  line = saturate(lens.line_width() / 2 + 0.5 - offset.abs())
  (white * line).with_alpha(max(line, smoothstep(lens.line_width() * 4, 0, offset.abs()) * 0.85))
}

pub fn distance_to_line(at: Vec2, from: Vec2, to: Vec2) -> F32 {
  along = saturate((at - from).dot(to - from) / max((to - from).length_squared(), 1e-6))
  (at - from.mix(to, along)).length()
}
