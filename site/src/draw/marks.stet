// Thin outlines that point things out.
import gpu
import graphics { RenderPass }
import shading { Quad, Rgba, saturate, smoothstep, white }
import ../lens { Lens }
import ../square { Square }

pub fn draw_frame(edit pass: RenderPass, lens: Lens, square: Square) {
  half = F32(square.width) * lens.scale / 2
  pass.draw_quads(
    gpu.Buffer.of([lens.to_picture(square.center.to_f32())]),
    :premultiplied,
    center => Quad.square(center, half + lens.line_width() * 4),
    (pixel, center) => outline((pixel.position_2d() - center).max_abs_component() - half, lens),
  )
}

// A white line with a dark edge, which shows on any color. `offset` is in pixels from its middle.
fn outline(offset: F32, lens: Lens) -> Rgba {
  line = saturate(lens.line_width() / 2 + 0.5 - offset.abs())
  (white * line).with_alpha(max(line, smoothstep(lens.line_width() * 4, 0, offset.abs()) * 0.85))
}
