// How places on the table become places in a picture, which are in pixels from its top left.
import shading { Vec2, Vec4, vec4 }
import ./square { Square }

// The square in view takes this share of the picture's shorter side.
const filled_share = 0.9

// `span` is how many pixels there are across the square in view, and `scale` across one unit.
pub data Lens { center: Vec2, size: Vec2, span: F32, scale: F32 }

pub fn Lens.new(in_view: Square, size: Vec2) -> Lens {
  span = max(min(size.x, size.y), 1) * filled_share
  Lens { center: in_view.center.to_f32(), size, span, scale: span / F32(in_view.width) }
}

pub fn Lens.to_picture(self, at: Vec2) -> Vec2 { (at - @center) * @scale + @size / 2 }

pub fn Lens.to_table(self, pixel: Vec2) -> Vec2 { @center + (pixel - @size / 2) / @scale }

// A place in the picture, as a vertex shader has to give it.
pub fn Lens.to_clip(self, pixel: Vec2) -> Vec4 {
  vec4(pixel.x / @size.x * 2 - 1, 1 - pixel.y / @size.y * 2, 0.5, 1)
}

// Whether this square leaves no part of the picture uncovered.
pub fn Lens.is_filled_by(self, square: Square) -> Bool {
  [Vec2.zero(), @size].all(corner => square.contains(@to_table(corner).to_f64()))
}

// In pixels, as a magnet is drawn.
pub fn Lens.magnet_radius(self) -> F32 { @span * 0.02 + 3 }

pub fn Lens.line_width(self) -> F32 { max(@span / 400, 1.5) }
