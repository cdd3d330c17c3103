// The table, with contour lines that show where a bob is drawn to, and the magnets that stand on
// it.
import gpu
import graphics { Fragment, RenderPass }
import shading { Quad, Rgb, Rgba, Vec2, abs, exp, fract, rgb, saturate, smoothstep, vec2, white }
import ../dyes
import ../fate { most_magnets }
import ../lens { Lens }
import ../pendulum { Field }

pub const felt = rgb(0.004, 0.006, 0.016)
const contours_per_unit = 6

pub fn draw(edit pass: RenderPass, lens: Lens, field: Field) {
  pass.fill(pixel => {
    at = lens.to_table(pixel.position_2d())
    lamplight = exp(at.length_squared() * -0.13)
    glow = magnet_glow(field, at)
    line = contour(pixel, field.potential(at) * contours_per_unit)
    felt * (0.6 + lamplight) + glow * 0.035 + (felt * lamplight * 2.2 + glow * 0.09) * line
  })
}

fn magnet_glow(field: Field, at: Vec2) -> Rgb {
  var glow = rgb(0, 0, 0)
  for k in 0..most_magnets {
    if u32(k) < field.count {
      glow += dyes.color_of(u32(k)) * exp((field.magnets[k] - at).length_squared() * -4)
    }
  }

  glow
}

// A line about one pixel wide, wherever `level` is a whole number.
fn contour(pixel: Fragment, level: F32) -> F32 {
  per_pixel = max(pixel.width_of(_ => level), 1e-6)
  smoothstep(1.1, 0.1, abs(fract(level + 0.5) - 0.5) / per_pixel)
}

data Puck { center: Vec2, color: Rgb }

// Magnets keep their size in the picture at any zoom, so that they never hide the map.
pub fn draw_magnets(edit pass: RenderPass, lens: Lens, field: Field) {
  var pucks = List<Puck>()
  for k in 0..most_magnets {
    if u32(k) < field.count {
      pucks.push(Puck { center: lens.to_picture(field.magnets[k]), color: dyes.color_of(u32(k)) })
    }
  }

  radius = lens.magnet_radius()
  pass.draw_quads(
    gpu.Buffer.of(pucks),
    :premultiplied,
    puck => Quad.square(puck.center, radius * 2),
    (pixel, puck) => puck_color((pixel.position_2d() - puck.center) / radius, puck.color, radius),
  )
}

// An enameled disc in a pale rim, with a shadow. `offset` is from its center, in radii.
fn puck_color(offset: Vec2, color: Rgb, radius: F32) -> Rgba {
  out = offset.length()
  shine = smoothstep(0.7, 0, (offset - vec2(-0.25, -0.35)).length())
  enamel = (color * (1 - smoothstep(0.45, 0.85, out) * 0.7)).mix(white, shine * shine * 0.25)
  rim = rgb(0.8, 0.78, 0.74) * (0.75 - offset.y * 0.35)
  cover = saturate((1 - out) * radius + 0.5)
  shadow = smoothstep(1.7, 0.7, (offset - vec2(0, 0.2)).length()) * 0.85
  (enamel.mix(rim, saturate((out - 0.8) * radius + 0.5)) * cover).with_alpha(max(cover, shadow))
}
