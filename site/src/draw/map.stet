// The map of resting places. When a bob settles, a drop of its magnet's dye flies back to where it
// started, and paints that stitch. While a slip is measured, the paint is gray unless that matters.
import gpu
import graphics { Fragment, Frame, Grid, RenderPass, Sampler, Texture }
import shading { Quad, Rgb, Rgba, Vec2, floor, rgb, saturate, smoothstep, transparent, vec2 }
import ../dyes
import ../fate { MagnetId }
import ../lens { Lens }
import ../pendulum { Bob, Field, step_time }
import ../release { Release, flight_seconds, steps_per_second }
import ../slip { Line, Slip }
import ../square { Square, stitches_across, whole_table }
import ./specks
import ./tabletop { felt }

// This is far lighter than the table, but dark enough for the dyes to stand out from it.
const plain_gray = rgb(0.095, 0.095, 0.095)

fn keeps_its_dye(bobs: Grid<Bob>, column: Int, row: Int, measured: Slip?) -> Bool {
  slip = measured else return true
  slip.verdict(Line(column), Line(row), (across, down) => bobs.at(across, down).fate) == :matters
}

// How far a settled bob's drop has flown. It lands at 1.0.
fn flight(bob: Bob, clock: F32) -> F32 {
  (clock - F32(bob.steps)) / (steps_per_second(F32(bob.steps)) * flight_seconds)
}

// The longer a bob took to settle, the deeper its shade.
fn shade(magnet: MagnetId, bob: Bob, field: Field, is_dyed: Bool) -> Rgb {
  if not is_dyed { return plain_gray }
  dye = dyes.color_of(magnet)
  lateness = smoothstep(2.5, 7, F32(bob.steps) * step_time * field.friction)
  dye.mix(dye * dye * 0.2, min(lateness, 0.7))
}

fn stitch_color(bob: Bob, clock: F32, field: Field, is_dyed: Bool = true) -> Rgba {
  claim if bob.fate is not :settled(_) { identical(result, transparent) }
  claim if bob.fate is :settled(_) and flight(bob, clock) >= 1 { result.a == 1 }

  :settled(magnet) = bob.fate else return transparent
  if flight(bob, clock) < 1 { transparent } else { shade(magnet, bob, field, is_dyed).opaque() }
}

// A texture with one pixel for each stitch, which is clear until it's painted.
pub fn paint(edit frame: Frame, bobs: Grid<Bob>, release: Release, measured: Slip?) -> Texture {
  (clock, field) = (F32(release.clock), release.rig.field)
  frame.render_to_texture(
    stitches_across,
    stitches_across,
    transparent,
    sampler: Sampler { repeats: false, most_mipmaps: 5 },
    (edit pass) => pass.fill_with_alpha(:replace, pixel => {
      (column, row) = (pixel.column(), pixel.row())
      stitch_color(
        bobs.at(column, row),
        clock,
        field,
        is_dyed: keeps_its_dye(bobs, column, row, measured),
      )
    }),
  )
}

// Draws what `paint` made on its square of the table, inside a thin hem.
pub fn draw(edit pass: RenderPass, lens: Lens, square: Square, painted: Texture, light: F32) {
  half = F32(square.width) * lens.scale / 2

  // An inner square has a blank backing, or an earlier map would show through its unpainted
  // stitches.
  backing = if square == whole_table { transparent } else { (felt * 1.3).opaque() }

  // A dimmed map leans toward blue, since a dim yellow would look like mud.
  dusk = rgb(light.pow(1.2), light.pow(1.1), light.pow(0.8)).with_alpha(light)
  pass.draw_quads(
    gpu.Buffer.of([lens.to_picture(square.center.to_f32())]),
    :premultiplied,
    center => Quad.square(center, half + 3),
    (pixel, center) => {
      offset = pixel.position_2d() - center
      outside = offset.max_abs_component() - half
      dyed = stitched(pixel, painted, offset / half / 2 + 0.5, half * 2 / stitches_across) * dusk
      hem = rgb(0.5, 0.52, 0.6).opaque() * saturate(1 - (outside - 1).abs())
      (dyed + backing * (1 - dyed.a)) * saturate(0.5 - outside) + hem * 0.5
    },
  )
}

// From close by, each stitch is a sharp little cushion. `pitch` is its width in pixels.
fn stitched(pixel: Fragment, painted: Texture, uv: Vec2, pitch: F32) -> Rgba {
  corner = (uv * stitches_across).map(floor)
  within = uv * stitches_across - corner - 0.5
  roundness = (within * within).length()
  cushion = (1 - smoothstep(0.1, 0.3, roundness) * 0.6) * (1.1 - (within.x + within.y) * 0.3)
  sharp = painted.sample((corner + 0.5) / stitches_across)
  pixel.sample(painted, uv)
    .mix((sharp.rgb() * cushion).with_alpha(sharp.a), smoothstep(4.5, 9, pitch))
}

// Draws the drops of dye that are on their way back.
pub fn draw_drops(
  edit pass: RenderPass,
  lens: Lens,
  bobs: Grid<Bob>,
  release: Release,
  measured: Slip?,
) {
  if release.phase() == :stopped { return }
  (clock, field) = (F32(release.clock), release.rig.field)
  first_stitch = release.square.starting_point(0, 0).to_f32()
  spacing = F32(release.square.spacing())
  radius = max(lens.span / stitches_across * 0.75, 1)
  pass.draw(
    :triangles,
    specks.vertex_count,
    1,
    :alpha,
    (vertex, _) => {
      (column, row) = specks.stitch_of(vertex)
      bob = bobs.at(column, row)
      :settled(magnet) = bob.fate else return none
      left = 1 - flight(bob, clock)
      if left <= 0 { return none }
      home = lens.to_picture(first_stitch + vec2(F32(column), F32(row)) * spacing)
      corner = specks.corner_of(vertex)
      at = home + way_back(lens.to_picture(bob.at) - home, left, lens.span) + corner * radius
      landed = shade(magnet, bob, field, keeps_its_dye(bobs, column, row, measured))
      (lens.to_clip(at), (corner, landed.mix(dyes.color_of(magnet) * 1.3, saturate(left * 3))))
    },
    (_, (corner, color), _) => color.with_alpha(smoothstep(1, 0.4, corner.length())),
  )
}

// A drop's offset from its stitch, with the share `left` of its flight to go. It slows as it lands,
// and one from a magnet that's far out of the picture starts from nearer, so that it can be seen.
fn way_back(to_magnet: Vec2, left: F32, span: F32) -> Vec2 {
  to_magnet * (min(1, span * 1.5 / max(to_magnet.length(), 1)) * left * left)
}
