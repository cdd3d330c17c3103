// The swinging bobs, drawn as cloth. Each bob is a soft spot that stretches to meet its neighbors,
// and always holds the same amount of thread. So the cloth turns sheer where it's stretched and
// bright where it folds, and where neighbors have parted for good it frays into single specks.
import graphics { Frame, Grid, RenderPass, Texture }
import shading {
  Rgb, Rgba, Vec2, abs, exp, fract, gray, mix, rgb, smoothstep, sqrt, transparent, vec2,
}
import ../dyes
import ../fate { steps_to_settle }
import ../lens { Lens }
import ../pendulum { Bob }
import ../release { Release }
import ../square { Square, stitches_across }
import ./specks

// A spot is a bell curve that's cut off at this many standard deviations.
const reach: F32 = 2.6

// `across` and `down` are one standard deviation along each of its axes, in pixels. At its middle
// it's as thick as this many `layers` of flat cloth.
data Spot { across: Vec2, down: Vec2, layers: F32 }

// What sizes the spots in one picture. In flat cloth, neighbors are `pitch` pixels apart.
data Loom { pitch: F32 }

fn Loom.new(lens: Lens, square: Square) -> Loom {
  Loom { pitch: max(lens.span / stitches_across, F32(square.spacing()) * lens.scale) }
}

// The alpha of each pixel is how many layers of cloth lie there, and the rest is their summed
// color.
pub fn weave(edit frame: Frame, lens: Lens, bobs: Grid<Bob>, release: Release) -> Texture {
  ahead = release.steps_ahead()
  loom = Loom(lens, release.square)

  // The cloth is dimmed as it bunches up, or its folds would be lost in the glare.
  exposure = mix(1.4, 0.55, smoothstep(20, 120, F32(release.clock)))
  thread = release.presence() * exposure
  frame.render_to_texture(frame.width, frame.height, transparent, (edit pass) => {
    if release.census.swinging == 0 { return }
    pass.draw(
      :triangles,
      specks.vertex_count,
      1,
      :sum,
      (vertex, _) => {
        (column, row) = specks.stitch_of(vertex)
        bob = bobs.at(column, row)
        if bob.fate is :settled(_) { return none }
        spot = loom.spot_between(
          stretch(bobs.at(column - 1, row), bob, bobs.at(column + 1, row)) * lens.scale,
          stretch(bobs.at(column, row - 1), bob, bobs.at(column, row + 1)) * lens.scale,
        )
        offset = specks.corner_of(vertex) * reach
        corner = lens.to_picture(bob.was_at(ahead)) + spot.across * offset.x + spot.down * offset.y
        peak = tint(bob, column, row).opaque() * (thread * spot.layers)
        (lens.to_clip(corner), (offset, peak))
      },
      (_, (offset, peak), _) => peak * bell(offset),
    )
  })
}

fn bell(offset: Vec2) -> F32 {
  max(exp(offset.length_squared() / -2) - exp(reach * reach / -2), 0)
}

// The longer of the gaps to a bob's two neighbors along one thread.
fn stretch(before: Bob, bob: Bob, after: Bob) -> Vec2 {
  (behind, beyond) = (bob.at - before.at, after.at - bob.at)
  if behind.length_squared() > beyond.length_squared() { behind } else { beyond }
}

// The spot for a bob whose neighbors are `warp` and `weft` away.
fn Loom.spot_between(self, warp: Vec2, weft: Vec2) -> Spot {
  strain = max(max(warp.length(), weft.length()), 5 * sqrt(abs(warp.cross(weft)))) / @pitch
  spread = 0.62 * smoothstep(44, 24, strain)
  (u, v) = (warp * spread, weft * spread)

  // These are the columns of the Cholesky factor of the spot's covariance. The blur that's added to
  // it keeps the thinnest spot from slipping between pixels.
  blur = max(0.3, @pitch * @pitch * 0.05)
  width = sqrt(u.x * u.x + v.x * v.x + blur)
  lean = (u.x * u.y + v.x * v.y) / width
  height = sqrt(max(u.y * u.y + v.y * v.y - lean * lean, 0) + blur)
  layers = @pitch * @pitch / (5.3 * width * height)
  Spot { across: vec2(width, lean), down: vec2(0, height), layers }
}

// A bob soaks up a magnet's dye for as long as it lingers there.
fn tint(bob: Bob, column: Int, row: Int) -> Rgb {
  woven = pattern((vec2(F32(column), F32(row)) + 0.5) / stitches_across)
  if bob.fate is :lingering(magnet, steps) {
    return woven.mix(dyes.color_of(magnet), F32(steps) / steps_to_settle)
  }

  woven
}

// Shot silk with a fine check and a striped border, whose lines show how the cloth is bent.
fn pattern(uv: Vec2) -> Rgb {
  from_middle = (uv - 0.5).length()
  heart = rgb(1.5, 0.32, 0.3).mix(rgb(0.5, 0.1, 0.65), smoothstep(0.05, 0.3, from_middle))
  silk = heart.mix(rgb(0.03, 0.17, 0.8), smoothstep(0.2, 0.52, from_middle))
  silk.mix(rgb(1.9, 2, 2.3), max(stripes(uv.x), stripes(uv.y)))
}

fn stripes(along: F32) -> F32 {
  from_edge = 0.5 - abs(along - 0.5)
  band = smoothstep(0.008, 0.005, abs(from_edge - 0.0625))
  pinstripes = smoothstep(0.003, 0.001, abs(abs(from_edge - 0.0625) - 0.0172))
  check =
    smoothstep(0.06, 0.02, abs(fract(along * 16 + 0.5) - 0.5)) * smoothstep(0.1, 0.11, from_edge)
  max(max(band, pinstripes) * 0.85, check * 0.25)
}

// Lays what `weave` made over the picture.
pub fn draw(edit pass: RenderPass, woven: Texture, square: Square) {
  // A small square is nearly always piled deep, so it needs a low limit if it's to keep its colors.
  most_layers = F32(3.0 + 20.0 / square.magnification().sqrt())
  pass.fill_with_alpha(:premultiplied, pixel => {
    // A heap of bobs on one pixel can overflow the texture's 16-bit floats.
    sum = woven.load(pixel.column(), pixel.row())
    (light, layers) = (sum.rgb().min(gray(60_000)), min(sum.a, 60_000))
    (light / (1 + layers / most_layers)).map(brightness).with_alpha(1 - exp(layers * -1.8))
  })
}

// This rises slowly, so that a crease of ten layers still stands out from a fold of three.
fn brightness(light: F32) -> F32 { 1.3 * light / (light + 2.2) }
