// The swinging bobs, drawn as cloth. Each bob is a soft spot that stretches to meet its neighbors,
// and always holds the same amount of thread. So the cloth turns sheer where it's stretched and
// bright where it folds, and where neighbors have parted for good it frays into single specks.
// A spot can only grow so far with the zoom, so from close by the cloth parts into its bobs.
import graphics { Frame, Grid, RenderPass, Texture }
import shading {
  Rgb, Rgba, Vec2, abs, exp, fract, gray, mix, rgb, smoothstep, sqrt, transparent, vec2,
}
import ../dyes
import ../fate { steps_to_settle }
import ../lens { Lens }
import ../pendulum { Bob }
import ../release { Release }
import ../square { Square, stitches_across, whole_table }
import ./specks

// A spot is a bell curve that's cut off at this many standard deviations.
const reach: F32 = 2.6

// The volume under `bell`. It's less than a whole bell curve's 2π, because of that cut.
const bell_volume: F32 = 5.3

// A spot's standard deviation is this share of the gap to its neighbor, at which the spots overlap
// enough to add up to an even sheet.
const spread_per_gap: F32 = 0.62

// Neighbors that are far apart have gone their own ways, and no cloth lies between them. So a spot
// shrinks to a speck as its gap grows from the first of these to the second, which are in stitches.
// They're a matter of looks.
const fraying_strain: F32 = 24
const frayed_strain: F32 = 44

// Cloth that's stretched both ways frays this many times sooner than a thread does, since its spots
// cover far more pixels.
const sheet_weakness: F32 = 5

// The variance of a spot that doesn't stretch at all, in square stitches.
const speck_variance: F32 = 0.05

// In square pixels. It keeps the thinnest spot from slipping between them.
const least_variance: F32 = 0.3

// `across` and `down` are one standard deviation along each of its axes, in pixels. At its middle
// it's as thick as this many `layers` of flat cloth.
data Spot { across: Vec2, down: Vec2, layers: F32 }

// How strictly the spots' size is limited, from 0.0 to 1.0. The cloth is smooth in the whole
// table's view and on its own square. Anywhere else, a heap of large spots could take minutes to
// draw.
pub fn graininess(in_view: Square, square: Square) -> F32 {
  F32(min(min(in_view.remoteness(whole_table), in_view.remoteness(square)), 1.0))
}

// What sizes the spots in one picture. In flat cloth, neighbors are `pitch` pixels apart. A spot
// stretches no further than it would for a neighbor that's `widest_gap` pixels away. Smooth
// cloth has no such limit.
data Loom { pitch: F32, widest_gap: F32? }

fn Loom.new(lens: Lens, square: Square, grain: F32) -> Loom {
  least_pitch = lens.span / stitches_across
  Loom {
    pitch: max(least_pitch, F32(square.spacing()) * lens.scale),
    widest_gap: if grain > 0 { (least_pitch + 2) / grain } else { none },
  }
}

// The alpha of each pixel is how many layers of cloth lie there, and the rest is their summed
// color. `grain` is the picture's graininess.
pub fn weave(
  edit frame: Frame,
  lens: Lens,
  bobs: Grid<Bob>,
  release: Release,
  grain: F32,
) -> Texture {
  ahead = release.steps_ahead()
  loom = Loom(lens, release.square, grain)

  // The cloth is dimmed as it bunches up, or its folds would be lost in the glare.
  exposure = mix(1.4, 0.55, smoothstep(20, 120, F32(release.clock)))
  thread = release.presence() * exposure
  frame.render_to_texture(frame.width, frame.height, transparent, (edit pass) => {
    if release.census.swinging == 0 { return }
    pass.draw(
      :triangles,
      specks.vertex_count,
      1,
      :sum,
      (vertex, _) => {
        (column, row) = specks.stitch_of(vertex)
        bob = bobs.at(column, row)
        if bob.fate is :settled(_) { return none }
        spot = loom.spot_between(
          stretch(bobs.at(column - 1, row), bob, bobs.at(column + 1, row)) * lens.scale,
          stretch(bobs.at(column, row - 1), bob, bobs.at(column, row + 1)) * lens.scale,
        )
        offset = specks.corner_of(vertex) * reach
        corner = lens.to_picture(bob.was_at(ahead)) + spot.across * offset.x + spot.down * offset.y
        peak = tint(bob, column, row).opaque() * (thread * spot.layers)
        (lens.to_clip(corner), (offset, peak))
      },
      (_, (offset, peak), _) => peak * bell(offset),
    )
  })
}

fn bell(offset: Vec2) -> F32 {
  max(exp(offset.length_squared() / -2) - exp(reach * reach / -2), 0)
}

// The longer of the gaps to a bob's two neighbors along one thread.
fn stretch(before: Bob, bob: Bob, after: Bob) -> Vec2 {
  (behind, beyond) = (bob.at - before.at, after.at - bob.at)
  if behind.length_squared() > beyond.length_squared() { behind } else { beyond }
}

// The spot for a bob whose neighbors are `warp` and `weft` away.
fn Loom.spot_between(self, warp: Vec2, weft: Vec2) -> Spot {
  (longer_gap, area) = (max(warp.length(), weft.length()), abs(warp.cross(weft)))
  strain = max(longer_gap, sheet_weakness * sqrt(area)) / @pitch
  spread = spread_per_gap * smoothstep(frayed_strain, fraying_strain, strain)
  (u, v) = (@shortened(warp) * spread, @shortened(weft) * spread)

  // These are the columns of the Cholesky factor of the spot's covariance, with a speck's added.
  speck_pitch = if @widest_gap is some(widest) { min(@pitch, widest * 2) } else { @pitch }
  blur = max(least_variance, speck_pitch.powi(2) * speck_variance)
  width = sqrt(u.x * u.x + v.x * v.x + blur)
  lean = (u.x * u.y + v.x * v.y) / width
  height = sqrt(max(u.y * u.y + v.y * v.y - lean * lean, 0) + blur)

  // A spot holds one stitch's thread. But one that's kept small is no thicker than a frayed speck,
  // or its color would be lost in glare.
  layers = min(@pitch * @pitch / (width * height), 1 / speck_variance) / bell_volume
  Spot { across: vec2(width, lean), down: vec2(0, height), layers }
}

fn Loom.shortened(self, gap: Vec2) -> Vec2 {
  widest = @widest_gap else return gap
  gap * (widest / max(gap.length(), widest))
}

// A bob soaks up a magnet's dye for as long as it lingers there.
fn tint(bob: Bob, column: Int, row: Int) -> Rgb {
  woven = pattern((vec2(F32(column), F32(row)) + 0.5) / stitches_across)
  if bob.fate is :lingering(magnet, steps) {
    return woven.mix(dyes.color_of(magnet), F32(steps) / steps_to_settle)
  }

  woven
}

// Shot silk with a fine check and a striped border, whose lines show how the cloth is bent.
fn pattern(uv: Vec2) -> Rgb {
  from_middle = (uv - 0.5).length()
  heart = rgb(1.5, 0.32, 0.3).mix(rgb(0.5, 0.1, 0.65), smoothstep(0.05, 0.3, from_middle))
  silk = heart.mix(rgb(0.03, 0.17, 0.8), smoothstep(0.2, 0.52, from_middle))
  silk.mix(rgb(1.9, 2, 2.3), max(stripes(uv.x), stripes(uv.y)))
}

fn stripes(along: F32) -> F32 {
  from_edge = 0.5 - abs(along - 0.5)
  band = smoothstep(0.008, 0.005, abs(from_edge - 0.0625))
  pinstripes = smoothstep(0.003, 0.001, abs(abs(from_edge - 0.0625) - 0.0172))
  check =
    smoothstep(0.06, 0.02, abs(fract(along * 16 + 0.5) - 0.5)) * smoothstep(0.1, 0.11, from_edge)
  max(max(band, pinstripes) * 0.85, check * 0.25)
}

// Lays what `weave` made over the picture.
pub fn draw(edit pass: RenderPass, woven: Texture, square: Square) {
  // A small square is nearly always piled deep, so it needs a low limit if it's to keep its colors.
  most_layers = F32(3.0 + 20.0 / square.magnification().sqrt())
  pass.fill_with_alpha(:premultiplied, pixel => {
    // A heap of bobs on one pixel can overflow the texture's 16-bit floats.
    sum = woven.load(pixel.column(), pixel.row())
    (light, layers) = (sum.rgb().min(gray(60_000)), min(sum.a, 60_000))
    (light / (1 + layers / most_layers)).map(brightness).with_alpha(1 - exp(layers * -1.8))
  })
}

// This rises slowly, so that a crease of ten layers still stands out from a fold of three.
fn brightness(light: F32) -> F32 { 1.3 * light / (light + 2.2) }
