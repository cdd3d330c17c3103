import ../samples { magnified }
import ../square { whole_table }

type Doublings = Int where 0 <= it <= 13

// How far a neighbor is from a bob, from a sliver of a stitch to a thousand stitches.
data Gap { across: i8, down: i8, halvings: Doublings }

// A bob's spot in the table's picture, in a 1280 by 720 window.
fn spot_in(in_view: Square, square: Square, gaps: [Gap; 2]) -> Spot {
  lens = Lens(in_view, vec2(960, 720))
  stitch = F32(square.spacing()) * lens.scale
  threads =
    gaps.map(gap => vec2(F32(gap.across), F32(gap.down)) * (stitch * 8 / F32(2.pow(gap.halvings))))
  Loom(lens, square, graininess(in_view, square)).spot_between(threads[0], threads[1])
}

// A software GPU fills this many pixels for every bob in about the time of a frame at ×1.
const affordable_pixels: F32 = 300

test "at any other zoom than the table's or its square's, a bob is cheap to draw and is seen" (
  gaps: [Gap; 2],
) {
  for fineness in 0..=12 {
    square = magnified(F64(2.pow(fineness)))
    for zoom in 1..=13 {
      if zoom == fineness { continue }
      spot = spot_in(magnified(F64(2.pow(zoom))), square, gaps)
      expect spot.across.cross(spot.down) * 4 * reach * reach < affordable_pixels
      expect spot.across.x > 0.5 and spot.down.y > 0.5

      // From this close a bob may stand alone, so it can't be sheer.
      if zoom >= fineness + 3 { expect spot.layers > 1 }
    }
  }
}

test "stretched cloth is smooth in the whole table's view and on its own square, and nowhere far off" {
  // The first is 16 stitches long, which is 32 pixels on the square.
  gaps = [Gap { across: 2, down: 0, halvings: 0 }, Gap { across: 0, down: 0, halvings: 0 }]
  square = magnified(8.0)
  expect (spot_in(square, square, gaps).across.x - 20.1).abs() < 0.05
  expect graininess(square, square) == 0 and graininess(whole_table, square) == 0
  expect graininess(Square { ..square, width: 0.59 }, square) < 0.02
  expect graininess(Square { ..square, center: vec2(1, 0).to_f64() }, square) == 1
}

test "flat cloth is an even sheet that's one layer thick" {
  spot = Loom { pitch: 10, widest_gap: none }.spot_between(vec2(10, 0), vec2(0, 10))
  at = each(vec2(0, 0), vec2(5, 0), vec2(5, 5))
  var layers: F32 = 0
  for k in 0..49 {
    bob = vec2(F32(k % 7 - 3), F32(k / 7 - 3)) * 10
    layers += spot.layers * bell((at - bob) / spot.across.x)
  }

  expect (layers - 1).abs() < 0.05
}
