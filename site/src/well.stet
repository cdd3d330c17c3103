// A dip in the potential, such as the one that a magnet makes. Close neighbors can tilt that until
// it's shallow, or is only a ledge, and a bob can then creep by for a long time on its way to
// another magnet.
import math { tau }
import shading { Vec2, direction }

// The circles that are tried are evenly spaced, and each is sampled at every degree.
const circles = 25
const samples_round = 360

// This is more than the potential can sag between two samples. On a circle that's wider than 5 cm
// in radius, they're far enough apart for that to grow with the square of the gap.
fn brim_margin(radius: F32) -> F32 { 0.0002 * max(1, (radius / 0.5).powi(2)) }

// The potential is above `brim` all round a circle of this radius about its center. Friction only
// takes energy away, so a bob that's inside with less than that can't get out.
pub data Well { radius: F32 = 0, brim: F32 = 0 }

// Draws the circle in from `widest` until it's on the crest of the dip's lowest side. If there's
// no crest, it shrinks to nothing, and the well holds no bob.
pub fn Well.around(center: Vec2, widest: F32, potential: fn(Vec2) -> F32) -> Well {
  var well = Well.of_radius(center, widest, potential)
  for k in reverse 0..circles {
    narrower = Well.of_radius(center, widest * F32(k) / circles, potential)
    if narrower.brim <= well.brim { break }
    well = narrower
  }

  well
}

fn Well.of_radius(center: Vec2, radius: F32, potential: fn(Vec2) -> F32) -> Well {
  var lowest = F32.infinity()
  for k in 0..samples_round {
    lowest = min(lowest, potential(center + direction(F32(k) * tau / samples_round) * radius))
  }

  Well { radius, brim: lowest - brim_margin(radius) }
}

// Whether it traps a bob that has this much energy, at this offset from its center.
pub fn Well.holds(self, offset: Vec2, energy: F32) -> Bool {
  offset.length_squared() <= @radius * @radius and energy < @brim
}
