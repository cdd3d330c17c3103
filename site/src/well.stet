// The hollow that a magnet makes in the potential. Close neighbors can tilt it until it's shallow,
// or is only a ledge, and a bob can then creep by for a long time on its way to another magnet.
import math { tau }
import shading { Vec2, direction }

// The circles that are tried are evenly spaced, and each is sampled at every degree.
const circles = 25
const samples_round = 360

// This is more than the potential can dip between two samples.
const brim_margin: F32 = 0.0002

// The potential is above `brim` all round a circle of this radius about the magnet. Friction only
// takes energy away, so a bob that's inside with less than that can't get out.
pub data Well { radius: F32 = 0, brim: F32 = 0 }

// Draws the circle in from `widest` until it's on the crest of the hollow's lowest side. If there's
// no crest, it shrinks to nothing, and the well holds no bob.
pub fn Well.around(magnet: Vec2, widest: F32, potential: fn(Vec2) -> F32) -> Well {
  var well = Well.of_radius(magnet, widest, potential)
  for k in reverse 0..circles {
    narrower = Well.of_radius(magnet, widest * F32(k) / circles, potential)
    if narrower.brim <= well.brim { break }
    well = narrower
  }

  well
}

fn Well.of_radius(magnet: Vec2, radius: F32, potential: fn(Vec2) -> F32) -> Well {
  var lowest = F32.infinity()
  for k in 0..samples_round {
    lowest = min(lowest, potential(magnet + direction(F32(k) * tau / samples_round) * radius))
  }

  Well { radius, brim: lowest - brim_margin }
}

// Whether it traps a bob that has this much energy, at this offset from the magnet.
pub fn Well.holds(self, offset: Vec2, energy: F32) -> Bool {
  offset.length_squared() <= @radius * @radius and energy < @brim
}
