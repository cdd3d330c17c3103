// One release of a square of bobs, as the CPU knows it. The GPU's handkerchief follows its clock.
import ./square { Square }

// The cloth lies flat for a moment, so that it's seen before it's let go.
const hold_seconds = 1.3

// By this step even the least friction has all but stopped every bob.
const last_step = 4500.0

// `clock` counts steps of the pendulums, and runs on between them.
pub type Release { pub readonly square: Square, pub readonly clock: F64 = 0.0, held_for: F64 = 0.0 }

pub fn Release.new(square: Square) -> Release { Release { square } }

pub fn Release.advance(edit self, seconds: F64) {
  if @held_for < hold_seconds {
    @held_for += seconds
  } else {
    @clock = min(@clock + F64(steps_per_second(F32(@clock))) * seconds, last_step)
  }
}

// The first folds are shown slowly, and the long wait for the last bobs is hurried.
pub fn steps_per_second(clock: F32) -> F32 { min(24 + (clock / 38).powi(2), 130) }

// How many steps the bobs have to have taken for this moment to be drawn.
pub fn Release.steps_due(self) -> u32 { u32(@clock.ceil().to_int_clamped(0, 1_000_000)) }

// How far the cloth has faded in, from 0.0 to 1.0.
pub fn Release.presence(self) -> F32 { F32(min(0.1 + @held_for * 2.0, 1.0)) }
