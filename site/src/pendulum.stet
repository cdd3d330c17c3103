// One pendulum, seen from above. Gravity draws its bob toward the middle, each magnet draws it from
// a little way below, and friction slows it. Lengths are in tenths of a meter, which keeps the
// numbers near 1. This code runs on both the CPU and the GPU.
import shading { Vec2, sqrt, vec2 }
import ./fate { Fate, MagnetId, most_magnets }
import ./layout { Layout }

pub const mm_per_unit = 100.0
pub const step_time: F32 = 0.02

const gravity: F32 = 0.5
const magnet_depth: F32 = 0.3

// A bob is calm if it's at least this slow, and this close to a magnet.
const calm_speed: F32 = 0.5
const calm_distance: F32 = 0.25

pub const least_friction = 10
pub const most_friction = 30

// The share of its speed that a bob loses in one unit of time, in hundredths.
pub type Friction = Int where least_friction <= it <= most_friction
pub const usual_friction: Friction = 15

// All that acts on a bob. Only the first `count` magnets are on the table.
pub data Field { magnets: [Vec2; most_magnets], count: u32, friction: F32 }

pub fn Field.new(layout: Layout, friction: Friction) -> Field {
  var magnets = [Vec2.zero(); most_magnets]
  for k, spot in layout.spots { magnets[k] = vec2(F32(spot.x), F32(spot.y)) / mm_per_unit }
  Field { magnets, count: u32(layout.spots.size), friction: F32(friction) / 100 }
}

// The energy of a bob that's held still here.
pub fn Field.potential(self, at: Vec2) -> F32 {
  var energy = gravity * at.length_squared() / 2
  for k in 0..most_magnets {
    if u32(k) < @count { energy -= 1 / slant_distance(@magnets[k] - at) }
  }

  energy
}

fn Field.force(self, at: Vec2) -> Vec2 {
  var force = at * -gravity
  for k in 0..most_magnets {
    if u32(k) < @count {
      toward = @magnets[k] - at
      force += toward / slant_distance(toward).powi(3)
    }
  }

  force
}

fn slant_distance(offset: Vec2) -> F32 {
  sqrt(offset.length_squared() + magnet_depth * magnet_depth)
}

// `steps` counts how long it has swung, and stops when it settles.
pub data Bob { at: Vec2, velocity: Vec2 = Vec2.zero(), fate: Fate = :roaming, steps: u32 = 0 }

fn Bob.calm_at(self, field: Field) -> MagnetId? {
  is_slow = @velocity.length_squared() <= calm_speed * calm_speed
  if not is_slow { return none }
  for k in 0..most_magnets {
    is_close = (field.magnets[k] - @at).length_squared() <= calm_distance * calm_distance
    if u32(k) < field.count and is_close { return u32(k) }
  }

  none
}

// Takes one step, unless it has settled. The new velocity is the one that moves the bob, since the
// old one would give it a little energy at every step.
pub fn Bob.swing(edit self, field: Field) {
  if @fate is :settled(_) { return }
  @velocity += (field.force(@at) - @velocity * field.friction) * step_time
  @at += @velocity * step_time
  @fate = @fate.after(@calm_at(field))
  @steps = @steps +% 1
}

// Where it was a part of a step ago, which lets slow motion be drawn smoothly.
pub fn Bob.was_at(self, steps_ago: F32) -> Vec2 { @at - @velocity * (steps_ago * step_time) }
