// One pendulum, seen from above. Gravity draws its bob toward the middle, each magnet draws it from
// a little way below, and friction slows it. Lengths are in tenths of a meter, which keeps the
// numbers near 1. This code runs on both the CPU and the GPU.
import shading { Vec2, sqrt, vec2 }
import ./fate { Fate, MagnetId, Step, most_magnets }
import ./layout { Layout }
import ./well { Well }

pub const mm_per_unit = 100.0
pub const step_time: F32 = 0.02

const gravity: F32 = 0.5
const magnet_depth: F32 = 0.3

// A bob is calm if it's at least this slow and this close to a magnet, and is trapped there.
const calm_speed: F32 = 0.5
const calm_distance: F32 = 0.25

// A bob has stopped if this many steps change it by less than `least_change`. The mere rounding in
// the magnets' pull would do far more, so it can't be starting to slide.
pub const steps_to_tell = 200
const least_change: F32 = 1e-10

pub const least_friction = 10
pub const most_friction = 30

// The share of its speed that a bob loses in one unit of time, in hundredths.
pub type Friction = Int where least_friction <= it <= most_friction
pub const usual_friction: Friction = 15

// A well between the magnets, which is too far from all of them for a bob in it ever to be calm.
// `floor` is its lowest point, where those bobs gather.
pub data Hollow { floor: Vec2, well: Well }

// All that acts on a bob. Only the first `count` magnets are on the table.
pub data Field {
  magnets: [Vec2; most_magnets],
  wells: [Well; most_magnets],
  count: u32,
  friction: F32,
  hollow: Hollow? = none,
}

// Finding the wells is too slow to do on every frame, so keep the result.
pub fn Field.new(layout: Layout, friction: Friction) -> Field {
  // Every magnet on the table is in the field, where it stands.
  claim result.count == layout.spots.size
  claim every k, spot in layout.spots {
    identical(result.magnets[k], vec2(F32(spot.x), F32(spot.y)) / 100)
  }

  var magnets = [Vec2.zero(); most_magnets]
  for k, spot in layout.spots { magnets[k] = vec2(F32(spot.x), F32(spot.y)) / mm_per_unit }
  var wells = [Well {}; most_magnets]
  bare = Field { magnets, wells, count: u32(layout.spots.size), friction: F32(friction) / 100 }
  for k in 0..layout.spots.size {
    wells[k] = Well.around(magnets[k], calm_distance, at => bare.potential(at))
  }

  Field { ..bare, wells, hollow: bare.find_hollow() }
}

// A hollow is what the magnets leave of gravity's bowl, so there's at most one, near the middle.
// The middle itself may slope toward a magnet, so the places round it are tried too.
fn Field.find_hollow(self) -> Hollow? {
  for k in 0..9 {
    start = vec2(F32(k % 3 - 1), F32(k / 3 - 1)) * 0.5
    if @hollow_below(start) is some(hollow) { return hollow }
  }

  none
}

// Goes downhill, and then looks for a well there.
fn Field.hollow_below(self, start: Vec2) -> Hollow? {
  var floor = start
  for _ in 0..1000 {
    // A hollow curves too gently for a stride this long to overshoot its floor.
    floor += @force(floor)
    if @clearance(floor) <= 0 { return none }
  }

  well = Well.around(floor, @clearance(floor), at => @potential(at))
  if well.holds(Vec2.zero(), @potential(floor)) { Hollow { floor, well } } else { none }
}

// How far a bob can go from here, and still be twice too far from every magnet to be calm.
fn Field.clearance(self, at: Vec2) -> F32 {
  var nearest = F32.infinity()
  for k in 0..most_magnets {
    if u32(k) < @count { nearest = min(nearest, (@magnets[k] - at).length()) }
  }

  nearest - 2 * calm_distance
}

// A shader keeps its own copy of the magnets in registers, and needn't fetch them at every step.
pub fn Field.local_copy(self) -> Field {
  claim identical(result, self)

  var magnets = [Vec2.zero(); most_magnets]
  for k in 0..most_magnets { magnets[k] = @magnets[k] }
  Field { ..self, magnets }
}

// The energy of a bob that's held still here.
pub fn Field.potential(self, at: Vec2) -> F32 { @survey(at).potential }

// `close_to` is the magnet that's near enough to be calm at, if any is, and `offset` is from there.
data Survey { potential: F32, close_to: MagnetId? = none, offset: Vec2 = Vec2.zero() }

// Each step needs all of these, so they share one pass over the magnets.
fn Field.survey(self, at: Vec2) -> Survey {
  var found = Survey { potential: gravity * at.length_squared() / 2 }
  for k in 0..most_magnets {
    if u32(k) < @count {
      offset = at - @magnets[k]
      found.potential -= 1 / slant_distance(offset)
      if offset.length_squared() <= calm_distance * calm_distance {
        (found.close_to, found.offset) = (u32(k), offset)
      }
    }
  }

  found
}

fn Field.force(self, at: Vec2) -> Vec2 {
  var force = at * -gravity
  for k in 0..most_magnets {
    if u32(k) < @count {
      toward = @magnets[k] - at
      force += toward / slant_distance(toward).powi(3)
    }
  }

  force
}

fn slant_distance(offset: Vec2) -> F32 {
  sqrt(offset.length_squared() + magnet_depth * magnet_depth)
}

// `steps` counts how long it has swung, and stops when it settles.
pub data Bob { at: Vec2, velocity: Vec2 = Vec2.zero(), fate: Fate = :roaming, steps: u32 = 0 }

// The figures are written out, so that a slip in the constants above can't change the rule too.
spec fn Bob.is_slow_and_close(self, field: Field, magnet: MagnetId) -> Bool {
  magnet < field.count
    and @velocity.length_squared() <= 0.5 * 0.5
    and (@at - field.magnets[magnet]).length_squared() <= 0.25 * 0.25
}

fn Bob.energy(self, field: Field) -> F32 { field.potential(@at) + @velocity.length_squared() / 2 }

// Whether it has too little energy left to get away from this magnet.
spec fn Bob.is_trapped(self, field: Field, magnet: MagnetId) -> Bool {
  field.wells[magnet].holds(@at - field.magnets[magnet], @energy(field))
}

fn Bob.calm_at(self, field: Field) -> MagnetId? {
  claim if result is some(magnet) {
    @is_slow_and_close(field, magnet) and @is_trapped(field, magnet)
  }

  // Nothing but its energy can keep a slow, close bob from being calm.
  claim if result is none and (any magnet: MagnetId { @is_slow_and_close(field, magnet) }) {
    any magnet: MagnetId {
      @is_slow_and_close(field, magnet) and not @is_trapped(field, magnet)
    }
  }

  is_slow = @velocity.length_squared() <= calm_speed * calm_speed
  if not is_slow { return none }
  here = field.survey(@at)
  magnet = try here.close_to
  energy = here.potential + @velocity.length_squared() / 2
  if field.wells[magnet].holds(here.offset, energy) { magnet } else { none }
}

// Whether it's in the table's hollow, with too little energy left to get out.
fn Bob.is_confined(self, field: Field) -> Bool {
  field.hollow is some(hollow) and hollow.well.holds(@at - hollow.floor, @energy(field))
}

fn Bob.judge(self, field: Field) -> Step {
  if @calm_at(field) is some(magnet) { return :calm(magnet) }
  if @is_confined(field) { :confined } else { :free }
}

// Takes one step, unless it has settled. The new velocity is the one that moves the bob, since the
// old one would give it a little energy at every step.
pub fn Bob.swing(edit self, field: Field) {
  // Each step is judged once, by where it leaves the bob.
  claim @fate == (old @fate).after(@judge(field))
  claim if old @fate is :settled(_) { identical(self, old self) }

  // Neither being slow nor having swung for a long time is enough to be caught.
  claim if @fate == :caught { old @fate == :caught or @is_confined(field) }
  claim if @is_confined(field) and @calm_at(field) is none { @fate is :caught | :settled(_) }

  if @fate is :settled(_) { return }
  @velocity += (field.force(@at) - @velocity * field.friction) * step_time
  @at += @velocity * step_time
  if @fate != :caught { @fate = @fate.after(@judge(field)) }
  @steps = @steps +% 1
}

// Whether it's as it was `steps_to_tell` steps before, so that more steps would change nothing.
pub fn Bob.has_stopped(self, before: Bob) -> Bool {
  @fate == before.fate
    and (@at - before.at).max_abs_component() < least_change
    and (@velocity - before.velocity).max_abs_component() < least_change
}

// Where it was a part of a step ago, which lets slow motion be drawn smoothly.
pub fn Bob.was_at(self, steps_ago: F32) -> Vec2 { @at - @velocity * (steps_ago * step_time) }

// A bob that has been swung this many times.
spec fn Bob.after_swings(self, field: Field, swings: Int) -> Bob {
  if swings <= 0 { return self }
  var bob = @after_swings(field, swings - 1)
  bob.swing(field)
  bob
}

// Whether it was calm at this magnet after each of the `steps` swings up to the one numbered `end`.
spec fn Bob.has_stayed(self, field: Field, end: Int, magnet: MagnetId, steps: Int) -> Bool {
  steps <= end and every at in end - steps + 1..=end {
    @after_swings(field, at).calm_at(field) == some(magnet)
  }
}

// On any table, swinging assigns a bob to a magnet only after 75 calm steps in a row there.
pub proof fn swings_settle_only_after_a_stay(start: Bob, field: Field, end: Int) {
  require start.fate == :roaming and end >= 0
  claim match start.after_swings(field, end).fate {
    :roaming | :caught => true
    :lingering(magnet, steps) => start.has_stayed(field, end, magnet, steps)
    :settled(magnet) => any at in 0..=end { start.has_stayed(field, at, magnet, 75) }
  }

  if end > 0 { swings_settle_only_after_a_stay(start, field, end - 1) }
}

// A swinging bob that makes such a stay is always assigned, and to that very magnet, unless it had
// been caught before.
pub proof fn every_swing_counts(start: Bob, field: Field, end: Int, magnet: MagnetId, steps: Int) {
  require start.fate == :roaming and steps >= 1 and start.has_stayed(field, end, magnet, steps)
  require start.after_swings(field, end - steps).fate != :caught
  claim match start.after_swings(field, end).fate {
    :roaming | :caught => false
    :lingering(at, counted) => at == magnet and counted >= steps
    :settled(at) => at == magnet
  }

  claim if steps >= 75 { start.after_swings(field, end).fate == :settled(magnet) }

  stops_at_its_magnet(start, field, end)
  if steps > 1 { every_swing_counts(start, field, end - 1, magnet, steps - 1) }
}

// An assigned bob is never found away from its magnet, or at one that isn't on the table.
pub proof fn stops_at_its_magnet(start: Bob, field: Field, end: Int) {
  require start.fate == :roaming

  spec bob = start.after_swings(field, end)
  claim if bob.fate is :settled(magnet) {
    bob.calm_at(field) == some(magnet) and bob.is_slow_and_close(field, magnet)
  }

  if end > 0 { stops_at_its_magnet(start, field, end - 1) }
}

// However long a caught bob swings on, it's still caught, and so never settles.
pub proof fn stays_caught(bob: Bob, field: Field, swings: Int) {
  require bob.fate == :caught
  claim bob.after_swings(field, swings).fate == :caught

  if swings > 0 { stays_caught(bob, field, swings - 1) }
}
