import shading { direction, random }
import ./layout { Spot }
import ./presets { Preset }
import ./samples { either_side, rig_of, triangle }

fn swung(start: Bob, field: Field, steps: Int) -> Bob {
  var bob = start
  for _ in 0..steps { bob.swing(field) }
  bob
}

fn random_bob(seed: Int) -> Bob {
  Bob { at: (vec2(random(seed * 2), random(seed * 2 + 1)) - 0.5) * 4.8 }
}

test "a bob that's let go beside a magnet settles there" {
  magnet = each(0..3)
  bob = swung(Bob { at: triangle().field.magnets[magnet] * 1.2 }, triangle().field, 2000)
  expect bob.fate == :settled(u32(magnet))
}

test "a bob is assigned only after 75 steps of being slow and close to its magnet" {
  field = Field(each(Preset.all).layout(), each(10, 30))
  for seed in 0..40 {
    var bob = random_bob(seed), history = List<Bob>()
    while bob.fate is not :settled(_) and history.size < 5000 {
      bob.swing(field)
      history.push(bob)
    }

    magnet = field.magnets[bob.fate.resting_place() else panic("it never settled")]
    for before in history[history.size - 75..] {
      expect before.velocity.length() <= 0.5 and (before.at - magnet).length() <= 0.25
    }
  }
}

test "an assigned bob wouldn't have left its magnet if it had been allowed to swing on" {
  field = Field(each(Preset.all).layout(), each(10, 30))
  for seed in 0..40 {
    assigned = swung(random_bob(seed), field, 5000)
    var freed = assigned
    for _ in 0..1000 { freed = swung(Bob { ..freed, fate: :roaming }, field, 1) }
    expect freed.calm_at(field) == assigned.fate.resting_place()
  }
}

test "a bob that comes to rest far from every magnet is never assigned" {
  corners = rig_of([(-200, -200), (200, 200)]).field
  bob = swung(Bob { at: vec2(0.5, -0.2) }, corners, 5000)
  expect bob.velocity.length() < 0.001 and bob.fate == :caught
}

test "a bob that races over a magnet isn't calm there" {
  expect Bob { at: vec2(0, -1), velocity: vec2(0.51, 0) }.calm_at(triangle().field) is none
  expect Bob { at: vec2(0, -1), velocity: vec2(0.49, 0) }.calm_at(triangle().field) == some(0)
}

test "a still bob is calm only within 2.5 cm of a magnet" {
  expect triangle().field.survey(vec2(0.87, 0.76)).close_to is none
  expect triangle().field.survey(vec2(0.87, 0.74)).close_to == some(1)
  expect Bob { at: vec2(0, -0.74) }.calm_at(triangle().field) is none
  expect Bob { at: vec2(0, -0.76) }.calm_at(triangle().field) == some(0)
}

test "a slow bob isn't calm if it has the energy to swing out beyond 2.5 cm" {
  bob = each(Bob { at: vec2(0, -1.24) }, Bob { at: vec2(0, -0.76), velocity: vec2(0, 0.4) })
  expect triangle().field.survey(bob.at).close_to == some(0)
  expect bob.calm_at(triangle().field) is none
  expect any steps in 1..60 { swung(bob, triangle().field, steps).at.y > -0.75 }
}

test "the force points down the slope of the potential" {
  (field, at) = (triangle().field, random_bob(each(0..20)).at)
  nudge = each(vec2(0.01, 0), vec2(0, 0.01))
  rise = field.potential(at + nudge) - field.potential(at - nudge)
  expect (rise + 2 * field.force(at).dot(nudge)).abs() < 0.0002
}

// Two to six magnets in a ring, where none crowds another.
fn roomy_ring(count: Int, turn: F32) -> List<(Int, Int)> {
  List.filled_by(count, k => {
    at = (direction(turn + F32(k) * 6.283 / F32(count)) * 130).to_f64()
    (at.x.to_int_clamped(), at.y.to_int_clamped())
  })
}

test "every magnet on the table pulls a bob" (seed: u32) {
  places = roomy_ring(each(2..=6), random(seed) * 6.283)
  (field, at) = (rig_of(places).field, random_bob(seed).at)
  var pull = at.to_f64() * -0.5
  for (x, y) in places {
    toward = vec2(F32(x), F32(y)).to_f64() / 100.0 - at.to_f64()
    pull += toward / (toward.length_squared() + 0.09).pow(1.5)
  }

  expect (swung(Bob { at }, field, 1).velocity.to_f64() / 0.02 - pull).length() < 1e-4
}

test "every magnet on the table can be settled at" (seed: u32, friction: Friction) {
  places = roomy_ring(each(2..=6), random(seed) * 6.283)
  field = rig_of(places, friction: friction).field
  for magnet, (x, y) in places {
    beside = Bob { at: vec2(F32(x + 10), F32(y)) / 100 }
    expect swung(beside, field, 2000).fate == :settled(u32(magnet))
  }
}

test "a bob that creeps past one magnet is assigned to the one where it ends" {
  crowded_row = rig_of([(60, 0), (130, 0), (200, 0)]).field
  expect swung(Bob { at: vec2(2.1, 0) }, crowded_row, 4500).fate == :settled(1)

  // The third magnet can hold a bob too, though only just.
  expect swung(Bob { at: vec2(1.9, 0) }, crowded_row, 4500).fate == :settled(2)
}

// Each magnet is about as close as it can be to an earlier one, which then all but overpowers it.
fn crowded_table(seed: Int) -> Field {
  var spots: List<Spot> = [
    Spot.nearest(F64(random(seed)) * 400.0 - 200.0, F64(random(seed + 1)) * 400.0 - 200.0),
  ]
  var attempt = seed + 2
  while spots.size < 2 + seed % 5 {
    neighbor = spots[attempt % spots.size]
    away = (direction(random(attempt) * 6.283) * 71).to_f64()
    more = spots + [Spot.nearest(F64(neighbor.x) + away.x, F64(neighbor.y) + away.y)]
    if Layout.from_spots(more) is not none { spots = more }
    attempt += 1
  }

  rig_of(spots.map(spot => (spot.x, spot.y)), friction: 10 + seed % 21).field
}

// Compares a bob's fate with what becomes of a twin that's never stopped. The twin is judged only
// by where it is, and not by the code that decides whether a bob is calm.
fn is_fate_true(start: Vec2, field: Field) -> Bool {
  bob = swung(Bob { at: start }, field, 4500)
  magnet = bob.fate.resting_place()
    else return field.magnets[..field.count].all(place => (place - bob.at).length() > 0.25)

  var twin = copy bob
  for _ in 0..1000 {
    twin.fate = :roaming
    twin.swing(field)
    if (twin.at - field.magnets[magnet]).length() > 0.25 { return false }
  }

  true
}

fn check_fates(field: Field, seed: Int) {
  for k in 0..30 {
    anywhere = random_bob(seed + k).at
    near_magnet = field.magnets[k % Int(field.count)] + anywhere / 8
    for start in [anywhere, near_magnet] { expect is_fate_true(start, field) }
  }
}

test "on a crowded table, a bob is assigned just if it would stay" (seed: u32) {
  set_time_limit(2m)
  check_fates(crowded_table(seed), seed)
}

test "on any table that dragging makes, a bob is assigned just if it would stay" (
  preset: Preset,
  moves: [(MagnetId, Spot)],
  friction: Friction,
  seed: u32,
) {
  set_time_limit(2m)
  var magnets = preset.layout()
  for (magnet, to) in moves { magnets.move(magnet, to) }
  check_fates(Field(magnets, friction), seed)
}

// Magnets round the table's edge, which often leave a hollow somewhere between them.
fn spread_table(seed: Int) -> Field {
  var spots = List<Spot>(), attempt = seed * 64
  while spots.size < 2 + seed % 5 {
    away = (direction(random(attempt) * 6.283) * (190 + random(attempt + 1) * 100)).to_f64()
    more = spots + [Spot.nearest(away.x, away.y)]
    if spots.is_empty() or Layout.from_spots(more) is not none { spots = more }
    attempt += 2
  }

  rig_of(spots.map(spot => (spot.x, spot.y)), friction: 10 + seed % 21).field
}

// Whether the ground just round it holds it too far from every magnet for it ever to be calm.
fn Bob.is_stranded(self, field: Field) -> Bool {
  field.clearance(@at) > 0
    and Well
      .around(@at, calm_distance, at => field.potential(at))
      .holds(Vec2.zero(), @energy(field))
}

// The judge knows nothing of the table's hollow, and looks only at the ground round the bob itself.
test "a bob that has stopped for good away from the magnets is caught" (seed: u32) {
  set_time_limit(2m)
  for table_seed in Int(seed)..Int(seed) + 5 {
    field = spread_table(table_seed)
    for k in 0..6 {
      bob = swung(Bob { at: random_bob(table_seed + k).at / 2 }, field, 5000)

      // A hollow that can't hold it against this slight push is a very shallow one.
      if Bob { ..bob, velocity: vec2(0.02, 0) }.is_stranded(field) { expect bob.fate == :caught }
    }
  }
}

// If this bob is ever caught, checks that a twin that's never caught keeps away from every magnet.
fn check_catch(start: Bob, field: Field) {
  var twin = copy start
  while twin.fate != :caught {
    if twin.fate is :settled(_) or twin.steps > 3000 { return }
    twin.swing(field)
  }

  for _ in 0..3000 {
    twin.fate = :roaming
    twin.swing(field)
    expect field.magnets[..field.count].all(place => (place - twin.at).length() > 0.25)
  }
}

test "a caught bob could never have reached a magnet" (seed: u32) {
  set_time_limit(2m)
  for table_seed in Int(seed)..Int(seed) + 5 {
    field = spread_table(table_seed)
    for k in 0..6 { check_catch(random_bob(table_seed + k), field) }
  }
}

test "a bob with just enough energy to leave the hollow isn't caught" {
  field = rig_of(either_side(each(198, 199, 200)), friction: each(10, 30)).field
  starts = List.filled_by(100, k => Bob { at: Vec2.zero(), velocity: vec2(F32(k) * 0.003, 0) })
  for start in starts { check_catch(start, field) }
  expect swung(starts[0], field, 1).fate == :caught
  expect swung(starts[99], field, 20_000).fate == :settled(1)
}

test "a hollow's brim is below all of its rim, and its floor is where a bob stops" (seed: u32) {
  set_time_limit(2m)
  for table_seed in Int(seed)..Int(seed) + 5 {
    field = spread_table(table_seed)
    Hollow { floor, well } = field.hollow else continue
    rim = List.filled_by(7200, k => floor + direction(F32(k) * 0.000873) * well.radius)
    expect rim.all(at => field.potential(at) > well.brim)
    expect (swung(Bob { at: floor }, field, 5000).at - floor).length() < 0.001
  }
}

test "a bob that's still is simply swinging, on level ground or in a very shallow hollow" {
  field = rig_of(each(either_side(195), either_side(197), [(0, -40), (35, 21), (-35, 21)])).field
  bob = swung(Bob { at: Vec2.zero() }, field, 10_000)
  expect bob.velocity.length() < 0.001 and bob.fate == :roaming
}

test "a hollow is found even if the middle of the table slopes away from it" {
  field = rig_of([(152, 8), (-180, 71), (-118, -159)]).field
  expect swung(Bob { at: Vec2.zero() }, field, 5000).fate == :settled(0)
  expect swung(Bob { at: vec2(-0.5, -0.2) }, field, 5000).fate == :caught
}

// Swings a bob until it seems to have stopped, if it does within this many steps.
fn stopped(start: Bob, field: Field, most_steps: Int) -> Bob? {
  var bob = start
  for _ in 0..most_steps by steps_to_tell {
    before = copy bob
    bob = swung(bob, field, steps_to_tell)
    if bob.has_stopped(before) { return bob }
  }

  none
}

fn check_stop(start: Bob, field: Field) {
  bob = stopped(start, field, 40_000) else return
  later = swung(bob, field, 40_000)
  expect later.fate == bob.fate and (later.at - bob.at).length() < 1e-5
}

test "a bob that seems to have stopped would have gone nowhere" (seed: u32) {
  set_time_limit(5m)
  for field in [spread_table(seed), crowded_table(seed)] {
    check_stop(Bob { at: random_bob(seed).at / 2 }, field)
  }
}

test "a bob that's barely moving on almost level ground isn't taken to have stopped" {
  set_time_limit(5m)
  (x, y) = each((195, 0), (138, 138), (195, 10), (195, 12))
  field = rig_of([(-x, -y), (x, y)], friction: each(10, 30)).field
  for power in 2..8 { check_stop(Bob { at: vec2(F32(0.1).powi(power), 0) }, field) }
}

test "a bob stops in a very shallow hollow, but not while it lingers at a magnet" {
  shallow = rig_of(either_side(197)).field
  expect stopped(Bob { at: vec2(0.05, 0.5) }, shallow, 20_000)?.fate == some(:roaming)

  at_rest = Bob { at: vec2(0, -1), fate: :lingering(0, 5) }
  expect not Bob { ..at_rest, fate: :lingering(0, 6) }.has_stopped(at_rest)
}
