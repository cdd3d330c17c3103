import shading { random }
import ./layout { Spot }
import ./presets { Preset }

fn triangle() -> Field { Field(Preset.triangle.layout(), usual_friction) }

fn swung(start: Bob, field: Field, steps: Int) -> Bob {
  var bob = start
  for _ in 0..steps { bob.swing(field) }
  bob
}

fn random_bob(seed: Int) -> Bob {
  Bob { at: (vec2(random(seed * 2), random(seed * 2 + 1)) - 0.5) * 4.8 }
}

test "a bob that's let go beside a magnet settles there" {
  magnet = each(0..3)
  bob = swung(Bob { at: triangle().magnets[magnet] * 1.2 }, triangle(), 2000)
  expect bob.fate == :settled(u32(magnet))
}

test "a bob is assigned only after 75 steps of being slow and close to its magnet" {
  field = Field(each(Preset.all).layout(), each(10, 30))
  for seed in 0..40 {
    var bob = random_bob(seed), history = List<Bob>()
    while bob.fate is not :settled(_) and history.size < 5000 {
      bob.swing(field)
      history.push(bob)
    }

    magnet = field.magnets[bob.fate.resting_place() else panic("it never settled")]
    for before in history[history.size - 75..] {
      expect before.velocity.length() <= 0.5 and (before.at - magnet).length() <= 0.25
    }
  }
}

test "an assigned bob wouldn't have left its magnet if it had been allowed to swing on" {
  field = Field(each(Preset.all).layout(), each(10, 30))
  for seed in 0..40 {
    assigned = swung(random_bob(seed), field, 5000)
    var freed = assigned
    for _ in 0..1000 { freed = swung(Bob { ..freed, fate: :roaming }, field, 1) }
    expect freed.calm_at(field) == assigned.fate.resting_place()
  }
}

test "a bob that comes to rest far from every magnet is never assigned" {
  corners = Layout.from_spots([Spot { x: -200, y: -200 }, Spot { x: 200, y: 200 }])
    else panic("they're apart")
  bob = swung(Bob { at: vec2(0.5, -0.2) }, Field(corners, usual_friction), 5000)
  expect bob.velocity.length() < 0.001 and bob.fate == :roaming
}

test "a bob that races over a magnet isn't calm there" {
  expect Bob { at: vec2(0, -1), velocity: vec2(0.51, 0) }.calm_at(triangle()) is none
  expect Bob { at: vec2(0, -1), velocity: vec2(0.49, 0) }.calm_at(triangle()) == some(0)
}

test "a still bob is calm only within 2.5 cm of a magnet" {
  expect Bob { at: vec2(0.87, 0.76) }.calm_at(triangle()) is none
  expect Bob { at: vec2(0.87, 0.74) }.calm_at(triangle()) == some(1)
}

test "the force points down the slope of the potential" {
  (field, at) = (triangle(), random_bob(each(0..20)).at)
  nudge = each(vec2(0.01, 0), vec2(0, 0.01))
  rise = field.potential(at + nudge) - field.potential(at - nudge)
  expect (rise + 2 * field.force(at).dot(nudge)).abs() < 0.0002
}
