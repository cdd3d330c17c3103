import shading { random }
import vectors { vec2 }
import ./pendulum { Bob }
import ./samples { either_side, patch, rig_of, triangle }

fn run_for(edit release: Release, seconds: Int) {
  for _ in 0..seconds * 50 { release.advance(0.02) }
}

test "a release is held still at first, then swings, and at last is worth exploring" {
  var release = Release(0, triangle(), square.whole_table)
  run_for(edit release, 1)
  expect release.steps_due() == 0
  run_for(edit release, 1)
  expect 8 < release.steps_due() < 12
  expect not release.is_worth_exploring()
  run_for(edit release, 60)
  expect release.is_worth_exploring() and release.phase() != :stopped
}

test "a release's clock stops soon after its last bob settles" {
  var release = Release(0, triangle(), square.whole_table)
  run_for(edit release, 15)
  release.record(List.filled(bob_count, Fate.settled(0)))
  run_for(edit release, 1)
  expect release.phase() != :stopped
  run_for(edit release, 1)
  expect release.phase() == :stopped
}

test "the close-up stays tight on a tiny square as it crosses the table" {
  var release = Release(0, triangle(), patch(0.002, x: 1.5, y: -2.0))
  run_for(edit release, 7)
  var middle = Bob { at: release.square.center.to_f32() }
  for _ in 0..release.steps_due() { middle.swing(triangle().field) }
  expect (middle.at.to_f64() - release.square.center).length() > 1.0
  expect release.close_up().contains(middle.was_at(release.steps_ahead()).to_f64())
  expect release.close_up().width < 0.05
}

test "the tangle in a map with bare stitches is found as soon as the map is worth exploring" {
  var release = Release(0, triangle(), square.whole_table)
  var fates = List.filled_by(bob_count, k => Fate.settled(if random(k) < 0.5 { 0 } else { 1 }))
  fates[0] = :roaming
  while release.steps_due() < 4499 { release.advance(0.002) }
  release.record(fates)
  expect release.tangle is none

  while release.steps_due() < 4500 { release.advance(0.002) }
  release.record(fates)
  expect release.tangle is not none
}

test "a bob that dawdles between two distant magnets is swung until it settles" {
  var release = Release(0, rig_of(either_side(195)), square.whole_table)
  run_for(edit release, 120)
  var bob = Bob { at: vec2(0.05, 0.5) }
  for _ in 0..release.steps_due() { bob.swing(release.rig.field) }
  expect bob.fate == :settled(0) and bob.steps > 4500
}

type Wait = Int where 30 <= it <= 300

test "while even one bob is swinging, the steps go on" (seconds: Wait, straggler: u32) {
  // The scouts settle at once in this square, which keeps the test quick.
  var release = Release(0, triangle(), patch(0.1, y: -1.0))
  var fates = List.filled(bob_count, Fate.settled(0))
  fates[Int(straggler) % bob_count] = :roaming
  for _ in 0..seconds { release.advance(1.0) }
  release.record(fates)
  for _ in 0..5 {
    before = release.steps_due()
    release.advance(1.0)
    expect release.steps_due() > before + 100
  }
}

// Coral has every bob but these.
fn coral_but(count: Size, fate: Fate) -> List<Fate> {
  List.filled_by(bob_count, k => if k < count { fate } else { :settled(0) })
}

test "a map can be finished until its last drop has landed, whether or not bobs are caught" {
  var release = Release(0, triangle(), square.whole_table)
  expect release.can_be_finished()
  run_for(edit release, 15)
  release.record(coral_but(each(0, 20_000), :caught))
  run_for(edit release, 1)
  expect release.can_be_finished()
  run_for(edit release, 1)
  expect not release.can_be_finished()
}

test "a release and its finish each go through their phases in order" {
  var release = Release(0, triangle(), square.whole_table)
  expect release.phase() == :held
  run_for(edit release, 2)
  expect (release.phase(), release.finish_phase()) == (:swinging, :unasked)
  release.begin_finish()
  run_for(edit release, 3)
  expect (release.phase(), release.finish_phase()) == (:swinging, :hurrying)
  run_for(edit release, 1)
  (fate, last) = each((Fate.caught, Phase.painted), (Fate.settled(1), Phase.stopped))
  release.record(coral_but(600, fate))
  expect (release.phase(), release.finish_phase()) == (:landing, :winding_down)
  run_for(edit release, 2)
  expect (release.phase(), release.finish_phase()) == (last, :over)
}

test "a finish stops hurrying once every bob has an ending and the drops have landed" {
  var release = Release(0, triangle(), square.whole_table)
  release.begin_finish()
  run_for(edit release, 1)
  caught = each(0, 20_000)
  release.record(coral_but(caught, :caught))
  counted_at = release.clock
  expect release.finish_phase() == :hurrying
  run_for(edit release, 1)
  expect release.finish_phase() != :hurrying and not release.can_be_finished()
  expect counted_at + 156.0 < release.clock < 6000.0
  expect release.is_worth_exploring()
    and release.phase() == (if caught == 0 { :stopped } else { :painted })
}

test "a finish gives stragglers over an hour's steps, and then they go on at the usual pace" {
  frames_a_second = each(4, 60, 144)
  var release = Release(0, triangle(), patch(each(4.8, 0.002)))
  release.begin_finish()
  release.record(coral_but(600, :roaming))
  for _ in 0..frames_a_second * 15 / 4 { release.advance(1.0 / F64(frames_a_second)) }
  expect release.steps_due() > 700_000 and release.finish_phase() != :hurrying

  before = release.steps_due()
  run_for(edit release, 10)
  expect 1299 <= release.steps_due() - before <= 1301
  expect release.phase() != :stopped and release.can_be_finished()
}

test "a finish takes fewer steps in a frame while many bobs are swinging" {
  var release = Release(0, triangle(), square.whole_table)
  release.begin_finish()
  for _ in 0..20 {
    before = release.steps_due()
    release.advance(0.25)
    expect 0 < release.steps_due() - before < 10_000
  }
}

test "a count from partway through a finish doesn't decide where the tangle is" {
  var release = Release(0, triangle(), square.whole_table)
  var fates = List.filled_by(bob_count, k => Fate.settled(if random(k) < 0.5 { 0 } else { 1 }))
  fates[0] = :roaming
  release.begin_finish()
  run_for(edit release, 2)
  release.record(fates)
  expect release.is_worth_exploring() and release.tangle is none

  run_for(edit release, 2)
  release.record(fates)
  expect release.tangle is not none
}

test "a map can be finished again, from where it had got to, until no bob is undecided" {
  var release = Release(0, triangle(), square.whole_table)
  release.begin_finish()
  for (seconds, left) in [(2, 900), (2, 600)] {
    run_for(edit release, seconds)
    release.record(coral_but(left, :roaming))
    expect not release.can_be_finished()
  }

  run_for(edit release, 2)
  release.record(coral_but(599, :roaming))
  expect release.can_be_finished() and release.finish_phase() != :hurrying
  before = release.clock
  release.begin_finish()
  run_for(edit release, 4)
  expect release.clock > before + 700_000.0 and not release.can_be_finished()

  var fates = coral_but(599, :caught)
  fates[0] = :lingering(0, 1)
  release.record(fates)
  run_for(edit release, 2)
  expect release.left_undecided() == 1
  release.record(coral_but(599, :caught))
  expect release.left_undecided() == 0
  run_for(edit release, 2)
  expect not release.can_be_finished()
}

test "a finish that settles no bob at all can be asked for again" {
  var release = Release(0, triangle(), square.whole_table)
  release.begin_finish()
  run_for(edit release, 6)
  release.record(coral_but(bob_count, :roaming))
  expect release.can_be_finished()
}

test "whenever its bobs settle, each finish that leaves some lasts just five seconds" (
  settling: [Bool; 18],
) {
  set_time_limit(2m)
  var release = Release(0, triangle(), square.whole_table), left: Size = 19
  for second, settles in settling {
    if second % 6 == 0 { release.begin_finish() }
    release.advance(1.0)
    if settles { left -= 1 }
    release.record(coral_but(left, :roaming))
    is_up = second % 6 >= 4
    expect release.can_be_finished() == is_up
    expect release.left_undecided() == (if is_up { left } else { 0 })
  }
}
