import ../fate { Fate }
import ../samples { triangle }

test "long after a bob's last step, its stitch is painted just if it settled" (
  fate: Fate,
  steps: u16,
  is_dyed: Bool,
) {
  color =
    stitch_color(Bob { at: Vec2.zero(), fate, steps }, 99_999, triangle().field, is_dyed: is_dyed)
  expect color.a == (if fate is :settled(_) { 1 } else { 0 })
}

test "a stitch stays clear until its drop has landed" {
  bob = Bob { at: Vec2.zero(), fate: :settled(1), steps: 100 }
  expect stitch_color(bob, 120, triangle().field) == transparent
  expect stitch_color(bob, 150, triangle().field) == dyes.color_of(1).opaque()
}

test "a stitch takes the dye of its own magnet" (magnet: MagnetId) {
  bob = Bob { at: Vec2.zero(), fate: :settled(magnet), steps: 100 }
  expect stitch_color(bob, 150, triangle().field) == dyes.color_of(magnet).opaque()
}

test "the last bob to settle is painted before the clock stops" {
  var whole = Release(0, triangle(), whole_table)
  for _ in 0..4 * each(3, 20, 60) { whole.advance(0.25) }
  bob = Bob { at: Vec2.zero(), fate: :settled(0), steps: whole.steps_due() }
  whole.record(List.filled(102_400, bob.fate))
  while whole.phase() != :stopped { whole.advance(0.25) }
  expect stitch_color(bob, F32(whole.clock), triangle().field).a == 1
}

test "while a slip is measured, a start keeps its dye only if that slip is known to matter" {
  var bobs = Grid.filled(320, 320, Bob { at: Vec2.zero(), fate: :settled(0) })
  bobs.update((column, row, edit bob) => {
    if column == 100 and row == 50 { bob.fate = :caught }
    if column == 200 and row == 50 { bob.fate = :roaming }
  })

  dyed = List.filled_by(320, k => k).filter(column => keeps_its_dye(bobs, column, 50, Slip.four))
  expect dyed == [96, 100, 104] and keeps_its_dye(bobs, 7, 50, none)
}
