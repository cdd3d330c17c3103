import shading { random }
import ./square { whole_table }

fn map_of(magnet_at: fn(Int, Int) -> Int) -> List<Fate> {
  List.filled_by(bob_count, k => Fate.settled(u32(magnet_at(k % 320, k / 320))))
}

test "a jumbled patch is chosen over fine stripes" {
  fates = map_of((column, row) => {
    is_jumbled = 240 <= column < 260 and 60 <= row < 80
    if is_jumbled { (random(row * 320 + column) * 3).to_int_clamped(0, 2) } else { column % 3 }
  })

  expect most_tangled(whole_table, fates) == some(whole_table.starting_point(250, 70))
}

test "a map with one straight border has no tangle" {
  expect most_tangled(whole_table, map_of((column, _) => column / 170)) is none
}
