import ./presets { Preset }

test "the presets have their magnets where they should" {
  expect Preset.all.map(preset => preset.layout().spots.size) == [3, 4, 3, 5, 4]
  expect Preset.triangle.layout().spots
    == [Spot { x: 0, y: -100 }, Spot { x: 87, y: 50 }, Spot { x: -87, y: 50 }]
}

test "a magnet can come within 70 mm of another, and no closer" {
  var row = Preset.row.layout()
  row.move(0, Spot { x: -70, y: 0 })
  row.move(0, Spot { x: -69, y: 0 })
  expect row.spots[0] == Spot { x: -70, y: 0 }
}

test "a place beyond the table's edge gives a spot on the edge" {
  expect Spot.nearest(-1e9, 12.6) == Spot { x: -200, y: 13 }
}

test "there's always room to add up to six magnets" (preset: Preset, moves: [(MagnetId, Spot)]) {
  var magnets = preset.layout()
  for (magnet, to) in moves { magnets.move(magnet, to) }
  for _ in 0..4 {
    expected = min(magnets.spots.size + 1, 6)
    magnets.add()
    expect magnets.spots.size == expected
  }
}

test "the last two magnets can't be removed" {
  var row = Preset.row.layout()
  for _ in 0..3 { row.remove() }
  expect row.spots == [Spot { x: -120, y: 0 }, Spot { x: 0, y: 0 }]
}
