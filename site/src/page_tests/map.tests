// The map, from the bare table to the last drop of dye.
import test_tabs { BrowserTab, becomes_true, css, wait }
import vectors { vec2 }
import ../fate { MagnetId }
import ../pair { Pair }
import ../pendulum { Field }
import ../samples { rig_of, triangle, wide_triangle }
import ../square { whole_table }
import ./helpers {
  Shade, brightness_at, click_at, levels, look_after, open_page, open_table, open_without_tour,
  point_to, seen_at, tallies,
}

with test_tabs

// Checks the picture against bobs that are swung on the CPU, and returns where the ones that it
// checked ended. It passes over the magnets, the caught bobs' arrows, and places near a border,
// where one pixel blends several stitches.
fn check_map(tab: BrowserTab, field: Field, is_measured: Bool = false) -> List<MagnetId?> {
  // A slip of one stitch matters beside a border, so the gray begins one stitch further from it.
  block = if is_measured { 5 } else { 3 }
  paints = if is_measured { [Shade.gray; 3] } else { [Shade.coral, Shade.gold, Shade.teal] }
  var checked = List<MagnetId?>()
  var covered = field.magnets[..field.count].list()
  if field.hollow is some(hollow) { covered.push(hollow.floor) }
  for k in 0..144 {
    (x, y) = (F64(k % 12) * 40.0 - 215.0, F64(k / 12) * 40.0 - 230.0)
    if covered.any(at => (at.to_f64() * 100.0 - vec2(x, y)).length() < 27.0) { continue }

    endings = List.filled_by(block * block, n => {
      start =
        vec2(x + F64(n % block - block / 2) * 1.5, y + F64(n / block - block / 2) * 1.5) / 100.0
      Pair(whole_table, start, field).first.magnet()
    })

    if endings.all(ending => ending == endings[0]) {
      expected = endings[0].map(magnet => paints[magnet]) else Shade.dark
      expect (x, y, seen_at(tab, x, y)) == (x, y, expected)
      checked.push(endings[0])
    }
  }

  checked
}

// The centers of the 6 cm squares that have a pale line along all four sides. It looks at the
// middle of each block of 20 stitches, which are the places that the tour chooses among.
fn outlined_squares(tab: BrowserTab) -> List<(F64, F64)> {
  centers = List.filled_by(196, k => (F64(k % 14) * 30.0 - 194.25, F64(k / 14) * 30.0 - 194.25))
  centers.filter(((x, y)) => [-20.0, 0.0, 20.0].all(along => {
    sides = [(along, -30.0), (along, 30.0), (-30.0, along), (30.0, along)]
    sides.all(((across, down)) => seen_at(tab, x + across, y + down) == :pale)
  }))
}

test "three magnets stand on a dark table" {
  set_time_limit(10m)
  tab = open_page()
  look_after(tab, 1s)
  expect seen_at(tab, 0.0, -100.0) == :coral
  expect seen_at(tab, 87.0, 50.0) == :gold
  expect seen_at(tab, -87.0, 50.0) == :teal
  expect seen_at(tab, -262.0, 0.0) == :dark
}

test "the map fills in from the magnets outward, and the tallies add up all along" {
  set_time_limit(20m)
  tab = open_without_tour()
  expect tab.texts(css(".tallies li"))
    == ["Swinging 102,400", "Coral 0", "Gold 0", "Teal 0", "Released 102,400"]
  for _ in 0..12 {
    wait(1s)
    expect tallies(tab)[..4].sum() == 102_400
  }

  look_after(tab, 1s)
  expect tallies(tab).all(count => count > 0) and tallies(tab)[..4].sum() == 102_400
  expect seen_at(tab, -232.0, 232.0) == :dark

  look_after(tab, 12s)
  expect seen_at(tab, 0.0, -60.0) == :coral
  expect seen_at(tab, 52.0, 30.0) == :gold
  expect seen_at(tab, -52.0, 30.0) == :teal
  expect seen_at(tab, -232.0, 232.0) != :dark
  expect check_map(tab, triangle().field).size >= 25

  // Gold and Teal are mirror images, so they share the bobs equally.
  [swinging, coral, gold, teal, _] = tallies(tab) else panic("there should be five rows")
  expect swinging == 0 and coral + gold + teal == 102_400
  expect coral > 25_000 and gold > 25_000 and (gold - teal).abs() < 50

  // Tracing leaves the dyes as bright as they were.
  places = [(0.0, -60.0), (52.0, 30.0), (-52.0, 30.0)]
  untraced = places.map(((x, y)) => brightness_at(tab, x, y))
  tab.click("Trace two bobs")
  point_to(tab, 0.0, -90.0)
  look_after(tab, 250ms)
  expect tab.has_text(css("#hint"), "Both end at Coral")
  expect places.map(((x, y)) => brightness_at(tab, x, y)) == untraced

  // The tour finds a tangle in this real map, and after a rest it outlines that one square.
  tab.click("Tour by itself")
  look_after(tab, 1s)
  expect outlined_squares(tab).is_empty()
  look_after(tab, 3s)
  [(x, y)] = outlined_squares(tab) else panic("there should be one outline")
  expect seen_at(tab, x, y) != :pale and levels(tab) == ["×1"]

  // Then it dives, and the inset shows the fresh cloth where the outline was.
  look_after(tab, 2s)
  expect levels(tab) == ["×1", "×8"]
  expect seen_at(tab, x, y, canvas: "#inset") == :pale
}

test "a finished map is bare wherever a bob stopped between the magnets" {
  set_time_limit(20m)
  tab = open_table(wide_triangle)
  look_after(tab, 50s)

  wide = rig_of(wide_triangle).field
  checked = check_map(tab, wide)
  expect checked.count(ending => ending is none) >= 10
  for magnet in 0..u32(3) { expect checked.count(ending => ending == some(magnet)) >= 10 }

  // Those bobs are heaped in the middle, and still count as swinging.
  expect seen_at(tab, 0.0, 0.0) == :pale
  expect 21_000 < tallies(tab)[0] < 21_700 and tallies(tab)[..4].sum() == 102_400

  // Measuring turns just the painted starts gray.
  tab.press("m")
  look_after(tab, 250ms)
  measured = check_map(tab, wide, is_measured: true)
  expect measured.count(ending => ending is none) >= 10
  expect measured.count(ending => ending is not none) >= 30
}

test "drops of dye fly in from their magnet's side, ahead of the paint" {
  set_time_limit(40m)
  tab = open_page()
  click_at(tab, -35.0, 50.0)
  tab.click("Pause")
  wait(3s)

  // This square is so small that its bobs all settle together, at the Teal magnet on its left.
  click_at(tab, 0.0, 0.0)
  tab.click("×64")
  expect becomes_true(30s, () => tallies(tab)[3] > 0)
  look_after(tab, 500ms)
  expect any x in -230..0 by 10 { seen_at(tab, F64(x), 0.0) == :teal }
  expect seen_at(tab, 230.0, 0.0) == :dark
}
