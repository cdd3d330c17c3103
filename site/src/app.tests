import test_tabs { BrowserTab, becomes_true, css, open_tab, wait }
import vectors { vec2 }
import ./fate { MagnetId }
import ./pair { Pair }
import ./pendulum { Field }
import ./samples { either_side, rig_of, triangle, wide_triangle }
import ./square { whole_table }
import ./page_tests/helpers {
  Shade, adds_up, are_about, brightness_at, caught, click_at, levels, look_after, open_page,
  open_table, open_without_tour, point_to, seen_at, tallies, triangle_tallies, verdicts,
  wide_triangle_tallies, zoom_in,
}

with test_tabs

// Checks the picture against bobs that are swung on the CPU, and returns where the ones that it
// checked ended. It passes over the magnets, the caught bobs' arrows, and places near a border,
// where one pixel blends several stitches.
fn check_map(tab: BrowserTab, field: Field, is_measured: Bool = false) -> List<MagnetId?> {
  // A slip of one stitch matters beside a border, so the gray begins one stitch further from it.
  block = if is_measured { 5 } else { 3 }
  paints = if is_measured { [Shade.gray; 3] } else { [Shade.coral, Shade.gold, Shade.teal] }
  var checked = List<MagnetId?>()
  var covered = field.magnets[..field.count].list()
  if field.hollow is some(hollow) { covered.push(hollow.floor) }
  for k in 0..144 {
    (x, y) = (F64(k % 12) * 40.0 - 215.0, F64(k / 12) * 40.0 - 230.0)
    if covered.any(at => (at.to_f64() * 100.0 - vec2(x, y)).length() < 27.0) { continue }

    endings = List.filled_by(block * block, n => {
      start =
        vec2(x + F64(n % block - block / 2) * 1.5, y + F64(n / block - block / 2) * 1.5) / 100.0
      Pair(whole_table, start, field).first.ending.magnet()
    })

    if endings.all(ending => ending == endings[0]) {
      expected = endings[0].map(magnet => paints[magnet]) else Shade.dark
      expect (x, y, seen_at(tab, x, y)) == (x, y, expected)
      checked.push(endings[0])
    }
  }

  checked
}

// The centers of the 6 cm squares that have a pale line along all four sides. It looks at the
// middle of each block of 20 stitches, which are the places that the tour chooses among.
fn outlined_squares(tab: BrowserTab) -> List<(F64, F64)> {
  centers = List.filled_by(196, k => (F64(k % 14) * 30.0 - 194.25, F64(k / 14) * 30.0 - 194.25))
  centers.filter(((x, y)) => [-20.0, 0.0, 20.0].all(along => {
    sides = [(along, -30.0), (along, 30.0), (-30.0, along), (30.0, along)]
    sides.all(((across, down)) => seen_at(tab, x + across, y + down) == :pale)
  }))
}

fn says_all_are_caught(tab: BrowserTab) -> Bool {
  tab.is_visible("{tallies(tab)[0].with_commas()} of these are caught between the magnets.")
}

// Whether four pale arrows, with gaps between them, point in at this place.
fn is_marked(tab: BrowserTab, x: F64, y: F64) -> Bool {
  [(1.0, 1.0), (1.0, -1.0), (-1.0, -1.0), (-1.0, 1.0)].all(((across, down)) => {
    [12.0, 20.0, 30.0].all(out => seen_at(tab, x + across * out, y + down * out) == :pale)
      and seen_at(tab, x + (across + down) * 12.0, y + (down - across) * 12.0) != :pale
  })
}

test "three magnets stand on a dark table" {
  set_time_limit(10m)
  tab = open_page()
  look_after(tab, 1s)
  expect seen_at(tab, 0.0, -100.0) == :coral
  expect seen_at(tab, 87.0, 50.0) == :gold
  expect seen_at(tab, -87.0, 50.0) == :teal
  expect seen_at(tab, -262.0, 0.0) == :dark
}

test "the handkerchief is laid flat, and then draws in and folds" {
  set_time_limit(10m)
  tab = open_page()
  look_after(tab, 1s)
  expect seen_at(tab, -232.0, 232.0) == :blue and seen_at(tab, 232.0, -232.0) == :blue
  expect seen_at(tab, 210.0, 15.0) == :pale  // This is the stripe round its border.
  expect seen_at(tab, 135.0, 15.0) == :violet

  look_after(tab, 3s)
  expect seen_at(tab, -232.0, 232.0) == :dark
  expect seen_at(tab, 0.0, -50.0) != :dark
}

test "the map fills in from the magnets outward, and the tallies add up all along" {
  set_time_limit(20m)
  tab = open_without_tour()
  expect tab.texts(css(".tallies li"))
    == ["Swinging 102,400", "Coral 0", "Gold 0", "Teal 0", "Released 102,400"]
  for _ in 0..12 {
    wait(1s)
    expect tallies(tab)[..4].sum() == 102_400
  }

  look_after(tab, 1s)
  expect tallies(tab).all(count => count > 0) and tallies(tab)[..4].sum() == 102_400
  expect seen_at(tab, -232.0, 232.0) == :dark

  look_after(tab, 12s)
  expect seen_at(tab, 0.0, -60.0) == :coral
  expect seen_at(tab, 52.0, 30.0) == :gold
  expect seen_at(tab, -52.0, 30.0) == :teal
  expect seen_at(tab, -232.0, 232.0) != :dark
  expect check_map(tab, triangle().field).size >= 25

  // Gold and Teal are mirror images, so they share the bobs equally.
  [swinging, coral, gold, teal, _] = tallies(tab) else panic("there should be five rows")
  expect swinging == 0 and coral + gold + teal == 102_400
  expect coral > 25_000 and gold > 25_000 and (gold - teal).abs() < 50

  // Tracing leaves the dyes as bright as they were.
  places = [(0.0, -60.0), (52.0, 30.0), (-52.0, 30.0)]
  untraced = places.map(((x, y)) => brightness_at(tab, x, y))
  tab.click("Trace two bobs")
  point_to(tab, 0.0, -90.0)
  look_after(tab, 250ms)
  expect tab.has_text(css("#hint"), "Both end at Coral")
  expect places.map(((x, y)) => brightness_at(tab, x, y)) == untraced

  // The tour finds a tangle in this real map, and after a rest it outlines that one square.
  tab.click("Tour by itself")
  look_after(tab, 1s)
  expect outlined_squares(tab).is_empty()
  look_after(tab, 3s)
  [(x, y)] = outlined_squares(tab) else panic("there should be one outline")
  expect seen_at(tab, x, y) != :pale and levels(tab) == ["×1"]

  // Then it dives, and the inset shows the fresh cloth where the outline was.
  look_after(tab, 2s)
  expect levels(tab) == ["×1", "×8"]
  expect seen_at(tab, x, y, canvas: "#inset") == :pale
}

test "a finished map is bare wherever a bob stopped between the magnets" {
  set_time_limit(20m)
  tab = open_table(wide_triangle)
  look_after(tab, 50s)

  wide = rig_of(wide_triangle).field
  checked = check_map(tab, wide)
  expect checked.count(ending => ending is none) >= 10
  for magnet in 0..u32(3) { expect checked.count(ending => ending == some(magnet)) >= 10 }

  // Those bobs are heaped in the middle, and still count as swinging.
  expect seen_at(tab, 0.0, 0.0) == :pale
  expect 21_000 < tallies(tab)[0] < 21_700 and tallies(tab)[..4].sum() == 102_400

  // Measuring turns just the painted starts gray.
  tab.press("m")
  look_after(tab, 250ms)
  measured = check_map(tab, wide, is_measured: true)
  expect measured.count(ending => ending is none) >= 10
  expect measured.count(ending => ending is not none) >= 30
}

test "the panel says how many of the swinging bobs are caught between the magnets" {
  set_time_limit(80m)
  tab = open_table(wide_triangle)
  look_after(tab, 60s)
  expect are_about(tallies(tab), wide_triangle_tallies)
  expect says_all_are_caught(tab) and is_marked(tab, 0.0, 0.0)

  tab.press("m")
  expect are_about(verdicts(tab), [15_730, 86_670, 0])

  // A fresh square starts its own count, and all of this one lies in the hollow.
  click_at(tab, 0.0, 0.0)
  expect caught(tab) is none and tab.has_text(css("#scale"), "6.0 cm wide")
  look_after(tab, 60s)
  expect tallies(tab) == [102_400, 0, 0, 0, 102_400] and says_all_are_caught(tab)
  for x in [-200.0, -100.0, 100.0, 200.0] {
    expect [-200.0, 0.0, 200.0].all(y => seen_at(tab, x, y) == :dark)
  }

  for length in ["3.0 mm", "1.5 mm", "750 µm", "375 µm", "188 µm"] {
    tab.click("{length} 0.0%")
    expect verdicts(tab) == [0, 102_400, 0]
  }

  tab.click("×1")
  expect are_about(tallies(tab), wide_triangle_tallies)
  expect says_all_are_caught(tab) and are_about(verdicts(tab), [15_730, 86_670, 0])
}

test "the line and the mark are the chosen map's" {
  set_time_limit(20m)
  tab = open_table(wide_triangle)
  expect becomes_true(20s, () => caught(tab) is not none)

  // Until its bobs have gathered, this map's cloth fills the gaps between the arrows.
  tab.press("f")
  wait(5s)

  // This square is beside Gold, and none of its bobs is caught.
  click_at(tab, 173.0, 140.0)
  tab.click("Pause")
  tab.click("×1")
  look_after(tab, 1s)
  expect caught(tab) is not none and is_marked(tab, 0.0, 0.0)

  // Scrolling holds the view where it is.
  tab.click("×8")
  tab.scroll_by(css("#table"), 0.0, 1.0)
  look_after(tab, 1s)
  expect caught(tab) is none and not is_marked(tab, 0.0, 0.0)
  expect seen_at(tab, 0.0, -200.0) == :coral
}

test "a × button chooses its map and shows as pressed, and a fresh release chooses itself" {
  tab = open_tab("/")
  zoom_in(tab, 4)
  tab.press("r")
  [_, inner] = levels(tab) else panic("there should be two buttons")
  pressed = css(".levels [aria-pressed=true]")
  expect tab.texts(pressed) == [inner] and not tab.has_text(css("#scale"), "48 cm wide")
  tab.click("×1")
  for key in ["+", "left"] { tab.press_in(css("#table"), key) }
  expect tab.texts(pressed) == ["×1"] and tab.has_text(css("#scale"), "48 cm wide")
}

test "the mark is where the caught bobs gather, and waits until there are some" {
  set_time_limit(20m)
  tab = open_table([(152, 8), (-180, 71), (-118, -159)])
  look_after(tab, 1s)
  expect caught(tab) is none and not is_marked(tab, -51.2, -22.8)
  look_after(tab, 20s)
  expect is_marked(tab, -51.2, -22.8) and not is_marked(tab, 0.0, 0.0)
}

test "every bob that's left is caught, in a deep hollow or a shallow one" {
  set_time_limit(20m)
  (y, swinging, each_magnet) = each((200, 89_904, 6_248), (0, 47_212, 27_594))
  tab = open_table([(-200, -y), (200, y)])
  wait(60s)
  expect are_about(tallies(tab), [swinging, each_magnet, each_magnet, 102_400])
  expect says_all_are_caught(tab)
}

test "the caught bobs' figure rises while others swing, and never falls, even if the GPU is lost" {
  set_time_limit(20m)
  tab = open_table(wide_triangle)
  var figures: List<Int> = [0]
  for frame in 0..60 {
    if frame == 36 { tab.lose_gpu(missing_for: 1s) }
    wait(250ms)
    figure = caught(tab) else 0
    expect figures[frame] <= figure <= tallies(tab)[0] and adds_up(tallies(tab))
    figures.push(figure)
    if frame == 35 { expect 0 < figure < tallies(tab)[0] }
  }

  expect figures[60] > figures[36]
}

test "the line and the mark go when the magnets are put back, and don't return" {
  set_time_limit(20m)
  tab = open_table(wide_triangle)
  wait(60s)
  expect caught(tab) is not none
  tab.click("Triangle")
  expect caught(tab) is none
  look_after(tab, 250ms)
  expect not is_marked(tab, 0.0, 0.0)
  always(() => caught(tab) is none, () => look_after(tab, 40s))
  expect not is_marked(tab, 0.0, 0.0)
  expect are_about(tallies(tab), triangle_tallies)
}

test "bobs that dawdle in an almost level middle are swung on until they settle" {
  set_time_limit(20m)
  tab = open_table(either_side(195))
  always(() => caught(tab) is none, () => look_after(tab, 45s))
  expect tallies(tab)[0] > 10_000 and not is_marked(tab, 0.0, 0.0)
  always(() => caught(tab) is none, () => wait(105s))
  [swinging, coral, gold, _] = tallies(tab) else panic("there should be four rows")
  expect swinging < 600 and are_about([coral, gold], [51_050, 51_050])
}

test "a square that's released inside a painted area is blank until its own bobs settle" {
  set_time_limit(40m)
  tab = open_page()
  look_after(tab, 17s)
  expect seen_at(tab, -52.0, 50.0) == :teal
  click_at(tab, -52.0, 50.0)
  expect tab.texts(css("#scale"))
    == ["It’s 6.0 cm wide. Neighbors start 188 µm apart, about the size of a grain of sand."]
  expect tallies(tab) == [102_400, 0, 0, 0, 102_400]

  // From here on, places are where they'd be in the picture if it showed the whole table.
  tab.click("×8")
  look_after(tab, 3s)
  expect seen_at(tab, 220.0, 0.0) == :dark and seen_at(tab, 255.0, 0.0) == :teal
  look_after(tab, 17s)
  expect seen_at(tab, 220.0, 0.0) == :teal
  expect tallies(tab) == [0, 0, 0, 102_400, 102_400]
}

test "the square that a click would release is outlined, and the wheel zooms" {
  set_time_limit(10m)
  tab = open_page()
  point_to(tab, 190.0, 190.0)
  look_after(tab, 5s)
  expect seen_at(tab, 220.0, 190.0) == :pale and seen_at(tab, 190.0, 190.0) == :dark

  tab.scroll_by(css("#table"), 0.0, -2000.0)
  tab.scroll_by(css("#table"), 0.0, -2000.0)
  tab.click("Release here")
  expect levels(tab).size == 2
}

test "the view pulls back to follow a small square, while the inset rides along with it" {
  set_time_limit(10m)
  tab = open_page()
  expect not tab.is_visible(css("#caption"))
  click_at(tab, 0.0, 180.0)
  look_after(tab, 1500ms)
  expect tab.texts(css("#caption")) == ["The whole table, 48 cm across"]
  expect seen_at(tab, 87.0, 50.0, canvas: "#inset") == :gold

  look_after(tab, 2500ms)
  expect tab.has_text(css("#caption"), "Riding along")
  expect seen_at(tab, 0.0, -100.0) == :coral
  expect brightness_at(tab, 0.0, 30.0) > brightness_at(tab, 6.0, 30.0) + 20  // This is the string.
  expect seen_at(tab, 0.0, 0.0, canvas: "#inset") != :dark
  expect seen_at(tab, 250.0, 250.0, canvas: "#inset") == :dark
}

test "drops of dye fly in from their magnet's side, ahead of the paint" {
  set_time_limit(40m)
  tab = open_page()
  click_at(tab, -35.0, 50.0)
  tab.click("Pause")
  wait(3s)

  // This square is so small that its bobs all settle together, at the Teal magnet on its left.
  click_at(tab, 0.0, 0.0)
  tab.click("×64")
  expect becomes_true(30s, () => tallies(tab)[3] > 0)
  look_after(tab, 500ms)
  expect any x in -230..0 by 10 { seen_at(tab, F64(x), 0.0) == :teal }
  expect seen_at(tab, 230.0, 0.0) == :dark
}
