import test_tabs { BrowserTab, becomes_true, css, open_tab, wait }
import vectors { vec2 }
import ./dyes { dyes }
import ./fate { MagnetId }
import ./layout { Spot }
import ./pair { Pair }
import ./pendulum { Field }
import ./presets { Preset }
import ./samples { either_side, rig_of, triangle, wide_triangle }
import ./square { whole_table }
import ./page_tests/helpers {
  Shade, are_about, brightness_at, caught, click_at, drag, levels, look_after, open_page,
  open_table, open_without_tour, point_to, seen_at, tallies, triangle_tallies, verdicts,
  wait_until_all_settle, wide_triangle_tallies, zoom_in,
}

with test_tabs

// Checks the picture against bobs that are swung on the CPU, and returns where the ones that it
// checked ended. It passes over the magnets, the caught bobs' arrows, and places near a border,
// where one pixel blends several stitches.
fn check_map(tab: BrowserTab, field: Field, is_measured: Bool = false) -> List<MagnetId?> {
  // A slip of one stitch matters beside a border, so the gray begins one stitch further from it.
  block = if is_measured { 5 } else { 3 }
  paints = if is_measured { [Shade.gray; 3] } else { [Shade.coral, Shade.gold, Shade.teal] }
  var checked = List<MagnetId?>()
  var covered = field.magnets[..field.count].list()
  if field.hollow is some(hollow) { covered.push(hollow.floor) }
  for k in 0..144 {
    (x, y) = (F64(k % 12) * 40.0 - 215.0, F64(k / 12) * 40.0 - 230.0)
    if covered.any(at => (at.to_f64() * 100.0 - vec2(x, y)).length() < 27.0) { continue }

    endings = List.filled_by(block * block, n => {
      start =
        vec2(x + F64(n % block - block / 2) * 1.5, y + F64(n / block - block / 2) * 1.5) / 100.0
      Pair(whole_table, start, field).first.ending.magnet()
    })

    if endings.all(ending => ending == endings[0]) {
      expected = endings[0].map(magnet => paints[magnet]) else Shade.dark
      expect (x, y, seen_at(tab, x, y)) == (x, y, expected)
      checked.push(endings[0])
    }
  }

  checked
}

// The centers of the 6 cm squares that have a pale line along all four sides. It looks at the
// middle of each block of 20 stitches, which are the places that the tour chooses among.
fn outlined_squares(tab: BrowserTab) -> List<(F64, F64)> {
  centers = List.filled_by(196, k => (F64(k % 14) * 30.0 - 194.25, F64(k / 14) * 30.0 - 194.25))
  centers.filter(((x, y)) => [-20.0, 0.0, 20.0].all(along => {
    sides = [(along, -30.0), (along, 30.0), (-30.0, along), (30.0, along)]
    sides.all(((across, down)) => seen_at(tab, x + across, y + down) == :pale)
  }))
}

fn adds_up(figures: [Int]) -> Bool { figures[..figures.size - 1].sum() == 102_400 }

fn says_all_are_caught(tab: BrowserTab) -> Bool {
  tab.is_visible("{tallies(tab)[0].with_commas()} of these are caught between the magnets.")
}

// Whether four pale arrows, with gaps between them, point in at this place.
fn is_marked(tab: BrowserTab, x: F64, y: F64) -> Bool {
  [(1.0, 1.0), (1.0, -1.0), (-1.0, -1.0), (-1.0, 1.0)].all(((across, down)) => {
    [12.0, 20.0, 30.0].all(out => seen_at(tab, x + across * out, y + down * out) == :pale)
      and seen_at(tab, x + (across + down) * 12.0, y + (down - across) * 12.0) != :pale
  })
}

test "a browser with no GPU is told what the page needs" {
  expect open_tab("/").is_visible("This page needs a browser that has WebGPU.")
}

test "three magnets stand on a dark table" {
  set_time_limit(10m)
  tab = open_page()
  look_after(tab, 1s)
  expect seen_at(tab, 0.0, -100.0) == :coral
  expect seen_at(tab, 87.0, 50.0) == :gold
  expect seen_at(tab, -87.0, 50.0) == :teal
  expect seen_at(tab, -262.0, 0.0) == :dark
}

test "the handkerchief is laid flat, and then draws in and folds" {
  set_time_limit(10m)
  tab = open_page()
  look_after(tab, 1s)
  expect seen_at(tab, -232.0, 232.0) == :blue and seen_at(tab, 232.0, -232.0) == :blue
  expect seen_at(tab, 210.0, 15.0) == :pale  // This is the stripe round its border.
  expect seen_at(tab, 135.0, 15.0) == :violet

  look_after(tab, 3s)
  expect seen_at(tab, -232.0, 232.0) == :dark
  expect seen_at(tab, 0.0, -50.0) != :dark
}

test "the map fills in from the magnets outward, and the tallies add up all along" {
  set_time_limit(20m)
  tab = open_without_tour()
  expect tab.texts(css(".tallies li"))
    == ["Swinging 102,400", "Coral 0", "Gold 0", "Teal 0", "Released 102,400"]
  for _ in 0..12 {
    wait(1s)
    expect tallies(tab)[..4].sum() == 102_400
  }

  look_after(tab, 1s)
  expect tallies(tab).all(count => count > 0) and tallies(tab)[..4].sum() == 102_400
  expect seen_at(tab, -232.0, 232.0) == :dark

  look_after(tab, 12s)
  expect seen_at(tab, 0.0, -60.0) == :coral
  expect seen_at(tab, 52.0, 30.0) == :gold
  expect seen_at(tab, -52.0, 30.0) == :teal
  expect seen_at(tab, -232.0, 232.0) != :dark
  expect check_map(tab, triangle().field).size >= 25

  // Gold and Teal are mirror images, so they share the bobs equally.
  [swinging, coral, gold, teal, _] = tallies(tab) else panic("there should be five rows")
  expect swinging == 0 and coral + gold + teal == 102_400
  expect coral > 25_000 and gold > 25_000 and (gold - teal).abs() < 50

  // Tracing leaves the dyes as bright as they were.
  places = [(0.0, -60.0), (52.0, 30.0), (-52.0, 30.0)]
  untraced = places.map(((x, y)) => brightness_at(tab, x, y))
  tab.click("Trace two bobs")
  point_to(tab, 0.0, -90.0)
  look_after(tab, 250ms)
  expect tab.has_text(css("#hint"), "Both end at Coral")
  expect places.map(((x, y)) => brightness_at(tab, x, y)) == untraced

  // The tour finds a tangle in this real map, and after a rest it outlines that one square.
  tab.click("Tour by itself")
  look_after(tab, 1s)
  expect outlined_squares(tab).is_empty()
  look_after(tab, 3s)
  [(x, y)] = outlined_squares(tab) else panic("there should be one outline")
  expect seen_at(tab, x, y) != :pale and levels(tab) == ["×1"]

  // Then it dives, and the inset shows the fresh cloth where the outline was.
  look_after(tab, 2s)
  expect levels(tab) == ["×1", "×8"]
  expect seen_at(tab, x, y, canvas: "#inset") == :pale
}

test "a finished map is bare wherever a bob stopped between the magnets" {
  set_time_limit(20m)
  tab = open_table(wide_triangle)
  look_after(tab, 50s)

  wide = rig_of(wide_triangle).field
  checked = check_map(tab, wide)
  expect checked.count(ending => ending is none) >= 10
  for magnet in 0..u32(3) { expect checked.count(ending => ending == some(magnet)) >= 10 }

  // Those bobs are heaped in the middle, and still count as swinging.
  expect seen_at(tab, 0.0, 0.0) == :pale
  expect 21_000 < tallies(tab)[0] < 21_700 and tallies(tab)[..4].sum() == 102_400

  // Measuring turns just the painted starts gray.
  tab.press("m")
  look_after(tab, 250ms)
  measured = check_map(tab, wide, is_measured: true)
  expect measured.count(ending => ending is none) >= 10
  expect measured.count(ending => ending is not none) >= 30
}

test "the panel says how many of the swinging bobs are caught between the magnets" {
  set_time_limit(80m)
  tab = open_table(wide_triangle)
  look_after(tab, 60s)
  expect are_about(tallies(tab), wide_triangle_tallies)
  expect says_all_are_caught(tab) and is_marked(tab, 0.0, 0.0)

  tab.press("m")
  expect are_about(verdicts(tab), [15_730, 86_670, 0])

  // A fresh square starts its own count, and all of this one lies in the hollow.
  click_at(tab, 0.0, 0.0)
  expect caught(tab) is none and tab.has_text(css("#scale"), "6.0 cm wide")
  look_after(tab, 60s)
  expect tallies(tab) == [102_400, 0, 0, 0, 102_400] and says_all_are_caught(tab)
  for x in [-200.0, -100.0, 100.0, 200.0] {
    expect [-200.0, 0.0, 200.0].all(y => seen_at(tab, x, y) == :dark)
  }

  for length in ["3.0 mm", "1.5 mm", "750 µm", "375 µm", "188 µm"] {
    tab.click("{length} 0.0%")
    expect verdicts(tab) == [0, 102_400, 0]
  }

  tab.click("×1")
  expect are_about(tallies(tab), wide_triangle_tallies)
  expect says_all_are_caught(tab) and are_about(verdicts(tab), [15_730, 86_670, 0])
}

test "the line and the mark are the chosen map's" {
  set_time_limit(20m)
  tab = open_table(wide_triangle)
  expect becomes_true(20s, () => caught(tab) is not none)

  // Until its bobs have gathered, this map's cloth fills the gaps between the arrows.
  tab.press("f")
  wait(5s)

  // This square is beside Gold, and none of its bobs is caught.
  click_at(tab, 173.0, 140.0)
  tab.click("Pause")
  tab.click("×1")
  look_after(tab, 1s)
  expect caught(tab) is not none and is_marked(tab, 0.0, 0.0)

  // Scrolling holds the view where it is.
  tab.click("×8")
  tab.scroll_by(css("#table"), 0.0, 1.0)
  look_after(tab, 1s)
  expect caught(tab) is none and not is_marked(tab, 0.0, 0.0)
  expect seen_at(tab, 0.0, -200.0) == :coral
}

test "a × button chooses its map and shows as pressed, and a fresh release chooses itself" {
  tab = open_tab("/")
  zoom_in(tab, 4)
  tab.press("r")
  [_, inner] = levels(tab) else panic("there should be two buttons")
  pressed = css(".levels [aria-pressed=true]")
  expect tab.texts(pressed) == [inner] and not tab.has_text(css("#scale"), "48 cm wide")
  tab.click("×1")
  for key in ["+", "left"] { tab.press_in(css("#table"), key) }
  expect tab.texts(pressed) == ["×1"] and tab.has_text(css("#scale"), "48 cm wide")
}

test "the mark is where the caught bobs gather, and waits until there are some" {
  set_time_limit(20m)
  tab = open_table([(152, 8), (-180, 71), (-118, -159)])
  look_after(tab, 1s)
  expect caught(tab) is none and not is_marked(tab, -51.2, -22.8)
  look_after(tab, 20s)
  expect is_marked(tab, -51.2, -22.8) and not is_marked(tab, 0.0, 0.0)
}

test "every bob that's left is caught, in a deep hollow or a shallow one" {
  set_time_limit(20m)
  (y, swinging, each_magnet) = each((200, 89_904, 6_248), (0, 47_212, 27_594))
  tab = open_table([(-200, -y), (200, y)])
  wait(60s)
  expect are_about(tallies(tab), [swinging, each_magnet, each_magnet, 102_400])
  expect says_all_are_caught(tab)
}

test "the caught bobs' figure rises while others swing, and never falls, even if the GPU is lost" {
  set_time_limit(20m)
  tab = open_table(wide_triangle)
  var figures: List<Int> = [0]
  for frame in 0..60 {
    if frame == 36 { tab.lose_gpu(missing_for: 1s) }
    wait(250ms)
    figure = caught(tab) else 0
    expect figures[frame] <= figure <= tallies(tab)[0] and adds_up(tallies(tab))
    figures.push(figure)
    if frame == 35 { expect 0 < figure < tallies(tab)[0] }
  }

  expect figures[60] > figures[36]
}

test "the line and the mark go when the magnets are put back, and don't return" {
  set_time_limit(20m)
  tab = open_table(wide_triangle)
  wait(60s)
  expect caught(tab) is not none
  tab.click("Triangle")
  expect caught(tab) is none
  look_after(tab, 250ms)
  expect not is_marked(tab, 0.0, 0.0)
  always(() => caught(tab) is none, () => look_after(tab, 40s))
  expect not is_marked(tab, 0.0, 0.0)
  expect are_about(tallies(tab), triangle_tallies)
}

const tables_with_hollows: List<List<(Int, Int)>> = [
  [(-200, -200), (200, 200)],
  wide_triangle,
  [(-200, -200), (200, 200), (200, -200), (-200, 200)],
  [(-194, -189), (172, -92), (197, 188), (-186, -111), (-56, 194)],
  [(-200, -200), (200, 200), (200, -200), (-200, 200), (130, 200), (-130, -200)],
]

test "in a 1280 by 720 window the panel fits with the line, which moves no button" {
  set_time_limit(20m)
  magnets = each(2..=6)
  tab = open_table(tables_with_hollows[magnets - 2])

  // Every bob of this square is caught, which makes the line as long as it can be.
  click_at(tab, 0.0, 0.0)
  tab.resize(1280, 720)
  buttons = tab.bounding_boxes(css("aside button"))
  expect caught(tab) is none and becomes_true(10s, () => caught(tab) == some(102_400))
  expect tab.bounding_boxes(css("aside button")) == buttons

  // The panel has 16 pixels of padding at its foot.
  foot = tab.bounding_box(css("aside footer"))
  expect foot.y + foot.height + 16.0 <= 720.0 and not tab.overflows_horizontally(css("aside"))

  rows = tab.bounding_boxes(css(".tallies li"))
  (line, list) = (tab.bounding_box(css(".tallies small")), tab.bounding_box(css(".tallies")))
  expect rows.size == magnets + 2 and rows[0].y + 14.0 < line.y < rows[1].y - 12.0
  expect rows.all(row => row.y + row.height <= list.y + list.height + 0.1)
}

test "bobs that dawdle in an almost level middle are swung on until they settle" {
  set_time_limit(20m)
  tab = open_table(either_side(195))
  always(() => caught(tab) is none, () => look_after(tab, 45s))
  expect tallies(tab)[0] > 10_000 and not is_marked(tab, 0.0, 0.0)
  always(() => caught(tab) is none, () => wait(105s))
  [swinging, coral, gold, _] = tallies(tab) else panic("there should be four rows")
  expect swinging < 600 and are_about([coral, gold], [51_050, 51_050])
}

test "the picture and the count go on after the GPU is lost" {
  set_time_limit(10m)
  tab = open_page()
  wait(2s)
  tab.lose_gpu(missing_for: 1s)
  look_after(tab, 10s)
  expect seen_at(tab, 0.0, -100.0) == :coral
  expect tallies(tab).all(count => count > 0) and tallies(tab)[..4].sum() == 102_400
}

test "no bob is taken off a tally while a lost GPU is replaced" {
  set_time_limit(10m)
  tab = open_page()
  wait(12s)
  before = tallies(tab)[0]
  tab.lose_gpu(missing_for: 1s)
  always(() => tallies(tab)[0] <= before, () => wait(4s))
  expect tallies(tab)[0] < before
}

test "a magnet can be dragged, and another added" {
  set_time_limit(10m)
  tab = open_page()
  drag(tab, (87.0, 50.0), (165.0, -165.0))
  tab.click("Add a magnet")
  tab.click("Pause")  // This keeps the cloth faint, since it has violet in it too.
  look_after(tab, 1s)
  expect seen_at(tab, 165.0, -165.0) == :gold and seen_at(tab, 87.0, 50.0) != :gold
  expect seen_at(tab, 0.0, 120.0) == :violet
  expect brightness_at(tab, 0.0, 120.0) > 2 * brightness_at(tab, 15.0, 135.0)
}

test "there's a tally for each magnet on the table" {
  tab = open_tab("/")
  tab.click("Star")
  expect tab.texts(css(".tallies li"))[1..6]
    == ["Coral 0", "Gold 0", "Teal 0", "Violet 0", "Mint 0"]
  for _ in 0..3 { tab.click("Remove a magnet") }
  expect tallies(tab) == [102_400, 0, 0, 102_400] and tab.is_disabled("Remove a magnet")
}

test "the friction's value is shown beside its slider" {
  tab = open_tab("/")
  expect tab.is_visible("Friction 15")
  tab.click("Star")
  expect tab.is_visible("Friction 21")
  tab.type("Friction", "30")
  expect tab.is_visible("Friction 30") and tab.attribute("Friction", "max") == some("30")
}

test "each of six magnets gets its share of the bobs" {
  set_time_limit(10m)
  tab = open_page()
  for _ in 0..3 { tab.click("Add a magnet") }
  wait_until_all_settle(tab)
  expect are_about(tallies(tab), [0, 14_126, 28_887, 28_887, 13_148, 8_676, 8_676, 102_400])
  expect caught(tab) is none
}

test "the figures add up at every frame, as the table is changed under a count" {
  set_time_limit(10m)
  tab = open_page()
  expect becomes_true(20s, () => tallies(tab)[3] > 0)
  always(
    () => adds_up(tallies(tab)),
    () => {
      tab.click("Remove a magnet")
      wait(1s)
      expect tallies(tab) == [102_400, 0, 0, 102_400]
      wait(9s)
      expect tallies(tab).all(count => count > 0)
    },
  )
}

test "a square that's released inside a painted area is blank until its own bobs settle" {
  set_time_limit(40m)
  tab = open_page()
  look_after(tab, 17s)
  expect seen_at(tab, -52.0, 50.0) == :teal
  click_at(tab, -52.0, 50.0)
  expect tab.texts(css("#scale"))
    == ["It’s 6.0 cm wide. Neighbors start 188 µm apart, about the size of a grain of sand."]
  expect tallies(tab) == [102_400, 0, 0, 0, 102_400]

  // From here on, places are where they'd be in the picture if it showed the whole table.
  tab.click("×8")
  look_after(tab, 3s)
  expect seen_at(tab, 220.0, 0.0) == :dark and seen_at(tab, 255.0, 0.0) == :teal
  look_after(tab, 17s)
  expect seen_at(tab, 220.0, 0.0) == :teal
  expect tallies(tab) == [0, 0, 0, 102_400, 102_400]
}

test "the square that a click would release is outlined, and the wheel zooms" {
  set_time_limit(10m)
  tab = open_page()
  point_to(tab, 190.0, 190.0)
  look_after(tab, 5s)
  expect seen_at(tab, 220.0, 190.0) == :pale and seen_at(tab, 190.0, 190.0) == :dark

  tab.scroll_by(css("#table"), 0.0, -2000.0)
  tab.scroll_by(css("#table"), 0.0, -2000.0)
  tab.click("Release here")
  expect levels(tab).size == 2
}

test "the view pulls back to follow a small square, while the inset rides along with it" {
  set_time_limit(10m)
  tab = open_page()
  expect not tab.is_visible(css("#caption"))
  click_at(tab, 0.0, 180.0)
  look_after(tab, 1500ms)
  expect tab.texts(css("#caption")) == ["The whole table, 48 cm across"]
  expect seen_at(tab, 87.0, 50.0, canvas: "#inset") == :gold

  look_after(tab, 2500ms)
  expect tab.has_text(css("#caption"), "Riding along")
  expect seen_at(tab, 0.0, -100.0) == :coral
  expect brightness_at(tab, 0.0, 30.0) > brightness_at(tab, 6.0, 30.0) + 20  // This is the string.
  expect seen_at(tab, 0.0, 0.0, canvas: "#inset") != :dark
  expect seen_at(tab, 250.0, 250.0, canvas: "#inset") == :dark
}

test "two neighbors are traced from the pointer, in the colors of where they end" {
  set_time_limit(10m)
  tab = open_page()
  tab.click("Pause")
  tab.click("Trace two bobs")
  point_to(tab, -0.7, -150.5)
  look_after(tab, 1s)
  expect tab.texts(css("#hint"))
    == ["Two bobs start 1.5 mm apart. One ends at Gold, and the other at Teal."]
  expect any y in 8..20 { seen_at(tab, -45.0, F64(y)) == :teal }
  expect any y in 8..20 { seen_at(tab, 45.0, F64(y)) == :gold }
  expect seen_at(tab, -0.7, -153.0) == :pale  // This is the bead at their start.

  tab.click("Drop a square")
  expect tab.has_text(css("#hint"), "Click a tangled border")
}

test "in a zoomed square, the traced paths are shown large, beside the map" {
  set_time_limit(10m)
  tab = open_page(:large)
  click_at(tab, 0.0, -150.0)
  tab.click("Pause")
  wait(3s)
  small = tab.bounding_box(css("#inset"))
  tab.click("Trace two bobs")
  point_to(tab, -0.7, 0.0)
  look_after(tab, 250ms)
  expect tab.texts(css("#hint")) == ["Two bobs start 188 µm apart. Both end at Coral."]
  (map, inset) = (tab.bounding_box(css("#table")), tab.bounding_box(css("#inset")))
  expect inset.width > 450.0 and map.width > 450.0 and map.x + map.width <= inset.x

  // They swing together down the middle of the table, which is still bare.
  for y in [-60.0, -20.0, 20.0] {
    expect seen_at(tab, 0.0, y, canvas: "#inset") == :pale
    expect seen_at(tab, 150.0, y, canvas: "#inset") == :dark
  }

  tab.click("Drop a square")
  expect tab.bounding_box(css("#inset")) == small
}

test "the tour is on until someone takes over, and can be switched back on" {
  set_time_limit(10m)
  tab = open_page()
  wait(500ms)
  expect tab.is_checked("Tour by itself")
  tab.click("Row")
  wait(500ms)
  expect not tab.is_checked("Tour by itself")
  tab.click("Tour by itself")
  wait(500ms)
  expect tab.is_checked("Tour by itself")
}

test "the keys zoom, release, pause and start over" {
  tab = open_tab("/")
  zoom_in(tab, 4)
  tab.press("r")
  expect levels(tab).size == 2
  tab.press("p")
  expect tab.is_visible("Resume")
  tab.press("s")
  expect levels(tab) == ["×1"] and tab.is_visible("Pause")
}

test "a magnet can be moved without a mouse" {
  tab = open_tab("/")
  tab.press_in("Move Gold", "right")
  expect tab.attribute("Triangle", "aria-pressed") == some("false")
  tab.press("left")
  expect tab.attribute("Triangle", "aria-pressed") == some("true")
}

table Arrow | x: Int | y: Int {
  left      | -1     | 0
  right     | 1      | 0
  up        | 0      | -1
  down      | 0      | 1
}

test "the keys can take any magnet any way that a drag can, to the millimeter" (
  preset: Preset,
  presses: [(MagnetId, Arrow, Bool); 12],
) {
  set_time_limit(2m)
  tab = open_tab("/")
  tab.click(preset.label)
  var dragged = preset.layout()
  for (magnet, arrow, is_fine) in presses {
    from = dragged.spots.get(magnet) else continue
    (key, mm) = if is_fine { ("shift+{arrow.name}", 1) } else { ("{arrow.name}", 10) }
    dragged.move(magnet, Spot.nearest(F64(from.x + arrow.x * mm), F64(from.y + arrow.y * mm)))
    (name, to) = (dyes[magnet].name, dragged.spots[magnet])
    tab.press_in("Move {name}", key)
    expect tab.attribute("Move {name}", "title")
      == some("{name} is at ({to.x}, {to.y}) mm. The arrow keys move it.")
  }
}

test "two bobs can be traced without a mouse" {
  tab = open_tab("/")
  for key in ["+", "+", "up", "up"] { tab.press_in(css("#table"), key) }
  tab.press("t")
  expect tab.texts(css("#hint")) == ["Two bobs start 1.5 mm apart. Both end at Coral."]
}

test "the help says when a bob has settled, when it's caught, and what the verdicts mean" {
  tab = open_tab("/")
  tab.press("?")
  expect tab.has_text(css("dialog"), "within 2.5 cm of one magnet")
  expect tab.has_text(css("dialog"), "The line under Swinging says how many are caught")
  expect tab.texts(css("dialog strong")) == ["Matters", "Safe", "Not known"]
  expect tab.has_text(css("dialog"), "the start and all its partners have the same ending")
  tab.click("Close")
  expect tab.count(css("dialog")) == 0
}

test "in a 1280 by 720 window the help is seen whole" {
  tab = open_tab("/")
  tab.resize(1280, 720)
  tab.press("?")
  (dialog, words) = (tab.bounding_box(css("dialog")), tab.bounding_box(css("dialog .stack")))
  expect dialog.y < words.y and words.y + words.height < dialog.y + dialog.height <= 720.0
}

test "on a phone the help opens at its start" {
  tab = open_tab("/")
  tab.resize(390, 700)
  tab.press("?")
  expect tab.bounding_box(css("dialog")).y < tab.bounding_box(css("dialog h2")).y
}

test "drops of dye fly in from their magnet's side, ahead of the paint" {
  set_time_limit(40m)
  tab = open_page()
  click_at(tab, -35.0, 50.0)
  tab.click("Pause")
  wait(3s)

  // This square is so small that its bobs all settle together, at the Teal magnet on its left.
  click_at(tab, 0.0, 0.0)
  tab.click("×64")
  expect becomes_true(30s, () => tallies(tab)[3] > 0)
  look_after(tab, 500ms)
  expect any x in -230..0 by 10 { seen_at(tab, F64(x), 0.0) == :teal }
  expect seen_at(tab, 230.0, 0.0) == :dark
}
