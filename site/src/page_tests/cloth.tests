// The swinging bobs, as the table and the inset show them.
import test_tabs { BrowserTab, css, wait }
import ../samples { wide_triangle }
import ./helpers {
  Shade, are_about, caught, click_the_tangle, look_after, open_page, open_table, open_without_tour,
  seen_at, tallies, zoom_in,
}

with test_tabs

test "the handkerchief is laid flat, and then draws in and folds" {
  set_time_limit(10m)
  tab = open_page()
  look_after(tab, 1s)
  expect seen_at(tab, -232.0, 232.0) == :blue and seen_at(tab, 232.0, -232.0) == :blue
  expect seen_at(tab, 210.0, 15.0) == :pale  // This is the stripe round its border.
  expect seen_at(tab, 135.0, 15.0) == :violet

  look_after(tab, 3s)
  expect seen_at(tab, -232.0, 232.0) == :dark
  expect seen_at(tab, 0.0, -50.0) != :dark
}

// What's seen at 400 places round the middle of the picture, which are this far apart.
fn shades(tab: BrowserTab, gap: F64) -> List<Shade> {
  List.filled_by(400, k => seen_at(tab, (F64(k % 20) - 9.3) * gap, (F64(k / 20) - 9.3) * gap))
}

test "zooming in on swinging bobs shows them one by one, with the paint between" {
  set_time_limit(20m)
  tab = open_page()
  tab.click("Row")
  wait(14s)
  tab.click("Pause")
  wait(1s)
  held = tallies(tab)
  expect 90_000 < held[0] < 92_000
  for doublings in [5, 3] {
    zoom_in(tab, doublings)
    look_after(tab, 250ms)
    expect shades(tab, 11.0).any(shade => shade is :violet | :blue) and tallies(tab) == held
  }

  expect shades(tab, 11.0).count(shade => shade == :gold) > 200
  tab.press("f")
  wait(5s)
  expect are_about(tallies(tab), [0, 19_430, 63_540, 19_430, 102_400])
}

test "zooming in on caught bobs shows a small heap where the arrows point" {
  set_time_limit(40m)
  tab = open_table(wide_triangle)
  tab.press("f")
  wait(6s)
  expect are_about(tallies(tab)[..1], [21_334]) and caught(tab) == some(tallies(tab)[0])
  expect tab.is_disabled("Finish") and tab.count(css(".tallies small")) == 1
  zoom_in(tab, 8)
  look_after(tab, 250ms)
  expect shades(tab, 22.0).count(shade => shade == :dark) > 300

  // The hollow's floor is 0.19 mm below the table's middle.
  expect seen_at(tab, 0.0, 0.19 * 256.0) == :pale and seen_at(tab, 20.0, 69.0) == :pale
}

// What's seen on a ring round this place, clear of a magnet there.
fn ring_round(tab: BrowserTab, x: F64, y: F64, canvas: Str = "#table") -> List<Shade> {
  List.filled_by(25, k => {
    angle = F64(k) / 4.0
    seen_at(tab, x + angle.cos() * 28.0, y + angle.sin() * 28.0, canvas: canvas)
  })
}

fn has_cloth(ring: [Shade]) -> Bool { ring.any(shade => shade is :violet | :blue | :pale) }

test "the table and its inset show the chosen map's cloth, and no other" {
  set_time_limit(20m)
  tab = open_without_tour(:large)
  click_the_tangle(tab)
  tab.click("×1")
  wait(9s)
  tab.click("Pause")
  for (level, is_round_teal) in [("×1", true), ("×8", false)] {
    tab.click(level)
    tab.press_in(css("#table"), "-")
    look_after(tab, 250ms)
    expect has_cloth(ring_round(tab, 0.0, -100.0)) and has_cloth(ring_round(tab, 87.0, 50.0))
    expect has_cloth(ring_round(tab, -87.0, 50.0)) == is_round_teal

    zoom_in(tab, 4)
    look_after(tab, 250ms)
    expect has_cloth(ring_round(tab, -87.0, 50.0, canvas: "#inset")) == is_round_teal
    for _ in 0..4 { tab.press_in(css("#table"), "-") }
  }
}
