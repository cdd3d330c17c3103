import test_tabs { BrowserTab, css, wait }
import ../looking {
  Shade, are_about, caught, look_after, open_page, open_table, seen_at, tallies, wide_triangle,
}

fn zoom_in(tab: BrowserTab, doublings: Int) {
  for _ in 0..doublings { tab.press_in(css("#table"), "+") }
}

// What's seen at 400 places round the middle of the picture, which are this far apart.
fn shades(tab: BrowserTab, gap: F64) -> List<Shade> {
  List.filled_by(400, k => seen_at(tab, (F64(k % 20) - 9.3) * gap, (F64(k / 20) - 9.3) * gap))
}

test "zooming in on swinging bobs shows them one by one, with the paint between" with test_tabs {
  set_time_limit(20m)
  tab = open_page()
  tab.click("Row")
  wait(14s)
  tab.click("Pause")
  wait(1s)
  held = tallies(tab)
  expect 90_000 < held[0] < 92_000
  for doublings in [5, 3] {
    zoom_in(tab, doublings)
    look_after(tab, 250ms)
    seen = shades(tab, 11.0)
    expect seen.count(shade => shade == :gold) > 40 and tallies(tab) == held
    expect seen.any(shade => shade is :violet | :blue | :pale)
  }

  tab.press("f")
  wait(5s)
  expect are_about(tallies(tab), [0, 19_430, 63_540, 19_430, 102_400])
}

test "zooming in on caught bobs shows a small heap where the arrows point" with test_tabs {
  set_time_limit(40m)
  tab = open_table(wide_triangle)
  tab.press("f")
  wait(6s)
  expect are_about(tallies(tab)[..1], [21_334]) and caught(tab) == some(tallies(tab)[0])
  expect tab.is_disabled("Finish") and tab.count(css(".tallies small")) == 1
  zoom_in(tab, 8)
  look_after(tab, 250ms)
  expect shades(tab, 22.0).count(shade => shade == :dark) > 300

  // The hollow's floor is 0.19 mm below the table's middle.
  expect seen_at(tab, 0.0, 0.19 * 256.0) == :pale and seen_at(tab, 20.0, 69.0) == :pale
}
