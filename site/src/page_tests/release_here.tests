// The Release here button.
import test_tabs { BrowserTab, css, wait }
import ./helpers {
  are_about, click_at, click_the_tangle, is_pressed, levels, open_without_tour, point_to, tallies,
  tangle_tallies, triangle_tallies,
}

with test_tabs

// Finishes the whole table's map and a ×8 one, and lets the view arrive there.
fn open_two_maps() -> BrowserTab {
  tab = open_without_tour(:large)
  tab.press("f")
  click_the_tangle(tab)
  tab.press("f")
  wait(5s)
  tab
}

fn scroll_in(tab: BrowserTab) {
  point_to(tab, 0.0, 0.0)
  tab.scroll_by(css("#table"), 0.0, -100.0)
}

test "Release here drops the same square again while the view has pulled back to follow it" {
  set_time_limit(20m)
  tab = open_two_maps()
  click_at(tab, 50.0, 50.0)
  wait(6s)
  expect tab.has_text(css("#caption"), "Riding along")
  tab.click("Release here")
  expect levels(tab) == ["×1", "×8", "×64"] and tallies(tab)[0] == 102_400
  expect is_pressed(tab, "×64")
  tab.click("×8")
  expect are_about(tallies(tab), tangle_tallies)
}

test "R keeps a map that's slightly zoomed in on, and drops a square half as wide" {
  set_time_limit(20m)
  tab = open_two_maps()
  scroll_in(tab)
  tab.press("r")
  expect levels(tab) == ["×1", "×8", "×16"] and tab.has_text(css("#scale"), "3.0 cm wide")

  tab.click("×1")
  wait(5s)
  scroll_in(tab)
  tab.press("r")
  expect levels(tab) == ["×1", "×2"] and tab.has_text(css("#scale"), "24 cm wide")

  tab.click("×1")
  expect are_about(tallies(tab), triangle_tallies)
  wait(5s)
  tab.press("r")
  expect levels(tab) == ["×1"] and tallies(tab)[0] == 102_400
}
