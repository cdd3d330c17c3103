// Dropping a finer square with a click, following it, and choosing among the maps.
import test_tabs { css, open_tab, wait }
import ./helpers {
  are_about, brightness_at, click_at, is_pressed, levels, look_after, open_page, open_without_tour,
  point_to, seen_at, tallies, zoom_in,
}

with test_tabs

test "the square that a click would release is outlined, and the wheel zooms" {
  set_time_limit(10m)
  tab = open_page()
  point_to(tab, 190.0, 190.0)
  look_after(tab, 5s)
  expect seen_at(tab, 220.0, 190.0) == :pale and seen_at(tab, 190.0, 190.0) == :dark

  tab.scroll_by(css("#table"), 0.0, -2000.0)
  tab.scroll_by(css("#table"), 0.0, -2000.0)
  tab.click("Release here")
  expect levels(tab).size == 2
}

test "a square that's released inside a painted area is blank until its own bobs settle" {
  set_time_limit(40m)
  tab = open_page()
  look_after(tab, 17s)
  expect seen_at(tab, -52.0, 50.0) == :teal
  click_at(tab, -52.0, 50.0)
  expect tab.texts(css("#scale"))
    == ["It’s 6.0 cm wide. Neighbors start 188 µm apart, about the size of a grain of sand."]
  expect tallies(tab) == [102_400, 0, 0, 0, 102_400]

  // From here on, places are where they'd be in the picture if it showed the whole table.
  tab.click("×8")
  look_after(tab, 3s)
  expect seen_at(tab, 220.0, 0.0) == :dark and seen_at(tab, 255.0, 0.0) == :teal
  look_after(tab, 17s)
  expect seen_at(tab, 220.0, 0.0) == :teal
  expect tallies(tab) == [0, 0, 0, 102_400, 102_400]
}

test "the view pulls back to follow a small square, while the inset rides along with it" {
  set_time_limit(10m)
  tab = open_page()
  expect not tab.is_visible(css("#caption"))
  click_at(tab, 0.0, 180.0)
  look_after(tab, 1500ms)
  expect tab.texts(css("#caption")) == ["The whole table, 48 cm across"]
  expect seen_at(tab, 87.0, 50.0, canvas: "#inset") == :gold

  look_after(tab, 2500ms)
  expect tab.has_text(css("#caption"), "Riding along")
  expect seen_at(tab, 0.0, -100.0) == :coral
  expect brightness_at(tab, 0.0, 30.0) > brightness_at(tab, 6.0, 30.0) + 20  // This is the string.
  expect seen_at(tab, 0.0, 0.0, canvas: "#inset") != :dark
  expect seen_at(tab, 250.0, 250.0, canvas: "#inset") == :dark
}

test "a × button chooses its map and shows as pressed, and a fresh release chooses itself" {
  tab = open_tab("/")
  zoom_in(tab, 4)
  tab.press("r")
  [_, inner] = levels(tab) else panic("there should be two buttons")
  pressed = css(".levels [aria-pressed=true]")
  expect tab.texts(pressed) == [inner] and not tab.has_text(css("#scale"), "48 cm wide")
  tab.click("×1")
  for key in ["+", "left"] { tab.press_in(css("#table"), key) }
  expect tab.texts(pressed) == ["×1"] and tab.has_text(css("#scale"), "48 cm wide")
}

test "a square that's dropped by the table's corner is slid onto the table" {
  set_time_limit(20m)
  tab = open_without_tour()
  click_at(tab, 235.0, 235.0)
  expect levels(tab) == ["×1", "×8"] and tab.has_text(css("#scale"), "It’s 6.0 cm wide")
  tab.press("f")
  look_after(tab, 5s)
  expect are_about(tallies(tab), [0, 31_806, 39_728, 30_866, 102_400])

  // The view is on that square, and the inset outlines it, 30 mm each way from (210, 210).
  for (x, y) in [(180.0, 210.0), (240.0, 210.0), (210.0, 180.0), (210.0, 240.0)] {
    expect seen_at(tab, x, y, canvas: "#inset") == :pale
  }
}

test "a click in the finest square drops another that's as fine, in its place" {
  set_time_limit(20m)
  tab = open_without_tour()
  zoom_in(tab, 9)
  tab.press("r")
  for (level, x, y) in [("×512", 0.0, 0.0), ("×4,096", 100.0, -60.0)] {
    tab.click(level)
    wait(3s)
    click_at(tab, x, y)
    expect levels(tab) == ["×1", "×512", "×4,096"] and is_pressed(tab, "×4,096")
    expect tab.has_text(css("#scale"), "It’s 117 µm wide")
  }
}
