// Tracing two bobs.
import test_tabs { css, open_tab, wait }
import ./helpers { click_at, look_after, open_page, point_to, seen_at }

with test_tabs

test "two neighbors are traced from the pointer, in the colors of where they end" {
  set_time_limit(10m)
  tab = open_page()
  tab.click("Pause")
  tab.click("Trace two bobs")
  point_to(tab, -0.7, -150.5)
  look_after(tab, 1s)
  expect tab.texts(css("#hint"))
    == ["Two bobs start 1.5 mm apart. One ends at Gold, and the other at Teal."]
  expect any y in 8..20 { seen_at(tab, -45.0, F64(y)) == :teal }
  expect any y in 8..20 { seen_at(tab, 45.0, F64(y)) == :gold }
  expect seen_at(tab, -0.7, -153.0) == :pale  // This is the bead at their start.

  tab.click("Drop a square")
  expect tab.has_text(css("#hint"), "Click a tangled border")
}

test "in a zoomed square, the traced paths are shown large, beside the map" {
  set_time_limit(10m)
  tab = open_page(:large)
  click_at(tab, 0.0, -150.0)
  tab.click("Pause")
  wait(3s)
  small = tab.bounding_box(css("#inset"))
  tab.click("Trace two bobs")
  point_to(tab, -0.7, 0.0)
  look_after(tab, 250ms)
  expect tab.texts(css("#hint")) == ["Two bobs start 188 µm apart. Both end at Coral."]
  (map, inset) = (tab.bounding_box(css("#table")), tab.bounding_box(css("#inset")))
  expect inset.width > 450.0 and map.width > 450.0 and map.x + map.width <= inset.x

  // They swing together down the middle of the table, which is still bare.
  for y in [-60.0, -20.0, 20.0] {
    expect seen_at(tab, 0.0, y, canvas: "#inset") == :pale
    expect seen_at(tab, 150.0, y, canvas: "#inset") == :dark
  }

  tab.click("Drop a square")
  expect tab.bounding_box(css("#inset")) == small
}

test "two bobs can be traced without a mouse" {
  tab = open_tab("/")
  for key in ["+", "+", "up", "up"] { tab.press_in(css("#table"), key) }
  tab.press("t")
  expect tab.texts(css("#hint")) == ["Two bobs start 1.5 mm apart. Both end at Coral."]
}
