// The tour's switch. map.tests follows the tour through its first dive.
import test_tabs { css, wait }
import ./helpers {
  are_about, is_pressed, levels, open_page, open_without_tour, tallies, triangle_tallies, zoom_in,
}

with test_tabs

test "the tour is on until someone takes over, and can be switched back on" {
  set_time_limit(10m)
  tab = open_page()
  wait(500ms)
  expect tab.is_checked("Tour by itself")
  tab.click("Row")
  wait(500ms)
  expect not tab.is_checked("Tour by itself")
  tab.click("Tour by itself")
  wait(500ms)
  expect tab.is_checked("Tour by itself")
}

test "switching the tour on resumes the page, puts the trace away and chooses the latest map" {
  set_time_limit(10m)
  tab = open_without_tour()
  zoom_in(tab, 3)
  tab.press("r")
  tab.click("×1")
  wait(3s)
  for key in ["p", "t"] { tab.press(key) }
  expect tab.texts(css("#hint")) == ["Two bobs start 188 µm apart. Both end at Coral."]
  expect tab.is_visible("Resume")

  tab.click("Tour by itself")
  wait(1s)
  expect tab.is_checked("Tour by itself") and tab.is_visible("Pause")
  expect is_pressed(tab, "×8") and is_pressed(tab, "Drop a square")
  expect tab.texts(css("#hint"))
    == ["Click a tangled border to drop a fresh square there, or drag a magnet."]
}

test "for someone who has asked for reduced motion, the tour is off until she switches it on" {
  set_time_limit(20m)
  tab = open_page(reduces_motion: true)
  expect not tab.is_checked("Tour by itself")
  wait(45s)
  expect levels(tab) == ["×1"] and are_about(tallies(tab), triangle_tallies)
  tab.click("Tour by itself")
  wait(7s)
  expect levels(tab) == ["×1", "×8"]
}
