// Setting up the table: the magnets, the arrangements and the friction.
import test_tabs { open_tab, wait }
import ./helpers {
  are_about, brightness_at, click_the_tangle, drag, is_pressed, levels, look_after, open_page,
  open_without_tour, seen_at, tallies,
}

with test_tabs

test "pressing the arrangement that shows as pressed changes nothing, unlike any other" {
  set_time_limit(20m)
  tab = open_without_tour(:large)
  tab.type("Friction", "25")
  tab.press("f")
  wait(5s)
  click_the_tangle(tab)
  expect is_pressed(tab, "Triangle")
  tab.click("Triangle")
  expect tab.is_visible("Friction 25") and levels(tab) == ["×1", "×8"]
  tab.click("×1")
  expect are_about(tallies(tab), [0, 35_796, 33_302, 33_302, 102_400])
  for button in ["Cross", "Triangle"] { tab.click(button) }
  expect tab.is_visible("Friction 15") and levels(tab) == ["×1"]
}

test "a magnet can be dragged, and another added" {
  set_time_limit(10m)
  tab = open_page()
  drag(tab, (87.0, 50.0), (165.0, -165.0))
  tab.click("Add a magnet")
  tab.click("Pause")  // This keeps the cloth faint, since it has violet in it too.
  look_after(tab, 1s)
  expect seen_at(tab, 165.0, -165.0) == :gold and seen_at(tab, 87.0, 50.0) != :gold
  expect seen_at(tab, 0.0, 120.0) == :violet
  expect brightness_at(tab, 0.0, 120.0) > 2 * brightness_at(tab, 15.0, 135.0)
}

test "the friction's value is shown beside its slider" {
  tab = open_tab("/")
  expect tab.is_visible("Friction 15")
  tab.click("Star")
  expect tab.is_visible("Friction 21")
  tab.type("Friction", "30")
  expect tab.is_visible("Friction 30") and tab.attribute("Friction", "max") == some("30")
}
