// Setting up the table: the magnets, the arrangements and the friction.
import test_tabs { wait }
import ./helpers { are_about, click_the_tangle, levels, open_without_tour, tallies }

with test_tabs

test "pressing the arrangement that shows as pressed changes nothing, unlike any other" {
  set_time_limit(20m)
  tab = open_without_tour(:large)
  tab.type("Friction", "25")
  tab.press("f")
  wait(5s)
  click_the_tangle(tab)
  expect tab.attribute("Triangle", "aria-pressed") == some("true")
  tab.click("Triangle")
  expect tab.is_visible("Friction 25") and levels(tab) == ["×1", "×8"]
  tab.click("×1")
  expect are_about(tallies(tab), [0, 35_796, 33_302, 33_302, 102_400])
  for button in ["Cross", "Triangle"] { tab.click(button) }
  expect tab.is_visible("Friction 15") and levels(tab) == ["×1"]
}
