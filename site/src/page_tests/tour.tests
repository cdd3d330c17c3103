// The tour's switch. map.tests follows the tour through its first dive.
import test_tabs { wait }
import ./helpers { open_page }

with test_tabs

test "the tour is on until someone takes over, and can be switched back on" {
  set_time_limit(10m)
  tab = open_page()
  wait(500ms)
  expect tab.is_checked("Tour by itself")
  tab.click("Row")
  wait(500ms)
  expect not tab.is_checked("Tour by itself")
  tab.click("Tour by itself")
  wait(500ms)
  expect tab.is_checked("Tour by itself")
}
