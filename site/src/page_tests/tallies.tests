// The count of the bobs that are swinging, and of those at each magnet.
import test_tabs { becomes_true, css, open_tab, wait }
import ./helpers { adds_up, are_about, caught, open_page, tallies, wait_until_all_settle }

with test_tabs

test "there's a tally for each magnet on the table" {
  tab = open_tab("/")
  tab.click("Star")
  expect tab.texts(css(".tallies li"))[1..6]
    == ["Coral 0", "Gold 0", "Teal 0", "Violet 0", "Mint 0"]
  for _ in 0..3 { tab.click("Remove a magnet") }
  expect tallies(tab) == [102_400, 0, 0, 102_400] and tab.is_disabled("Remove a magnet")
}

test "each of six magnets gets its share of the bobs" {
  set_time_limit(10m)
  tab = open_page()
  for _ in 0..3 { tab.click("Add a magnet") }
  wait_until_all_settle(tab)
  expect are_about(tallies(tab), [0, 14_126, 28_887, 28_887, 13_148, 8_676, 8_676, 102_400])
  expect caught(tab) is none
}

test "the figures add up at every frame, as the table is changed under a count" {
  set_time_limit(10m)
  tab = open_page()
  expect becomes_true(20s, () => tallies(tab)[3] > 0)
  always(
    () => adds_up(tallies(tab)),
    () => {
      tab.click("Remove a magnet")
      wait(1s)
      expect tallies(tab) == [102_400, 0, 0, 102_400]
      wait(9s)
      expect tallies(tab).all(count => count > 0)
    },
  )
}
