// Measuring a slip: the switch, the chart, the counts and the gray.
import test_tabs { BrowserTab, becomes_true, css, open_tab, wait }
import ../samples { either_side }
import ./helpers {
  are_about, caught, chart_reads, click_at, click_the_tangle, is_pressed, look_after, open_page,
  open_table, open_without_tour, point_to, seen_at, tallies, tangle_tallies, triangle_tallies,
  verdicts, wait_until_all_settle,
}

with test_tabs

const lengths_on_the_first_map: List<Text> = ["1.5 mm", "3.0 mm", "6.0 mm", "1.2 cm", "2.4 cm"]

fn shows_the_first_map(tab: BrowserTab) -> Bool {
  chart_reads(tab, lengths_on_the_first_map, [49.2, 63.3, 74.3, 82.4, 88.4])
    and are_about(verdicts(tab), [50_404, 51_996, 0])
}

fn choose_slip(tab: BrowserTab, length: Str) { tab.click(css(".slips label", showing: length)) }

fn chosen_slip(tab: BrowserTab) -> List<Text> { tab.texts(css(".slips label:has(:checked)")) }

test "the switch starts off, and it and the slip last through fresh squares and other tables" {
  tab = open_tab("/")
  expect not tab.is_checked("Measure a slip") and verdicts(tab).is_empty()
  tab.click("Measure a slip")
  expect chosen_slip(tab) == ["1.5 mm 0.0%"]
  expect tab.texts(css(".slips li")) == ["Matters 0", "Safe 0", "Not known 102,400"]
  choose_slip(tab, "6.0 mm")
  for button in ["Release here", "Star", "Add a magnet", "Start over"] { tab.click(button) }
  tab.press("m")
  expect not tab.is_checked("Measure a slip") and verdicts(tab).is_empty()
  tab.press("m")
  expect tab.is_checked("Measure a slip") and chosen_slip(tab) == ["6.0 mm 0.0%"]
}

test "a slip can be chosen without a mouse, and measuring doesn't stop the tour" {
  set_time_limit(10m)
  tab = open_page()
  tab.press_in("Measure a slip", "space")
  for key in ["tab", "down", "down", "down", "up"] { tab.press(key) }
  wait(500ms)
  expect chosen_slip(tab) == ["6.0 mm 0.0%"] and tab.is_checked("Tour by itself")
  tab.press("m")
  expect verdicts(tab).is_empty()
}

test "a finished map is measured with no fresh release" {
  set_time_limit(20m)
  tab = open_without_tour(:large)
  wait_until_all_settle(tab)
  wait(2s)  // The last drops land.
  before = tallies(tab)
  tab.press("m")
  expect shows_the_first_map(tab)
  look_after(tab, 250ms)
  expect seen_at(tab, 6.0, 30.0) == :gray and seen_at(tab, 40.0, -60.0) == :gray
  choose_slip(tab, "1.2 cm")
  look_after(tab, 250ms)
  expect seen_at(tab, 6.0, 30.0) == :gold and seen_at(tab, 40.0, -60.0) == :gray
  expect are_about(verdicts(tab), [84_386, 18_014, 0]) and tallies(tab) == before

  // Each bar is its share of the full width.
  full = tab.bounding_boxes(css(".slips .bar"))[0].width
  for k, bar in tab.bounding_boxes(css(".slips .bar i")) {
    expect (bar.width / full - [0.492, 0.633, 0.743, 0.824, 0.884][k]).abs() < 0.01
  }

  tab.press("m")
  look_after(tab, 250ms)
  expect seen_at(tab, 40.0, -60.0) == :coral

  // A fresh square is bare, and hides the map under it, unless that's being measured.
  click_at(tab, -40.0, 50.0)
  tab.click("Pause")
  tab.click("×1")
  look_after(tab, 250ms)
  expect seen_at(tab, -50.0, 40.0) != :teal and seen_at(tab, -50.0, 40.0) != :gray
  expect seen_at(tab, -70.0, 30.0) != :pale
  tab.press("m")
  look_after(tab, 250ms)
  expect seen_at(tab, -50.0, 40.0) == :gray and seen_at(tab, -70.0, 30.0) == :pale
}

test "the counts start afresh with each release, add up and never fall, even if the GPU is lost" {
  set_time_limit(20m)
  tab = open_without_tour(:large)
  expect becomes_true(20s, () => tallies(tab)[0] < 90_000)
  tab.click("Pause")
  tab.press("m")
  expect verdicts(tab)[1] > 0

  tab.click("Start over")
  var before = verdicts(tab)
  expect before == [0, 0, 102_400]
  for frame in 0..120 {
    if frame == 64 { tab.lose_gpu(missing_for: 1s) }
    wait(250ms)
    now = verdicts(tab)
    expect now.sum() == 102_400 and now[0] >= before[0] and now[1] >= before[1]

    // These come from the tallies' count, in which no swinging bob has a verdict.
    expect now[2] >= tallies(tab)[0] and (now[2] == 0) == (tallies(tab)[0] == 0)
    if frame == 63 { expect now.all(count => count > 0) }
    before = now
  }

  expect shows_the_first_map(tab)
  tab.type("Friction", "30")
  expect verdicts(tab) == [0, 0, 102_400]
  wait_until_all_settle(tab)
  expect are_about(verdicts(tab), [9_498, 92_902, 0])
}

test "a finer square is measured in its own stitches" {
  set_time_limit(20m)
  tab = open_without_tour(:large)
  tab.press("m")
  choose_slip(tab, "1.2 cm")
  click_the_tangle(tab)
  wait_until_all_settle(tab)
  expect chart_reads(
    tab,
    ["188 µm", "375 µm", "750 µm", "1.5 mm", "3.0 mm"],
    [12.6, 20.5, 34.0, 54.7, 74.0],
  )
  expect are_about(verdicts(tab), [55_979, 46_421, 0])
}

test "a map that was left unfinished has its own figures as soon as it's chosen" {
  set_time_limit(20m)
  tab = open_without_tour(:large)
  wait(5s)
  expect tallies(tab)[0] > 51_200
  click_the_tangle(tab)
  wait(60s)
  tab.click("×1")
  expect is_pressed(tab, "×1")
  expect tab.has_text(css("#scale"), "48 cm wide")
  expect are_about(tallies(tab), triangle_tallies)
  tab.press("m")
  expect shows_the_first_map(tab)
  tab.click("×8")
  expect are_about(tallies(tab), tangle_tallies)
  expect are_about(verdicts(tab), [12_858, 89_542, 0])
}

test "bobs in a hollow that's too shallow to tell leave their starts not known" {
  set_time_limit(40m)
  tab = open_table(either_side(197))
  wait(60s)
  tab.press("m")
  expect are_about(tallies(tab)[..1], [34_148]) and caught(tab) is none
  expect are_about(verdicts(tab), [1_412, 65_344, 35_644])
  choose_slip(tab, "2.4 cm")
  expect are_about(verdicts(tab), [29_836, 30_960, 41_604])
}

test "a trace uses the chosen slip, until the switch is off" {
  tab = open_tab("/")
  tab.resize(1280, 720)
  tab.press("m")
  choose_slip(tab, "1.2 cm")
  tab.click("Trace two bobs")
  point_to(tab, 40.0, -60.0)
  expect tab.texts(css("#hint")) == ["Two bobs start 1.2 cm apart. Both end at Coral."]
  point_to(tab, 6.0, 30.0)
  expect tab.texts(css("#hint"))
    == ["Two bobs start 1.2 cm apart. One ends at Gold, and the other at Teal."]
  tab.press("m")
  expect tab.texts(css("#hint")) == ["Two bobs start 1.5 mm apart. Both end at Gold."]
}

test "each arrangement is measured afresh, once it's finished" {
  set_time_limit(20m)
  tab = open_without_tour()
  tab.click("Scatter")
  for key in ["m", "f"] { tab.press(key) }
  wait(5s)
  expect are_about(tallies(tab), [0, 20_601, 17_030, 48_822, 15_947, 102_400])
  expect are_about(verdicts(tab), [37_732, 64_668, 0])

  tab.click("Star")
  tab.press("f")
  wait(5s)
  expect are_about(tallies(tab), [0, 21_198, 20_254, 20_347, 20_347, 20_254, 102_400])
  expect are_about(verdicts(tab), [48_300, 54_100, 0])
}
