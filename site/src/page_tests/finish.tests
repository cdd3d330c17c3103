// The Finish button, and the line about the bobs that it leaves undecided.
import test_tabs { BrowserTab, becomes_true, css, open_tab, wait }
import ../samples { either_side, wide_triangle }
import ./helpers {
  are_about, caught, click_at, click_the_tangle, drag, levels, look_after, open_page, open_table,
  open_without_tour, seen_at, tallies, tangle_tallies, triangle_tallies, undecided, verdicts,
  wide_triangle_tallies,
}

with test_tabs

// Waits for the five seconds that a finish may take, and draws the last frame.
fn watch_the_finish(tab: BrowserTab) {
  always(() => tallies(tab).sum() == 2 * 102_400, () => look_after(tab, 5s))
}

test "Finish paints a cloth that still lies flat, and F then paints a finer square" {
  set_time_limit(20m)
  tab = open_without_tour(:large)
  tab.click("Finish")
  expect tab.is_disabled("Finish")
  watch_the_finish(tab)
  expect are_about(tallies(tab), triangle_tallies) and tab.is_disabled("Finish")
  expect seen_at(tab, 40.0, -60.0) == :coral and seen_at(tab, 6.0, 30.0) == :gold

  tab.press("m")
  click_the_tangle(tab)
  expect tab.is_enabled("Finish")
  wait(2s)
  tab.press("f")
  watch_the_finish(tab)
  expect are_about(tallies(tab), tangle_tallies)
  expect are_about(verdicts(tab), [12_858, 89_542, 0])

  // The view is already on that square, so its button changes nothing in the picture.
  look_after(tab, 2s)
  shades = List.filled_by(47, k => seen_at(tab, F64(k) * 10.0 - 230.0, 0.0))
  tab.click("×8")
  look_after(tab, 5s)
  expect List.filled_by(47, k => seen_at(tab, F64(k) * 10.0 - 230.0, 0.0)) == shades
  expect shades.has(:gray) and shades.any(shade => shade != :gray)
}

test "a finish goes on when another map is chosen, and doesn't hurry that one" {
  set_time_limit(20m)
  tab = open_without_tour(:large)
  wait(2s)
  click_the_tangle(tab)
  for button in ["×1", "Finish", "×8"] { tab.click(button) }
  wait(5s)
  expect tallies(tab)[0] == 102_400 and tab.is_enabled("Finish")
  tab.click("×1")
  expect are_about(tallies(tab), triangle_tallies) and tab.is_disabled("Finish")
}

test "Finish resumes a paused page" {
  set_time_limit(20m)
  tab = open_without_tour(:large)
  wait(3s)
  tab.click("Pause")
  tab.click("Finish")
  expect tab.is_visible("Pause")
  watch_the_finish(tab)
  expect are_about(tallies(tab), triangle_tallies)
}

test "pausing holds a finish still, and resuming carries on with it" {
  set_time_limit(20m)
  tab = open_without_tour(:large)
  tab.click("Finish")
  wait(each(0s, 1s))
  tab.click("Pause")
  wait(1s)
  held = tallies(tab)
  tab.press("f")
  wait(9s)
  expect held[0] > 0 and tallies(tab) == held and tab.is_disabled("Finish")
  tab.click("Resume")
  watch_the_finish(tab)
  expect are_about(tallies(tab), triangle_tallies)
}

test "a change to the table during a finish starts a release at the usual pace" {
  set_time_limit(20m)
  tab = open_without_tour(:large)
  tab.click("Finish")
  tab.type("Friction", "30")
  look_after(tab, 3s)
  expect tallies(tab)[0] == 102_400 and seen_at(tab, -232.0, 232.0) == :dark
  expect seen_at(tab, 40.0, -60.0) != :coral and seen_at(tab, 52.0, 30.0) != :gold
  tab.click("Finish")
  watch_the_finish(tab)
  expect are_about(tallies(tab), [0, 37_090, 32_655, 32_655, 102_400])
}

test "the tour goes on after a finish, and its next square swings at the usual pace" {
  set_time_limit(20m)
  tab = open_page()
  tab.press("f")
  expect becomes_true(12s, () => levels(tab) == ["×1", "×8"])
  wait(3s)
  expect tab.is_checked("Tour by itself") and tallies(tab)[0] == 102_400
}

test "a finish leaves only the caught bobs swinging, heaped in their hollow" {
  set_time_limit(40m)
  tab = open_table(wide_triangle)
  tab.click("Finish")
  watch_the_finish(tab)
  expect are_about(tallies(tab), wide_triangle_tallies)
  expect caught(tab) == some(tallies(tab)[0]) and tab.is_disabled("Finish")
  expect seen_at(tab, 0.0, 0.0) == :pale and seen_at(tab, 0.0, 30.0) == :dark
}

test "a finish settles the bobs that would have dawdled for minutes" {
  set_time_limit(40m)
  tab = open_table(either_side(195))
  tab.click("Finish")
  watch_the_finish(tab)
  expect are_about(tallies(tab), [0, 51_200, 51_200, 102_400]) and tab.is_disabled("Finish")
}

test "a finish ends in a hollow that's too shallow to tell, and assigns none of its bobs" {
  set_time_limit(40m)
  tab = open_table(either_side(197))
  tab.click("Finish")
  watch_the_finish(tab)
  final = tallies(tab)
  expect are_about(final, [34_148, 34_126, 34_126, 102_400]) and caught(tab) is none
  wait(5s)
  expect tallies(tab) == final and tab.is_enabled("Finish") and undecided(tab) == some(final[0])
}

test "a finish that leaves bobs undecided says how many, and can be pressed again and again" {
  set_time_limit(80m)
  tab = open_table([(197, -148), (-197, 148), (-49, -183), (49, 183)])
  tab.type("Friction", "30")
  expect undecided(tab) is none
  var left = List<Int>()
  for _ in 0..3 {
    tab.press("f")
    expect tab.is_disabled("Finish") and undecided(tab) is none
    wait(6s)
    expect tab.is_enabled("Finish") and undecided(tab) == some(tallies(tab)[0])
    left.push(tallies(tab)[0])
  }

  expect left[2] < left[0] and are_about(tallies(tab), [219, 8_782, 8_782, 42_310, 42_307, 102_400])

  // The line is the chosen map's.
  click_at(tab, 100.0, -50.0)
  expect undecided(tab) is none
  tab.click("×1")
  expect tab.is_visible("{left[2]} of these are undecided, and may stay so.")
}

test "a finish goes on once a lost GPU is replaced" {
  set_time_limit(20m)
  tab = open_without_tour(:large)
  tab.click("Finish")
  wait(750ms)
  tab.lose_gpu(missing_for: 1s)
  wait(2s)
  watch_the_finish(tab)
  expect are_about(tallies(tab), triangle_tallies) and seen_at(tab, 40.0, -60.0) == :coral
}

test "Finish stands beside Pause, and the help lists its key" {
  tab = open_tab("/")
  tab.resize(1280, 720)
  (pause, finish) = (tab.bounding_box("Pause"), tab.bounding_box("Finish"))
  expect finish.y == pause.y and pause.x < finish.x < pause.x + pause.width + 10.0
  tab.press("?")
  expect tab.has_text(css("dialog dl"), "Finish the chosen map")
  expect tab.texts(css("dialog kbd")).has("F")
}

test "bobs in a shallow well are called undecided only after a finish, and until starting over" {
  set_time_limit(40m)

  // Coral goes last, since its place is too close to where Gold starts.
  tab = open_table([(0, -100), (191, 3), (124, -51), (90, 105)])
  drag(tab, (0.0, -100.0), (119.0, 22.0))
  tab.type("Friction", "30")
  wait(40s)
  expect are_about(tallies(tab), [2, 90_019, 0, 7_653, 4_726, 102_400]) and tallies(tab)[0] > 0
  expect tab.count(css(".tallies small")) == 0 and tab.is_enabled("Finish")

  tab.press("f")
  wait(6s)
  expect undecided(tab) == some(tallies(tab)[0]) and tab.is_enabled("Finish")
  tab.press("s")
  expect tab.count(css(".tallies small")) == 0 and tallies(tab)[0] == 102_400
}
