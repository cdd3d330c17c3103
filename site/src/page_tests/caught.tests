// Bobs that are caught between the magnets: their line in the panel, and the arrows that mark them.
import test_tabs { BrowserTab, becomes_true, css, wait }
import ../samples { either_side, wide_triangle }
import ./helpers {
  adds_up, are_about, caught, click_at, look_after, open_table, seen_at, tallies, triangle_tallies,
  verdicts, wide_triangle_tallies,
}

with test_tabs

fn says_all_are_caught(tab: BrowserTab) -> Bool {
  tab.is_visible("{tallies(tab)[0].with_commas()} of these are caught between the magnets.")
}

// Whether four pale arrows, with gaps between them, point in at this place.
fn is_marked(tab: BrowserTab, x: F64, y: F64) -> Bool {
  [(1.0, 1.0), (1.0, -1.0), (-1.0, -1.0), (-1.0, 1.0)].all(((across, down)) => {
    [12.0, 20.0, 30.0].all(out => seen_at(tab, x + across * out, y + down * out) == :pale)
      and seen_at(tab, x + (across + down) * 12.0, y + (down - across) * 12.0) != :pale
  })
}

test "the panel says how many of the swinging bobs are caught between the magnets" {
  set_time_limit(80m)
  tab = open_table(wide_triangle)
  look_after(tab, 60s)
  expect are_about(tallies(tab), wide_triangle_tallies)
  expect says_all_are_caught(tab) and is_marked(tab, 0.0, 0.0)

  tab.press("m")
  expect are_about(verdicts(tab), [15_730, 86_670, 0])

  // A fresh square starts its own count, and all of this one lies in the hollow.
  click_at(tab, 0.0, 0.0)
  expect caught(tab) is none and tab.has_text(css("#scale"), "6.0 cm wide")
  look_after(tab, 60s)
  expect tallies(tab) == [102_400, 0, 0, 0, 102_400] and says_all_are_caught(tab)
  for x in [-200.0, -100.0, 100.0, 200.0] {
    expect [-200.0, 0.0, 200.0].all(y => seen_at(tab, x, y) == :dark)
  }

  for length in ["3.0 mm", "1.5 mm", "750 µm", "375 µm", "188 µm"] {
    tab.click("{length} 0.0%")
    expect verdicts(tab) == [0, 102_400, 0]
  }

  tab.click("×1")
  expect are_about(tallies(tab), wide_triangle_tallies)
  expect says_all_are_caught(tab) and are_about(verdicts(tab), [15_730, 86_670, 0])
}

test "the line and the mark are the chosen map's" {
  set_time_limit(20m)
  tab = open_table(wide_triangle)
  expect becomes_true(20s, () => caught(tab) is not none)

  // Until its bobs have gathered, this map's cloth fills the gaps between the arrows.
  tab.press("f")
  wait(5s)

  // This square is beside Gold, and none of its bobs is caught.
  click_at(tab, 173.0, 140.0)
  tab.click("Pause")
  tab.click("×1")
  look_after(tab, 1s)
  expect caught(tab) is not none and is_marked(tab, 0.0, 0.0)

  // Scrolling holds the view where it is.
  tab.click("×8")
  tab.scroll_by(css("#table"), 0.0, 1.0)
  look_after(tab, 1s)
  expect caught(tab) is none and not is_marked(tab, 0.0, 0.0)
  expect seen_at(tab, 0.0, -200.0) == :coral
}

test "the mark is where the caught bobs gather, and waits until there are some" {
  set_time_limit(20m)
  tab = open_table([(152, 8), (-180, 71), (-118, -159)])
  look_after(tab, 1s)
  expect caught(tab) is none and not is_marked(tab, -51.2, -22.8)
  look_after(tab, 20s)
  expect is_marked(tab, -51.2, -22.8) and not is_marked(tab, 0.0, 0.0)
}

test "every bob that's left is caught, in a deep hollow or a shallow one" {
  set_time_limit(20m)
  (y, swinging, each_magnet) = each((200, 89_904, 6_248), (0, 47_212, 27_594))
  tab = open_table([(-200, -y), (200, y)])
  wait(60s)
  expect are_about(tallies(tab), [swinging, each_magnet, each_magnet, 102_400])
  expect says_all_are_caught(tab)
}

test "the caught bobs' figure rises while others swing, and never falls, even if the GPU is lost" {
  set_time_limit(20m)
  tab = open_table(wide_triangle)
  var figures: List<Int> = [0]
  for frame in 0..60 {
    if frame == 36 { tab.lose_gpu(missing_for: 1s) }
    wait(250ms)
    figure = caught(tab) else 0
    expect figures[frame] <= figure <= tallies(tab)[0] and adds_up(tallies(tab))
    figures.push(figure)
    if frame == 35 { expect 0 < figure < tallies(tab)[0] }
  }

  expect figures[60] > figures[36]
}

test "the line and the mark go when the magnets are put back, and don't return" {
  set_time_limit(20m)
  tab = open_table(wide_triangle)
  wait(60s)
  expect caught(tab) is not none
  tab.click("Triangle")
  expect caught(tab) is none
  look_after(tab, 250ms)
  expect not is_marked(tab, 0.0, 0.0)
  always(() => caught(tab) is none, () => look_after(tab, 40s))
  expect not is_marked(tab, 0.0, 0.0)
  expect are_about(tallies(tab), triangle_tallies)
}

test "bobs that dawdle in an almost level middle are swung on until they settle" {
  set_time_limit(20m)
  tab = open_table(either_side(195))
  always(() => caught(tab) is none, () => look_after(tab, 45s))
  expect tallies(tab)[0] > 10_000 and not is_marked(tab, 0.0, 0.0)
  always(() => caught(tab) is none, () => wait(105s))
  [swinging, coral, gold, _] = tallies(tab) else panic("there should be four rows")
  expect swinging < 600 and are_about([coral, gold], [51_050, 51_050])
}
