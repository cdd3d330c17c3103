// README.md's first lesson, step by step. If a figure changes here, change it there too.
import test_tabs { css, wait }
import ./helpers { are_about, chart_reads, levels, look_after, open_page, seen_at, tallies }

with test_tabs

test "the first lesson in README.md runs as shown" {
  set_time_limit(20m)
  tab = open_page(:large)
  tab.click("Tour by itself")
  for key in ["tab", "tab"] { tab.press(key) }
  expect tab.is_focused(css("#table"))

  wait(4s)
  tab.press("f")
  wait(5s)
  expect are_about(tallies(tab), [0, 33_800, 34_300, 34_300, 102_400])

  for key in ["+", "down", "down", "down", "down", "down", "+", "+", "r"] { tab.press(key) }
  expect levels(tab) == ["×1", "×8"]
  expect tab.has_text(css("#scale"), "It’s 6.0 cm wide. Neighbors start 188 µm apart")

  wait(4s)
  tab.press("f")
  wait(5s)
  expect are_about(tallies(tab), [0, 27_500, 37_400, 37_400, 102_400])

  tab.press("m")
  look_after(tab, 250ms)
  expect seen_at(tab, -200.0, -200.0) == :gray
  expect chart_reads(
    tab,
    ["188 µm", "375 µm", "750 µm", "1.5 mm", "3.0 mm"],
    [11.2, 19.4, 31.4, 46.4, 64.5],
  )

  tab.press("t")
  expect tab.texts(css("#hint"))
    == ["Two bobs start 188 µm apart. One ends at Gold, and the other at Teal."]
}
