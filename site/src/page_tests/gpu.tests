// A browser that has no GPU, or that loses it.
import test_tabs { open_tab, wait }
import ./helpers { look_after, open_page, seen_at, tallies }

with test_tabs

test "a browser with no GPU is told what the page needs" {
  expect open_tab("/").is_visible("This page needs a browser that has WebGPU.")
}

test "the picture and the count go on after the GPU is lost" {
  set_time_limit(10m)
  tab = open_page()
  wait(2s)
  tab.lose_gpu(missing_for: 1s)
  look_after(tab, 10s)
  expect seen_at(tab, 0.0, -100.0) == :coral
  expect tallies(tab).all(count => count > 0) and tallies(tab)[..4].sum() == 102_400
}

test "no bob is taken off a tally while a lost GPU is replaced" {
  set_time_limit(10m)
  tab = open_page()
  wait(12s)
  before = tallies(tab)[0]
  tab.lose_gpu(missing_for: 1s)
  always(() => tallies(tab)[0] <= before, () => wait(4s))
  expect tallies(tab)[0] < before
}

test "the page asks for WebGPU while a lost GPU stays away, and recovers when it's back" {
  set_time_limit(10m)
  plea = "This page needs a browser that has WebGPU."
  tab = open_page()
  wait(1s)
  expect not tab.is_visible(plea)
  tab.lose_gpu(missing_for: 10s)
  wait(9s)
  expect tab.is_visible(plea)
  look_after(tab, 5s)
  expect not tab.is_visible(plea) and seen_at(tab, 0.0, -100.0) == :coral
}
