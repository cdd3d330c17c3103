import test_tabs { open_tab }
import ./looking { open_page, seen_at }

with test_tabs

test "a browser with no GPU is told what the page needs" {
  expect open_tab("/").is_visible("This page needs a browser that has WebGPU.")
}

test "three magnets stand on a dark table" {
  tab = open_page()
  expect seen_at(tab, 0.0, -100.0) == :coral
  expect seen_at(tab, 87.0, 50.0) == :gold
  expect seen_at(tab, -87.0, 50.0) == :teal
  expect seen_at(tab, -262.0, 0.0) == :dark
}
