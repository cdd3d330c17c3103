import test_tabs { open_tab }
import ./looking { look_after, open_page, seen_at }

with test_tabs

test "a browser with no GPU is told what the page needs" {
  expect open_tab("/").is_visible("This page needs a browser that has WebGPU.")
}

test "three magnets stand on a dark table" {
  set_time_limit(3m)
  tab = open_page()
  look_after(tab, 1s)
  expect seen_at(tab, 0.0, -100.0) == :coral
  expect seen_at(tab, 87.0, 50.0) == :gold
  expect seen_at(tab, -87.0, 50.0) == :teal
  expect seen_at(tab, -262.0, 0.0) == :dark
}

test "the handkerchief is laid flat, and then draws in and folds" {
  set_time_limit(3m)
  tab = open_page()
  look_after(tab, 1s)
  expect seen_at(tab, -232.0, 232.0) == :blue and seen_at(tab, 232.0, -232.0) == :blue
  expect seen_at(tab, 210.0, 15.0) == :pale  // This is the stripe round its border.
  expect seen_at(tab, 135.0, 15.0) == :violet

  look_after(tab, 3s)
  expect seen_at(tab, -232.0, 232.0) == :dark
  expect seen_at(tab, 0.0, -50.0) != :dark
}

test "each magnet's own neighborhood is painted first, and the far corners last" {
  set_time_limit(4m)
  tab = open_page()
  look_after(tab, 13s)
  expect seen_at(tab, -232.0, 232.0) == :dark

  look_after(tab, 8s)
  expect seen_at(tab, 0.0, -60.0) == :coral
  expect seen_at(tab, 52.0, 30.0) == :gold
  expect seen_at(tab, -52.0, 30.0) == :teal
  expect seen_at(tab, -232.0, 232.0) != :dark
}
