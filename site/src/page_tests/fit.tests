// Whether the panel and the slips' chart fit the window.
import test_tabs { BoundingBox, BrowserTab, becomes_true, css, open_tab }
import ../samples { wide_triangle }
import ./helpers { caught, click_at, levels, open_table, zoom_in }

with test_tabs

fn are_apart(a: BoundingBox, b: BoundingBox) -> Bool {
  a.x + a.width <= b.x or b.x + b.width <= a.x or a.y + a.height <= b.y or b.y + b.height <= a.y
}

// Six magnets, with the widest labels that the keys can give five × buttons.
fn open_crowded(width: Int, height: Int) -> BrowserTab {
  tab = open_tab("/")
  tab.resize(width, height)
  for _ in 0..3 { tab.click("Add a magnet") }
  for doublings in [9, 1, 1, 1] {
    zoom_in(tab, doublings)
    tab.press("r")
  }

  tab.press("m")
  expect levels(tab) == ["×1", "×512", "×1,024", "×2,048", "×4,096"]
  tab
}

test "the chart covers neither the square nor the inset, even when that's large" {
  set_time_limit(5m)
  (width, height) = each((1280, 720), (1920, 1080), (900, 560), (768, 1024), (390, 800))
  tab = open_crowded(width, height)
  for tool in ["Drop a square", "Trace two bobs"] {
    tab.click(tool)
    (chart, map) = (tab.bounding_box(css(".slips")), tab.bounding_box(css("#table")))
    side = min(map.width, map.height) * 0.9
    (x, y) = (map.x + (map.width - side) / 2.0, map.y + (map.height - side) / 2.0)
    expect are_apart(chart, BoundingBox { x, y, width: side, height: side })
    expect are_apart(chart, tab.bounding_box(css("figure")))
    expect chart.x + chart.width <= F64(width) and not tab.overflows_horizontally(css(".slips"))
  }
}

test "in a 1280 by 720 window, six magnets and five × buttons fit with the switch on" {
  set_time_limit(5m)
  tab = open_crowded(1280, 720)
  tab.press("t")
  for level in levels(tab) {
    tab.click(level)

    // The panel has 16 pixels of padding at its foot, and a trace's story can take one more line.
    foot = tab.bounding_box(css("aside footer"))
    setup = tab.bounding_box(css(".slider"))
    expect foot.y + foot.height + 16.0 <= 720.0 and foot.y - (setup.y + setup.height) >= 20.0 + 9.6
    expect not tab.overflows_horizontally(css("aside"))
  }
}

const tables_with_hollows: List<List<(Int, Int)>> = [
  [(-200, -200), (200, 200)],
  wide_triangle,
  [(-200, -200), (200, 200), (200, -200), (-200, 200)],
  [(-194, -189), (172, -92), (197, 188), (-186, -111), (-56, 194)],
  [(-200, -200), (200, 200), (200, -200), (-200, 200), (130, 200), (-130, -200)],
]

test "in a 1280 by 720 window the panel fits with the line, which moves no button" {
  set_time_limit(20m)
  magnets = each(2..=6)
  tab = open_table(tables_with_hollows[magnets - 2])

  // Every bob of this square is caught, which makes the line as long as it can be.
  click_at(tab, 0.0, 0.0)
  tab.resize(1280, 720)
  buttons = tab.bounding_boxes(css("aside button"))
  expect caught(tab) is none and becomes_true(10s, () => caught(tab) == some(102_400))
  expect tab.bounding_boxes(css("aside button")) == buttons

  // The panel has 16 pixels of padding at its foot.
  foot = tab.bounding_box(css("aside footer"))
  expect foot.y + foot.height + 16.0 <= 720.0 and not tab.overflows_horizontally(css("aside"))

  rows = tab.bounding_boxes(css(".tallies li"))
  (line, list) = (tab.bounding_box(css(".tallies small")), tab.bounding_box(css(".tallies")))
  expect rows.size == magnets + 2 and rows[0].y + 14.0 < line.y < rows[1].y - 12.0
  expect rows.all(row => row.y + row.height <= list.y + list.height + 0.1)
}
