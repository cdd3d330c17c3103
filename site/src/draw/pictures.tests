import test_tabs { BrowserTab, css, wait }
import ../looking { Shade, click_the_tangle, look_after, open_without_tour, seen_at, zoom_in }
import ../samples { patch }

test "a map is drawn unless a finer one fills the whole picture" {
  var lesson = Lesson()
  for width in [2.4, 1.2, 0.6] { lesson.release(patch(width)) }

  // The picture is half as wide again as the square in view.
  (width, widest) = each((4.8, 0), (1.7, 0), (1.6, 1), (0.6, 2), (0.01, 3))
  lens = Lens(patch(width), each(vec2(960, 720), vec2(720, 960)))
  expect uncovered(lesson.releases(), lens).map(one => one.id) == [0, 1, 2, 3][widest..]
}

// What's seen on a ring round this place, clear of a magnet there.
fn ring_round(tab: BrowserTab, x: F64, y: F64, canvas: Str = "#table") -> List<Shade> {
  List.filled_by(25, k => {
    angle = F64(k) / 4.0
    seen_at(tab, x + angle.cos() * 28.0, y + angle.sin() * 28.0, canvas: canvas)
  })
}

fn has_cloth(ring: [Shade]) -> Bool { ring.any(shade => shade is :violet | :blue | :pale) }

test "the table and its inset show the chosen map's cloth, and no other" with test_tabs {
  set_time_limit(20m)
  tab = open_without_tour(:large)
  click_the_tangle(tab)
  tab.click("×1")
  wait(9s)
  tab.click("Pause")
  for (level, is_round_teal) in [("×1", true), ("×8", false)] {
    tab.click(level)
    tab.press_in(css("#table"), "-")
    look_after(tab, 250ms)
    expect has_cloth(ring_round(tab, 0.0, -100.0)) and has_cloth(ring_round(tab, 87.0, 50.0))
    expect has_cloth(ring_round(tab, -87.0, 50.0)) == is_round_teal

    zoom_in(tab, 4)
    look_after(tab, 250ms)
    expect has_cloth(ring_round(tab, -87.0, 50.0, canvas: "#inset")) == is_round_teal
    for _ in 0..4 { tab.press_in(css("#table"), "-") }
  }
}
