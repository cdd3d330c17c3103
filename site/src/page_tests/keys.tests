// The keys for the view, the lesson and the magnets.
import test_tabs { css, open_tab }
import ../dyes { dyes }
import ../fate { MagnetId }
import ../layout { Spot }
import ../presets { Preset }
import ./helpers { is_pressed, levels, zoom_in }

with test_tabs

test "the keys zoom, release, pause and start over" {
  tab = open_tab("/")
  zoom_in(tab, 4)
  tab.press("r")
  expect levels(tab).size == 2
  tab.press("p")
  expect tab.is_visible("Resume")
  tab.press("s")
  expect levels(tab) == ["×1"] and tab.is_visible("Pause")
}

test "a magnet can be moved without a mouse" {
  tab = open_tab("/")
  tab.press_in("Move Gold", "right")
  expect tab.attribute("Triangle", "aria-pressed") == some("false")
  tab.press("left")
  expect is_pressed(tab, "Triangle")
}

table Arrow | x: Int | y: Int {
  left      | -1     | 0
  right     | 1      | 0
  up        | 0      | -1
  down      | 0      | 1
}

test "the keys can take any magnet any way that a drag can, to the millimeter" (
  preset: Preset,
  presses: [(MagnetId, Arrow, Bool); 12],
) {
  set_time_limit(2m)
  tab = open_tab("/")
  tab.click(preset.label)
  var dragged = preset.layout()
  for (magnet, arrow, is_fine) in presses {
    from = dragged.spots.get(magnet) else continue
    (key, mm) = if is_fine { ("shift+{arrow.name}", 1) } else { ("{arrow.name}", 10) }
    dragged.move(magnet, Spot.nearest(F64(from.x + arrow.x * mm), F64(from.y + arrow.y * mm)))
    (name, to) = (dyes[magnet].name, dragged.spots[magnet])
    tab.press_in("Move {name}", key)
    expect tab.attribute("Move {name}", "title")
      == some("{name} is at ({to.x}, {to.y}) mm. The arrow keys move it.")
  }
}

test "holding P or M flips it at every repeat" {
  (key, when_on) = each(("p", "Resume"), ("m", "How often a slip matters"))
  tab = open_tab("/")
  tab.focus(css("#table"))
  tab.key_down(key)
  for is_on in [true, false, true] {
    expect tab.is_visible(when_on) == is_on
    tab.key_repeat(key)
  }
}
