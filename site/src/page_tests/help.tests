// The dialog that "How it works" opens.
import test_tabs { css, open_tab }

with test_tabs

test "the help says when a bob has settled, when it's caught, and what the verdicts mean" {
  tab = open_tab("/")
  tab.press("?")
  expect tab.has_text(css("dialog"), "within 2.5 cm of one magnet")
  expect tab.has_text(css("dialog"), "The line under Swinging says how many are caught")
  expect tab.texts(css("dialog strong")) == ["Matters", "Safe", "Not known"]
  expect tab.has_text(css("dialog"), "the start and all its partners have the same ending")
  tab.click("Close")
  expect tab.count(css("dialog")) == 0
}

test "in a 1280 by 720 window the help is seen whole" {
  tab = open_tab("/")
  tab.resize(1280, 720)
  tab.press("?")
  (dialog, words) = (tab.bounding_box(css("dialog")), tab.bounding_box(css("dialog .stack")))
  expect dialog.y < words.y and words.y + words.height < dialog.y + dialog.height <= 720.0
}

test "on a phone the help opens at its start" {
  tab = open_tab("/")
  tab.resize(390, 700)
  tab.press("?")
  expect tab.bounding_box(css("dialog")).y < tab.bounding_box(css("dialog h2")).y
}
