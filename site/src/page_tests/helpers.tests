// Helpers for the tests in this folder, which open the page, use it, and read its panel and
// pictures.
import test_tabs { BrowserTab, TestColor, becomes_true, css, open_blank_tab, wait }

// The small one is quicker to draw.
pub table WindowSize | width: Int | height: Int {
  small              | 900        | 560
  large              | 1280       | 720
}

pub fn open_page(window: WindowSize = :small, reduces_motion: Bool = false) -> BrowserTab {
  tab = open_blank_tab()
  tab.add_gpu()
  tab.resize(window.width, window.height)
  tab.set_frame_rate(4)
  tab.set_reduced_motion(reduces_motion)
  tab.visit("/")
  tab.set_gpu_drawing(false)
  tab
}

pub fn open_without_tour(window: WindowSize = :small) -> BrowserTab {
  tab = open_page(window)
  tab.click("Tour by itself")
  tab
}

// Lets time pass, and draws only its last frame, since a test's GPU is slow.
pub fn look_after(tab: BrowserTab, time: Duration) {
  wait(time - 250ms)
  tab.set_gpu_drawing(true)
  wait(250ms)
  tab.set_gpu_drawing(false)
}

pub fn wait_until_all_settle(tab: BrowserTab) {
  expect becomes_true(60s, () => tallies(tab)[0] == 0)
}

// Where a place on the table, in millimeters, is in a picture that shows the whole table.
pub fn pixel_of(tab: BrowserTab, x_mm: F64, y_mm: F64, canvas: Str = "#table") -> (F64, F64) {
  box = tab.bounding_box(css(canvas))
  scale = min(box.width, box.height) * 0.9 / 480.0
  (box.width / 2.0 + x_mm * scale, box.height / 2.0 + y_mm * scale)
}

pub fn seen_at(tab: BrowserTab, x_mm: F64, y_mm: F64, canvas: Str = "#table") -> Shade {
  (x, y) = pixel_of(tab, x_mm, y_mm, canvas)
  shade_of(tab.color_at(css(canvas), x, y))
}

// From 0 to 255.
pub fn brightness_at(tab: BrowserTab, x_mm: F64, y_mm: F64) -> Int {
  (x, y) = pixel_of(tab, x_mm, y_mm)
  color = tab.color_at(css("#table"), x, y)
  (color.r + color.g + color.b) / 3
}

pub type Shade = dark | gray | pale | coral | gold | teal | violet | blue | other(TestColor)

fn shade_of(color: TestColor) -> Shade {
  TestColor { r, g, b, .. } = color
  (least, most) = (min(r, min(g, b)), max(r, max(g, b)))
  if most < 75 { return :dark }
  if least > 90 and least * 10 > most * 7 { return :pale }
  if most - least < 5 { return :gray }
  if r * 2 > g * 3 and r * 2 > b * 3 { return :coral }
  if r > g and g * 3 > b * 4 { return :gold }
  if g * 2 > r * 3 and b * 2 > r * 3 and g * 10 > b * 7 { return :teal }
  if b * 2 > g * 3 and r > g { return :violet }
  if b * 2 > g * 3 { return :blue }
  :other(color)
}

// The figures in the list of tallies: those swinging, those at each magnet, and those released.
pub fn tallies(tab: BrowserTab) -> List<Int> { tab.texts(css(".tallies b")).map(to_number) }

pub fn adds_up(figures: [Int]) -> Bool { figures[..figures.size - 1].sum() == 102_400 }

// The chosen slip's counts: Matters, Safe and Not known.
pub fn verdicts(tab: BrowserTab) -> List<Int> { tab.texts(css(".slips li b")).map(to_number) }

// The × buttons' labels.
pub fn levels(tab: BrowserTab) -> List<Text> { tab.texts(css(".levels button")) }

pub fn is_pressed(tab: BrowserTab, button: Str) -> Bool {
  tab.attribute(button, "aria-pressed") == some("true")
}

fn to_number(text: Text) -> Int { text.replace(",", "").to_int() else panic("not a number") }

// The figure in the line about the caught bobs, if that's shown.
pub fn caught(tab: BrowserTab) -> Int? { figure_in_line(tab, "caught") }

// The same, for the undecided ones.
pub fn undecided(tab: BrowserTab) -> Int? { figure_in_line(tab, "undecided") }

fn figure_in_line(tab: BrowserTab, word: Str) -> Int? {
  (figure, _) = (try tab.texts(css(".tallies small", showing: word)).first()).cut(' ')
  to_number(figure)
}

pub fn point_to(tab: BrowserTab, x_mm: F64, y_mm: F64) {
  (x, y) = pixel_of(tab, x_mm, y_mm)
  tab.point_at(css("#table"), x, y)
}

pub fn click_at(tab: BrowserTab, x_mm: F64, y_mm: F64) {
  point_to(tab, x_mm, y_mm)
  tab.pointer_down()
  tab.pointer_up()
}

// Drops a ×8 square on a tangled border of the Triangle. In a large window, that's on a whole
// pixel.
pub fn click_the_tangle(tab: BrowserTab) { click_at(tab, 162.96, -118.52) }

// Each press of + halves the view's width.
pub fn zoom_in(tab: BrowserTab, presses: Int) {
  for _ in 0..presses { tab.press_in(css("#table"), "+") }
}

pub fn drag(tab: BrowserTab, from_mm: (F64, F64), to_mm: (F64, F64)) {
  point_to(tab, from_mm.0, from_mm.1)
  tab.pointer_down()
  point_to(tab, to_mm.0, to_mm.1)
  tab.pointer_up()
}

// Rounding may move a figure by 200, unless it's none of the bobs or all of them.
pub fn are_about(figures: [Int], expected: [Int]) -> Bool {
  figures.size == expected.size and every k in 0..expected.size {
    (figures[k] - expected[k]).abs() <= (if expected[k] is 0 | 102_400 { 0 } else { 200 })
  }
}

// Rounding may move a share by 0.2.
pub fn chart_reads(tab: BrowserTab, lengths: [Text], shares: [F64]) -> Bool {
  rows = tab.texts(css(".slips label"))
  rows.size == 5 and every k in 0..5 {
    any tenths in -2..=2 {
      rows[k] == "{lengths[k]} {(shares[k] + F64(tenths) / 10.0).to_fixed(1)}%"
    }
  }
}

// Opens the page, and drags magnets to these places. Gold and Coral start in the Triangle, and each
// one that's added starts at (0, 120).
pub fn open_table(places: [(Int, Int)]) -> BrowserTab {
  tab = open_page()
  tab.click("Remove a magnet")
  for magnet, (x, y) in places {
    if magnet >= 2 { tab.click("Add a magnet") }
    drag(tab, [(0.0, -100.0), (87.0, 50.0), (0.0, 120.0)][min(magnet, 2)], (F64(x), F64(y)))
  }

  tab
}

// The tallies of three finished maps: the Triangle's, the square's that `click_the_tangle` drops,
// and that of `samples.wide_triangle`.
pub const triangle_tallies: List<Int> = [0, 33_800, 34_300, 34_300, 102_400]
pub const tangle_tallies: List<Int> = [0, 24_388, 46_450, 31_562, 102_400]
pub const wide_triangle_tallies: List<Int> = [21_334, 24_780, 28_143, 28_143, 102_400]
