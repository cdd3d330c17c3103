// The page's two pictures: the table, and a small inset that shows what the table's view leaves
// out.
import browser
import graphics { Frame, RenderPass }
import shading { vec2 }
import ../lens { Lens }
import ../lesson { Lesson }
import ../square { Square, whole_table }
import ../stage { Stage }
import ./cloth
import ./map
import ./marks
import ./scene { Scene }
import ./tabletop
import ./traces

const most_pixels = 2_500_000

pub table Inset | caption: Str {
  close_up      | "Riding along"
  overview      | "The whole table"
}

pub fn inset_for(lesson: Lesson) -> Inset? {
  if lesson.is_chasing() { return :close_up }
  if lesson.camera.in_view.magnification() > 1.5 { :overview } else { none }
}

pub fn Inset.in_view(self, lesson: Lesson) -> Square {
  if self == :close_up { lesson.chosen().close_up() } else { whole_table }
}

pub fn draw_table(canvas: HTMLCanvasElement, stage: Stage, lesson: Lesson, offered: Square?) {
  // No cloth or drops are drawn but those of the map whose tallies are shown.
  claim before cloth.weave(release: drawn) { drawn.id == lesson.chosen().id }
  claim before map.draw_drops(release: drawn) { drawn.id == lesson.chosen().id }

  draw_scene(
    canvas,
    stage,
    lesson,
    lesson.camera.in_view,
    lesson.backdrop_light,
    (edit pass, lens) => {
      if lesson.is_chasing() { marks.draw_tether(edit pass, lens, lesson.chosen().extent()) }
      if offered is some(next) { marks.draw_frame(edit pass, lens, next) }
    },
  )
}

pub fn draw_inset(canvas: HTMLCanvasElement, stage: Stage, lesson: Lesson) {
  // No cloth or drops are drawn but those of the map whose tallies are shown.
  claim before cloth.weave(release: drawn) { drawn.id == lesson.chosen().id }
  claim before map.draw_drops(release: drawn) { drawn.id == lesson.chosen().id }

  inset = inset_for(lesson) else return
  backdrop_light: F32 = if lesson.pair is none { 0.5 } else { 1 }
  match inset {
    :close_up => draw_close_up(canvas, stage, lesson)
    :overview => draw_scene(
      canvas,
      stage,
      lesson,
      whole_table,
      backdrop_light,
      (edit pass, lens) => { marks.draw_frame(edit pass, lens, lesson.camera.in_view) },
    )
  }
}

// Draws everything on the table, from the bottom up, and then lets `mark` draw on top.
fn draw_scene(
  canvas: HTMLCanvasElement,
  stage: Stage,
  lesson: Lesson,
  in_view: Square,
  backdrop_light: F32,
  mark: fn(edit RenderPass, Lens),
) {
  var frame = start_frame(canvas)
  (lens, field) = (lens_for(frame, in_view), lesson.field())
  Scene { maps, outlines, chosen } = Scene(lesson, lens, backdrop_light)
  paints = maps.map(layer => {
    map.paint(edit frame, stage.bobs(layer.release), layer.release, layer.measured)
  })

  grain = cloth.graininess(in_view, chosen.square)
  woven = cloth.weave(edit frame, lens, stage.bobs(chosen), chosen, grain)
  frame.render_to_screen(tabletop.felt, (edit pass) => {
    tabletop.draw(edit pass, lens, field)
    for k, layer in maps {
      map.draw(edit pass, lens, layer.release.square, paints[k], layer.light)
    }

    cloth.draw(edit pass, woven, chosen.square)
    map.draw_drops(edit pass, lens, stage.bobs(chosen), chosen, lesson.slip_on(chosen))
    for square in outlines { marks.draw_frame(edit pass, lens, square) }
    if lesson.pair is some(pair) { traces.draw(edit pass, lens, pair, lesson.seconds_traced) }
    if chosen.gathering_place() is some(place) { marks.draw_arrows(edit pass, lens, place) }

    tabletop.draw_magnets(edit pass, lens, field)
    mark(edit pass, lens)
  })
}

// This leaves out the maps, which would flash by too fast to look at. It always frames the whole
// cloth, so that needs no grain.
fn draw_close_up(canvas: HTMLCanvasElement, stage: Stage, lesson: Lesson) {
  var frame = start_frame(canvas)
  chosen = lesson.chosen()
  (lens, field) = (lens_for(frame, chosen.close_up()), lesson.field())
  woven = cloth.weave(edit frame, lens, stage.bobs(chosen), chosen, 0)
  frame.render_to_screen(tabletop.felt, (edit pass) => {
    tabletop.draw(edit pass, lens, field)
    cloth.draw(edit pass, woven, chosen.square)
    tabletop.draw_magnets(edit pass, lens, field)
  })
}

fn start_frame(canvas: HTMLCanvasElement) -> Frame {
  graphics.resize_to_display(canvas, most_pixels)
  Frame.new(canvas)
}

fn lens_for(frame: Frame, in_view: Square) -> Lens {
  Lens(in_view, vec2(F32(frame.width), F32(frame.height)))
}
