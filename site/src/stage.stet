// What the GPU holds, and how it's put together into a picture.
import browser
import graphics { Frame }
import shading { vec2 }
import ./draw/cloth
import ./draw/map
import ./draw/tabletop
import ./handkerchief { Handkerchief }
import ./lens { Lens }
import ./pendulum { Field }
import ./release { Release }

pub fn draw(canvas: HTMLCanvasElement, field: Field, release: Release, bobs: Handkerchief) {
  graphics.resize_to_display(canvas, most_pixels: 2_500_000)
  var frame = Frame.new(canvas)
  lens = Lens(release.square, vec2(F32(frame.width), F32(frame.height)))
  painted = map.paint(edit frame, bobs.bobs, release, field)
  woven = cloth.weave(edit frame, lens, bobs.bobs, release)
  frame.render_to_screen(tabletop.felt, (edit pass) => {
    tabletop.draw(edit pass, lens, field)
    map.draw(edit pass, lens, release.square, painted)
    cloth.draw(edit pass, woven)
    map.draw_drops(edit pass, lens, bobs.bobs, release, field)
    tabletop.draw_magnets(edit pass, lens, field)
  })
}
