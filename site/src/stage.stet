// What the GPU holds, and how it's put together into a picture. It all follows from the Lesson, so
// if the GPU is lost, a new stage swings the same bobs again and catches up.
import browser
import gpu
import graphics { Frame }
import shading { vec2 }
import ./draw/cloth
import ./draw/map
import ./draw/marks
import ./draw/tabletop
import ./fate { Fate }
import ./handkerchief { Handkerchief }
import ./lens { Lens }
import ./lesson { Lesson }
import ./pendulum { Field }
import ./release { Release }
import ./square { Square }

// A browser gives up on a GPU that's kept busy for too long at once.
const most_steps_a_frame = 200

// There's one handkerchief for each release, by its id.
pub type Stage { handkerchiefs: Map<Int, Handkerchief> }

pub fn Stage.new() -> Stage { Stage { handkerchiefs: Map() } }

pub fn Stage.catch_up(edit self, lesson: Lesson) {
  releases = lesson.releases()
  @handkerchiefs.retain((id, _) => releases.any(release => release.id == id))
  for release in releases { @swing(release, lesson.field()) }
}

fn Stage.swing(edit self, release: Release, field: Field) {
  if not @handkerchiefs.has(release.id) {
    @handkerchiefs[release.id] = Handkerchief(release.square)
  }

  if edit @handkerchiefs.get(release.id) is some(swinging) {
    swinging.swing_to(min(release.steps_due(), swinging.steps + most_steps_a_frame), field)
  }
}

fn Stage.handkerchief(self, release: Release) -> read Handkerchief {
  @handkerchiefs.get(release.id) else panic("the stage hasn't caught up with this release")
}

pub fn Stage.fates(self, release: Release) -> gpu.Buffer<Fate> { @handkerchief(release).fates() }

pub fn Stage.draw(self, canvas: HTMLCanvasElement, lesson: Lesson, offered: Square?) {
  graphics.resize_to_display(canvas, most_pixels: 2_500_000)
  var frame = Frame.new(canvas)
  (field, latest) = (lesson.field(), lesson.latest)
  lens = Lens(lesson.camera.in_view, vec2(F32(frame.width), F32(frame.height)))
  bobs = @handkerchief(latest).bobs
  maps = lesson.releases().map(release => {
    (release.square, map.paint(edit frame, @handkerchief(release).bobs, release, field))
  })

  woven = cloth.weave(edit frame, lens, bobs, latest)
  frame.render_to_screen(tabletop.felt, (edit pass) => {
    tabletop.draw(edit pass, lens, field)
    for (area, painted) in maps { map.draw(edit pass, lens, area, painted) }
    cloth.draw(edit pass, woven)
    map.draw_drops(edit pass, lens, bobs, latest, field)
    tabletop.draw_magnets(edit pass, lens, field)
    if offered is some(area) { marks.draw_frame(edit pass, lens, area) }
  })
}
