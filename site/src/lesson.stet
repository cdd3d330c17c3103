// All that the CPU knows: the table as it's set up, and what has been released over it. The page
// changes a Lesson, and the GPU's stage follows it.
import ./camera { Camera }
import ./fate { Fate, MagnetId }
import ./layout { Layout, Spot }
import ./pair { Pair }
import ./pendulum { Field, Friction, usual_friction }
import ./presets { Preset }
import ./release { Release }
import ./square { Point, Square, whole_table }
import ./tool { Tool }

// A click releases a square that's this many times narrower than the view.
const dive_factor = 8.0

// The camera follows the latest release until it's sent somewhere else, or is moved by hand.
type Aim = following | visiting(Square) | free

// `earlier` has the wider releases that the latest lies in, with the widest first, and
// `backdrop_light` is how brightly their maps are shown.
pub type Lesson {
  pub readonly layout: Layout,
  pub readonly friction: Friction = usual_friction,
  pub readonly latest: Release,
  earlier: List<Release> = [],
  pub readonly camera: Camera,
  aim: Aim = :following,
  pub readonly backdrop_light: F32 = 1,
  pub readonly tool: Tool = :square,
  pub readonly pair: Pair? = none,
  pub readonly seconds_traced: F64 = 0.0,
  pub is_paused: Bool = false,
  is_sliding_magnet: Bool = false,
}

pub fn Lesson.new() -> Lesson {
  Lesson { layout: Preset.triangle.layout(), latest: Release(0, whole_table), camera: Camera() }
}

pub fn Lesson.field(self) -> Field { Field(@layout, @friction) }

pub fn Lesson.releases(self) -> List<Release> { @earlier + [@latest] }

// Earlier releases swing on unseen, so that their maps are finished too.
pub fn Lesson.advance(edit self, seconds: F64) {
  if @is_sliding_magnet { return }
  if @camera_goal() is some(goal) { @camera.glide(goal, seconds) }
  @backdrop_light += (@wanted_backdrop_light() - @backdrop_light) * F32(min(seconds * 3.0, 1.0))

  if @is_paused { return }
  @seconds_traced += seconds
  field = @field()
  @latest.advance(seconds, field)
  for edit wider in @earlier { wider.advance(seconds, field) }
}

// Whether the camera has pulled back from a small square, to watch its cloth cross the table.
pub fn Lesson.is_chasing(self) -> Bool {
  @aim == :following and @latest.square != whole_table and @latest.is_traveling(@field())
}

fn Lesson.camera_goal(self) -> Square? {
  match @aim {
    :following => if @is_chasing() { whole_table } else { @latest.square }
    :visiting(goal) => goal
    :free => none
  }
}

fn Lesson.wanted_backdrop_light(self) -> F32 {
  if @aim != :following { 1 } else if @is_chasing() { 0.025 } else { 0.16 }
}

// Takes in the fates that were read back from the GPU. They arrive late, so they may be those of a
// release that has been replaced.
pub fn Lesson.record(edit self, release_id: Int, fates: [Fate]) {
  claim if release_id == old @latest.id {
    @latest.census.is_count_of(fates)
  } else {
    identical(self, old self)
  }

  if release_id == @latest.id { @latest.record(fates) }
}

// ## Releasing

// Lays down a fresh handkerchief, and keeps the maps that surround it.
pub fn Lesson.release(edit self, wanted: Square) {
  fitted = wanted.fitted()
  fresh = if fitted.magnification() < 1.5 { whole_table } else { fitted }
  @earlier = @releases().filter(wider => {
    wider.square.width >= fresh.width * 1.5 and wider.square.contains(fresh.center)
  })

  // The map that was being looked at joins the backdrop, and fades from its full brightness.
  if not @is_chasing() { @backdrop_light = 1 }
  @latest = Release(@latest.id + 1, fresh)
  (@aim, @is_paused, @pair) = (:following, false, none)
}

pub fn Lesson.release_in_view(edit self) { @release(@camera.in_view) }

// Wipes every map, and lays a handkerchief over the whole table.
pub fn Lesson.start_over(edit self) { @release(whole_table) }

// The square that a click at this point would release.
pub fn Lesson.square_at(self, point: Point) -> Square {
  Square { center: point, width: @camera.in_view.width / dive_factor }.fitted()
}

// ## Looking around

pub fn Lesson.visit(edit self, goal: Square) { @aim = :visiting(goal) }

pub fn Lesson.drag_view(edit self, shift: Point, around: Point, scale: F64) {
  @camera.drag(shift, around, scale)
  @aim = :free
}

// Traces two neighbors from the finest map that covers this point, if any does.
pub fn Lesson.trace_pair(edit self, point: Point) {
  releases = @releases()
  finest = releases.last_where(one => one.square.contains(point)) else return
  (@pair, @seconds_traced) = (Pair(finest.square, point, @field()), 0.0)
}

pub fn Lesson.pick_up(edit self, tool: Tool) { (@tool, @pair) = (tool, none) }

pub fn Lesson.is_being_explored(self) -> Bool { @aim != :following or @tool != :square }

// Puts down the tools, and hands the camera back.
pub fn Lesson.sit_back(edit self) {
  @pick_up(:square)
  (@aim, @is_paused) = (:following, false)
}

// ## Setting up the table
// A map is only true of the table that it was made on, so each of these starts over.

pub fn Lesson.arrange(edit self, preset: Preset) {
  (@layout, @friction) = (preset.layout(), preset.friction)
  @start_over()
}

pub fn Lesson.add_magnet(edit self) {
  @layout.add()
  @start_over()
}

pub fn Lesson.remove_magnet(edit self) {
  @layout.remove()
  @start_over()
}

pub fn Lesson.set_friction(edit self, friction: Friction) {
  @friction = friction
  @start_over()
}

// The new handkerchief is held back until `drop_magnet`.
pub fn Lesson.slide_magnet(edit self, magnet: MagnetId, to: Spot) {
  if not @is_sliding_magnet { @start_over() }
  @is_sliding_magnet = true
  @layout.move(magnet, to)
}

pub fn Lesson.drop_magnet(edit self) { @is_sliding_magnet = false }
