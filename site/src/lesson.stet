// All that the CPU knows: the table as it's set up, and what has been released over it. The page
// changes a Lesson, and the GPU's stage follows it.
import ./camera { Camera }
import ./fate { Fate, MagnetId }
import ./layout { Layout, Spot }
import ./pair { Pair }
import ./pendulum { Field, Friction }
import ./presets { Preset }
import ./release { Release }
import ./rig { Rig }
import ./slip { Slip }
import ./square { Point, Square, least_width, whole_table }
import ./tool { Tool }

// A click releases a square that's this many times narrower than the view.
const dive_factor = 8.0

// A click replaces a map that isn't this many times as wide as its square, since the two would show
// much the same.
const clearly_wider = 1.5

// The camera follows the latest release until it's sent somewhere else, or is moved by hand.
type Aim = following | visiting(Square) | free

// `earlier` has the wider releases that the latest lies in, with the widest first, and
// `backdrop_light` is how brightly their maps are shown. The panel describes the chosen release.
pub type Lesson {
  pub readonly latest: Release,
  earlier: List<Release> = [],
  chosen_id: Int,
  pub readonly camera: Camera,
  aim: Aim = :following,
  pub readonly backdrop_light: F32 = 1,
  pub readonly tool: Tool = :square,
  pub readonly pair: Pair? = none,
  pub readonly seconds_traced: F64 = 0.0,
  pub readonly is_measuring: Bool = false,
  pub readonly slip: Slip = :one,
  pub readonly is_paused: Bool = false,
  is_sliding_magnet: Bool = false,
}
  // Every map that's kept was made on the table as it stands now.
  claim every wider in @earlier { identical(wider.rig, @latest.rig) and wider.id < @latest.id }
  // The chosen map is one of those that are kept, and a fresh release chooses itself.
  claim @chosen_id == @latest.id or @earlier.any(wider => wider.id == @chosen_id)
  claim every method {
    if @latest.id != old @latest.id { @chosen_id == @latest.id }
  }
  // Nothing else chooses a map, but for its button and handing the camera back to the tour.
  claim every method except [choose, sit_back] {
    if @latest.id == old @latest.id { @chosen_id == old @chosen_id }
  }
  // Choosing a map sends the camera there, so a release that it's following is the chosen one.
  claim if @aim == :following { @chosen_id == @latest.id }
  // An id is never used again for other bobs, and a new release inherits no count.
  claim every method {
    @latest.is_same_as(old @latest)
      or (@latest.id > old @latest.id
        and @latest.census.swinging == 102_400
        and @latest.census.caught == 0)
  }
  // A change to the table leaves no older map or trace behind.
  claim every method {
    identical(@latest.rig, old @latest.rig) or (@earlier.is_empty() and @pair is none)
  }
  // The maps are never lost unless the table has changed, or a release was asked for.
  claim every method except [release, release_in_view, lay_down, start_over] {
    if @latest.rig.layout == old @latest.rig.layout
        and @latest.rig.friction == old @latest.rig.friction {
      @latest.id == old @latest.id and @earlier.size == old @earlier.size
    }
  }
  // Only a count of its fates changes a release's figures.
  claim every method except [record] {
    if @latest.id == old @latest.id { @latest.has_figures_of(old @latest) }
  }
  claim every method except [record] {
    every wider in @earlier {
      (old @earlier + [old @latest]).any(was => wider.is_same_as(was) and wider.has_figures_of(was))
    }
  }
  // Only `finish` begins a finish, and a new release inherits none.
  claim every method except [finish] {
    @latest.has_had_a_finish() == (@latest.id == old @latest.id and old @latest.has_had_a_finish())
  }
  claim every method except [finish] {
    every wider in @earlier {
      (old @earlier + [old @latest]).any(
        was => wider.id == was.id and wider.has_had_a_finish() == was.has_had_a_finish()
      )
    }
  }
  // The switch and the slip last through everything else.
  claim every method except [measure] { @is_measuring == old @is_measuring and @slip == old @slip }

pub fn Lesson.new() -> Lesson {
  Lesson { latest: Release(0, Preset.triangle.rig(), whole_table), chosen_id: 0, camera: Camera() }
}

// The table is the latest release's own, so it can't be changed without making another.
pub fn Lesson.layout(self) -> read Layout { @latest.rig.layout }

pub fn Lesson.friction(self) -> Friction { @latest.rig.friction }

pub fn Lesson.field(self) -> Field { @latest.rig.field }

pub fn Lesson.releases(self) -> List<Release> { @earlier + [@latest] }

pub fn Lesson.chosen(self) -> read Release {
  claim result.id == @chosen_id and @releases().any(kept => identical(kept, result))

  @earlier.first_where(wider => wider.id == @chosen_id) else @latest
}

// Earlier releases swing on unseen, so that their maps are finished too.
pub fn Lesson.advance(edit self, seconds: F64) {
  claim @latest.has_kept_its_pace(old @latest, seconds)
  claim every k, wider in @earlier { wider.has_kept_its_pace((old @earlier)[k], seconds) }

  if @is_sliding_magnet { return }
  if @camera_goal() is some(goal) { @camera.glide(goal, seconds) }
  @backdrop_light += (@wanted_backdrop_light() - @backdrop_light) * F32(min(seconds * 3.0, 1.0))

  if @is_paused { return }
  @seconds_traced += seconds
  @latest.advance(seconds)
  for edit wider in @earlier { wider.advance(seconds) }
}

pub fn Lesson.pause_or_resume(edit self) { @is_paused = not @is_paused }

// Whether the camera has pulled back from a small square, to watch its cloth cross the table.
pub fn Lesson.is_chasing(self) -> Bool {
  // The tether and the close-up go by the chosen cloth, and that's the one that's chased.
  claim if result { identical(@chosen(), @latest) }

  @aim == :following and @latest.square != whole_table and @latest.is_traveling()
}

fn Lesson.camera_goal(self) -> Square? {
  match @aim {
    :following => if @is_chasing() { whole_table } else { @latest.square }
    :visiting(goal) => goal
    :free => none
  }
}

fn Lesson.wanted_backdrop_light(self) -> F32 {
  if @aim != :following or @pair is not none { return 1 }
  if @is_chasing() { 0.025 } else { 0.16 }
}

// Takes in the fates that were read back from the GPU. They arrive late, so they may be those of a
// release that has been dropped.
pub fn Lesson.record(edit self, release_id: Int, fates: [Fate]) {
  claim has_taken_in(old @latest, @latest, release_id, fates)
  claim @earlier.size == old @earlier.size
  claim every k, wider in @earlier { has_taken_in((old @earlier)[k], wider, release_id, fates) }
  claim identical(self, Lesson { ..old self, latest: @latest, earlier: @earlier })

  if release_id == @latest.id { @latest.record(fates) }
  for edit wider in @earlier {
    if wider.id == release_id { wider.record(fates) }
  }
}

// A count becomes the figures of the release that has its id, and leaves any other as it was.
spec fn has_taken_in(before: Release, after: Release, release_id: Int, fates: [Fate]) -> Bool {
  if before.id != release_id { return identical(after, before) }
  after.is_same_as(before) and after.census.is_count_of(fates) and after.fates.value == fates
}

// ## Laying down a square

// Releases a fresh handkerchief, and follows it. Of the maps so far, it keeps those that `is_kept`
// picks, but none can be kept on a `new_rig`.
fn Lesson.lay_down(
  edit self,
  fresh: Square,
  is_kept: fn(Square) -> Bool,
  take new_rig: Rig? = none,
) {
  // The map that was being looked at joins the backdrop, and fades from its full brightness.
  if not @is_chasing() { @backdrop_light = 1 }
  @earlier = @releases().filter(wider => new_rig is none and is_kept(wider.square))
  @latest = Release(@latest.id + 1, new_rig else @latest.rig, fresh)
  (@chosen_id, @aim, @is_paused, @pair) = (@latest.id, :following, false, none)
}

pub fn Lesson.start_over(edit self) { @lay_down(whole_table, _ => false) }

// The square that a click at this point would release.
pub fn Lesson.square_at(self, point: Point) -> Square {
  Square { center: point, width: @camera.in_view.width / dive_factor }.fitted()
}

// A click's rule, which the tour's dives follow too. It keeps the maps that are around the fresh
// square and clearly wider.
pub fn Lesson.release(edit self, wanted: Square) {
  // The whole table always has a map, so a square that would replace that one has to be as wide.
  fitted = wanted.fitted()
  fresh = if fitted.magnification() < clearly_wider { whole_table } else { fitted }
  @lay_down(fresh, wider => wider.is_around(fresh) and wider.width >= fresh.width * clearly_wider)
}

// The rule of Release here. It releases the map that the view is on again, or else a square that's
// clearly finer than the map under the view, and keeps every map that's around that square.
pub fn Lesson.release_in_view(edit self) {
  // It keeps every wider map around the fresh square, unless that's within a doubling of ×4,096.
  claim every was in old @releases() {
    if was.square.width > @latest.square.width and was.square.contains(@latest.square.center) {
      @earlier.any(kept => identical(kept, was)) or @latest.square.width < 4.8 / 2048.0
    }
  }

  // Where the view has gone by itself makes no difference.
  claim if old @aim == :following { identical(@latest.square, old @latest.square) }
  claim @latest.id > old @latest.id

  seen = @camera.in_view
  fresh = match @whereabouts() {
    :on(same) => same
    :inside(under) if under.width >= least_width * 2.0 =>
      Square { ..seen, width: min(seen.width, under.width / 2.0) }.fitted()

    // That map is too fine to be halved, so the view is released as a clicked square would be.
    :inside(_) => return @release(seen)
  }

  @lay_down(fresh, wider => wider.is_around(fresh))
}

// The view is on a map's square, or else it's inside the finest one that's around it.
type Whereabouts = on(Square) | inside(Square)

fn Lesson.whereabouts(self) -> Whereabouts {
  // A view that's following a release counts as on it, wherever it has got to.
  if @aim == :following { return :on(@latest.square) }
  (seen, releases) = (@camera.in_view, @releases())

  // Zooming in and out again can leave the view a fraction of a pixel off its map.
  if releases.last_where(one => one.square.remoteness(seen) < 1e-3) is some(same) {
    return :on(same.square)
  }

  under = releases.last_where(one => one.square.is_around(seen)) else return :on(whole_table)
  :inside(under.square)
}

// ## Finishing

// Hurries the chosen map to its end, unless that's already under way or done.
pub fn Lesson.finish(edit self) {
  claim if old @chosen().can_be_finished() {
    not @is_paused and every kept in @releases() {
      if kept.id == @chosen_id { kept.has_had_a_finish() and not kept.can_be_finished() }
    }
  } else {
    identical(self, old self)
  }

  // It touches no other release, and leaves the view, the trace and the choice alone.
  claim @latest.id == @chosen_id or identical(@latest, old @latest)
  claim every k, wider in @earlier {
    wider.id == @chosen_id or identical(wider, (old @earlier)[k])
  }

  claim identical(self, Lesson {
    ..old self,
    latest: @latest,
    earlier: @earlier,
    is_paused: @is_paused,
  })

  if not @chosen().can_be_finished() { return }
  @is_paused = false
  if @latest.id == @chosen_id { @latest.begin_finish() }
  for at, edit wider in @earlier {
    invariant every done in @earlier[..at] {
      if done.id == @chosen_id { done.has_had_a_finish() and not done.can_be_finished() }
    }

    if wider.id == @chosen_id { wider.begin_finish() }
  }
}

// ## Looking around

// Chooses a map and goes there, unless it has been dropped.
pub fn Lesson.choose(edit self, release_id: Int) {
  claim if @releases().any(kept => kept.id == release_id) {
    @chosen().id == release_id
  } else {
    identical(self, old self)
  }

  releases = @releases()
  wanted = releases.first_where(kept => kept.id == release_id) else return
  (@chosen_id, @aim) = (release_id, :visiting(wanted.square))
  @trace_again()
}

pub fn Lesson.drag_view(edit self, shift: Point, around: Point, scale: F64) {
  @camera.drag(shift, around, scale)
  @aim = :free
}

pub fn Lesson.trace_pair(edit self, point: Point) {
  if @pair_at(point) is some(traced) { (@pair, @seconds_traced) = (traced, 0.0) }
}

// Two bobs one slip apart, inside a square that's being measured. Otherwise it's two neighbors from
// the finest map that covers this point, if any does.
fn Lesson.pair_at(self, point: Point) -> Pair? {
  if @is_measuring and @chosen().square.contains(point) {
    return Pair.across(@slip, @chosen().square, point, @field())
  }

  releases = @releases()
  finest = try releases.last_where(one => one.square.contains(point))
  Pair(finest.square, point, @field())
}

// The trace that's shown follows the switch, the slip and the chosen map.
fn Lesson.trace_again(edit self) { @pair = @pair_at((@pair else return).point) }

pub fn Lesson.trace_in_view(edit self) {
  @pick_up(:pair)
  @trace_pair(@camera.in_view.center)
}

pub fn Lesson.pick_up(edit self, tool: Tool) { (@tool, @pair) = (tool, none) }

pub fn Lesson.is_being_explored(self) -> Bool {
  @aim != :following or @tool != :square or @is_sliding_magnet
}

// Puts down the tools, and hands the camera back to the latest release.
pub fn Lesson.sit_back(edit self) {
  @pick_up(:square)
  (@aim, @is_paused, @chosen_id) = (:following, false, @latest.id)
}

// ## Measuring a slip

pub fn Lesson.measure(edit self, is_on: Bool, slip: Slip) {
  // It changes no bob, no count and nothing that the tour goes by.
  claim identical(self, Lesson { ..old self, is_measuring: is_on, slip, pair: @pair })

  (@is_measuring, @slip) = (is_on, slip)
  @trace_again()
}

// The slip that's being measured on this release, if any is.
pub fn Lesson.slip_on(self, release: Release) -> Slip? {
  if @is_measuring and release.id == @chosen_id { @slip } else { none }
}

// ## Setting up the table
// A map is only true of the table that it was made on, so each of these starts over if it
// changes anything.

pub fn Lesson.is_arranged_as(self, preset: Preset) -> Bool { @layout() == preset.layout() }

pub fn Lesson.arrange(edit self, preset: Preset) {
  // The one that shows as pressed changes nothing, and any other brings its own friction.
  claim @is_arranged_as(preset)
  claim if old @is_arranged_as(preset) {
    identical(self, old self)
  } else {
    @friction() == preset.friction
  }

  if not @is_arranged_as(preset) { @set_up(preset.layout(), preset.friction) }
}

pub fn Lesson.add_magnet(edit self) { @rearrange((edit layout) => layout.add()) }

pub fn Lesson.remove_magnet(edit self) { @rearrange((edit layout) => layout.remove()) }

pub fn Lesson.set_friction(edit self, friction: Friction) { @set_up(copy @layout(), friction) }

pub fn Lesson.move_magnet(edit self, magnet: MagnetId, to: Spot) {
  @rearrange((edit layout) => layout.move(magnet, to))
}

// The bobs are held still until `drop_magnet`.
pub fn Lesson.slide_magnet(edit self, magnet: MagnetId, to: Spot) {
  @move_magnet(magnet, to)
  @is_sliding_magnet = true
}

pub fn Lesson.drop_magnet(edit self) { @is_sliding_magnet = false }

fn Lesson.rearrange(edit self, change: fn(edit Layout)) {
  var changed: Layout = copy @layout()
  change(edit changed)
  @set_up(changed, @friction())
}

pub fn Lesson.set_up(edit self, take layout: Layout, friction: Friction) {
  if layout != @layout() or friction != @friction() {
    @lay_down(whole_table, _ => false, new_rig: Rig(layout, friction))
  }
}
