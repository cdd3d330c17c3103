// One release of a square of bobs, as the CPU knows it. The GPU's handkerchief follows its clock.
import shading { Vec2, smoothstep }
import ./census { Census }
import ./fate { Fate }
import ./pendulum { step_time }
import ./rig { Rig }
import ./scouts { Scouts }
import ./square { Point, Square, bob_count }
import ./tangles

// The cloth lies flat for a moment, so that it's seen before it's let go.
const hold_seconds = 1.6

// By this step any caught bobs have gathered, and a map is worth exploring even if others are still
// swinging. Where the table is almost level, those can dawdle for any length of time.
const explorable_step = 4500

// How long a drop of dye takes to fly from a magnet to its stitch.
pub const flight_seconds = 1.2
const top_steps_per_second = 130.0

// In steps, with a little to spare.
const longest_flight = flight_seconds * top_steps_per_second + 2.0

// A finish lasts this long, and hurries the clock for no more than the first part of that.
const finish_seconds = 5.0
const hurry_seconds = 3.5
const top_hurried_steps_per_second = 500_000.0

// A browser gives up on a GPU that's kept busy for too long at once. So in one frame a finish takes
// no more steps than this, over all the bobs that are swinging.
const most_bob_steps_a_frame = 1_000_000_000

// How far a release's map has got. It stays `swinging` for good if a bob never gets an ending.
pub type Phase =
  | held      // The cloth lies flat, and the clock hasn't started.
  | swinging  // Some bobs have neither settled nor been caught.
  | landing   // Every bob has an ending, and the last drops are in the air.
  | painted   // The drops have landed. The clock runs on, since some bobs are caught.
  | stopped   // The drops have landed, every bob has settled, and so the clock has stopped.

// How far its latest finish has got. A finish only takes it through the phases above sooner.
pub type FinishPhase =
  | unasked
  | hurrying      // The clock races, for `hurry_seconds` or until there's no more to hurry.
  | winding_down  // The clock is back at its usual pace, while any last drop lands.
  | over          // `finish_seconds` are up, and an unpainted map can be finished again.

// `clock` counts steps of the pendulums, and runs on between them. Once every bob has an ending,
// the last drop lands when it reaches `painted_at`. `tangle` is the most tangled place in its map,
// once that's worth exploring. `fates` are those of the last count, in rows.
pub type Release {
  pub readonly id: Int,
  pub readonly rig: Rig,
  pub readonly square: Square,
  pub readonly census: Census,
  pub readonly fates: Frozen<List<Fate>>,
  pub readonly clock: F64 = 0.0,
  pub readonly tangle: Point? = none,
  painted_at: F64? = none,
  seconds_into_finish: F64? = none,
  held_for: F64 = 0.0,
  scouts: Scouts,
  close_up_width: F64,
}
  claim @census.released == 102_400
  // The tallies and the verdicts on a slip come from one count.
  claim @census.is_count_of(@fates)
  claim @census.tallies.size == @rig.layout.spots.size
  // It's never taken for painted while a bob has no ending.
  claim if @painted_at is not none { @census.caught == @census.swinging }
  // Only `begin_finish` begins a finish, and a release never forgets that it has had one.
  claim every method except [begin_finish] { @has_had_a_finish() == old @has_had_a_finish() }
  // It stays on the table where it was laid down.
  claim every method { @is_same_as(old self) }

pub fn Release.phase(self) -> Phase {
  if @held_for < hold_seconds { return :held }
  last_landing = @painted_at else return :swinging
  if @clock < last_landing { return :landing }
  if @stops_at() is none { :painted } else { :stopped }
}

pub fn Release.finish_phase(self) -> FinishPhase {
  seconds = @seconds_into_finish else return :unasked
  if seconds < hurry_seconds and @has_more_to_hurry() { return :hurrying }
  if seconds < finish_seconds { :winding_down } else { :over }
}

// Caught bobs never stop swinging, so they're hurried only until they've gathered.
fn Release.has_more_to_hurry(self) -> Bool {
  match @phase() {
    :held | :swinging | :landing => true
    :painted => @steps_due() < explorable_step
    :stopped => false
  }
}

// Once every bob has settled, the clock only has to run until the last drop lands.
fn Release.stops_at(self) -> F64? {
  // The clock never runs out on a bob that may yet settle.
  claim if result is not none { @census.swinging == 0 }

  if @census.swinging == 0 { @painted_at } else { none }
}

// Whether a finish has ever begun, however long ago that was.
pub fn Release.has_had_a_finish(self) -> Bool { @seconds_into_finish is not none }

// Whether its map is finished, or has had long enough.
pub fn Release.is_worth_exploring(self) -> Bool {
  @phase() == :stopped or @steps_due() >= explorable_step
}

// Whether these are one release, perhaps at different moments.
pub spec fn Release.is_same_as(self, other: Release) -> Bool {
  @id == other.id and identical(@rig, other.rig) and identical(@square, other.square)
}

pub spec fn Release.has_figures_of(self, other: Release) -> Bool {
  @census == other.census and identical(@fates, other.fates)
}

// Unless a finish was asked of this very release, a frame moves its clock by no more than 130 steps
// a second, give or take rounding. A billion steps would take months.
pub spec fn Release.has_kept_its_pace(self, before: Release, seconds: F64) -> Bool {
  if not before.has_had_a_finish() and 0.0 <= seconds <= 1.0 and 0.0 <= before.clock <= 1e9 {
    not (@clock > before.clock + 130.0 * seconds + 0.001)
  }
}

pub fn Release.new(id: Int, take rig: Rig, square: Square) -> Release {
  claim result.id == id and identical(result.rig, rig) and result.census.swinging == 102_400
  claim result.can_be_finished() and not result.has_had_a_finish()
  claim result.census.caught == 0 and result.fates.all(fate => fate == :roaming)

  Release {
    id,
    rig,
    square,
    census: Census.all_swinging(bob_count, rig.layout.spots.size),
    fates: Frozen.of(List.filled(bob_count, Fate.roaming)),
    scouts: Scouts(square),
    close_up_width: square.width,
  }
}

// Takes in a count of the bobs.
pub fn Release.record(edit self, fates: [Fate]) {
  require fates.size == bob_count
  claim @census.is_count_of(fates) and @fates.value == fates

  @fates = Frozen.of(fates.list())
  @census = Census.of(fates, @rig.layout.spots.size)
  @painted_at = if @census.undecided() == 0 {
    @painted_at else (@clock + longest_flight)
  } else {
    none
  }

  // In a hurry, the clock may be far ahead of a count.
  is_far_enough_along = @is_worth_exploring() and @finish_phase() != :hurrying
  if @tangle is none and (@census.swinging == 0 or is_far_enough_along) {
    @tangle = tangles.most_tangled(@square, fates)
  }
}

// Where the caught bobs gather, once any have been counted.
pub fn Release.gathering_place(self) -> Vec2? {
  if @census.caught > 0 { @rig.field.hollow?.floor } else { none }
}

pub fn Release.can_be_finished(self) -> Bool {
  // It's refused only in the five seconds of a finish, or when the figures are final.
  claim result
    or (@seconds_into_finish is some(seconds) and seconds < 5.0)
    or @census.caught == @census.swinging

  @finish_phase() is :unasked | :over and @phase() is :held | :swinging | :landing
}

// How many bobs still have no ending, once a finish is over. It's 0 before one and during one.
pub fn Release.left_undecided(self) -> Size {
  claim result
    == if @has_had_a_finish() and @can_be_finished() {
      @census.swinging - @census.caught
    } else {
      0
    }

  if @finish_phase() == :over { @census.undecided() } else { 0 }
}

// Lets the cloth go, if it's still held, and starts a finish's five seconds.
pub fn Release.begin_finish(edit self) {
  claim @has_had_a_finish() and not @can_be_finished()
  claim @has_figures_of(old self) and identical(@clock, old @clock)

  (@seconds_into_finish, @held_for) = (0.0, hold_seconds)
}

// The most steps that a finish moves its clock by in one frame.
pub fn Release.longest_stride(self) -> u32 {
  claim result >= 200 and Int(result) * @census.swinging <= 1_000_000_000

  u32(most_bob_steps_a_frame / max(@census.swinging, 8000))
}

pub fn Release.advance(edit self, seconds: F64) {
  claim @has_figures_of(old self) and @has_kept_its_pace(old self, seconds)

  if @phase() == :held {
    @held_for += seconds
  } else {
    @clock += @stride(seconds)
    if @stops_at() is some(last) { @clock = min(@clock, last) }
    @seconds_into_finish = @seconds_into_finish.map(so_far => so_far + seconds)

    // The CPU couldn't keep up with a finish's steps, or make them up afterward.
    if not @has_had_a_finish() { @scouts.swing_to(@steps_due(), @rig.field) }
  }

  // The close-up widens as fast as the cloth does, but narrows slowly, so that it doesn't throb.
  @close_up_width = max(@extent().width, @close_up_width * (-seconds * 0.7).exp())
}

// How many steps the clock moves by in a frame that takes this long.
fn Release.stride(self, seconds: F64) -> F64 {
  if @finish_phase() == :hurrying and @seconds_into_finish is some(so_far) {
    return min(hurried_steps_per_second(so_far) * seconds, F64(@longest_stride()))
  }

  @pace() * seconds
}

// The cloth is seen to fold for a second, and most maps are done soon after. The top speed is for
// an almost level table, whose last bobs would have taken an hour.
fn hurried_steps_per_second(seconds_in: F64) -> F64 {
  min(500.0 + 1000.0 * seconds_in.powi(8), top_hurried_steps_per_second)
}

// A tiny square would leave the picture in one step, so its clock starts very slowly.
fn Release.pace(self) -> F64 {
  min(F64(steps_per_second(F32(@clock))), 1.5 * @clock + 15.0 * @square.width.sqrt())
}

// The first folds are shown slowly, and the long wait for the last bobs is hurried.
pub fn steps_per_second(clock: F32) -> F32 { min(24 + (clock / 38).powi(2), top_steps_per_second) }

// How many steps the bobs have to have taken for this moment to be drawn.
pub fn Release.steps_due(self) -> u32 { u32(@clock.ceil().to_int_clamped(0, u32.max_value())) }

// How far the cloth has faded in, from 0.0 to 1.0.
pub fn Release.presence(self) -> F32 { F32(min(0.1 + @held_for * 2.0, 1.0)) }

// How far the bobs are ahead of the clock, which is less than a step.
pub fn Release.steps_ahead(self) -> F32 { F32(max(F64(@steps_due()) - @clock, 0.0)) }

// Whether the cloth is out on its wide swings, between being let go and starting to settle. A
// finish leaves the scouts behind, so the cameras can't follow the cloth after one.
pub fn Release.is_traveling(self) -> Bool {
  energy_spent = F32(@clock) * step_time * @rig.field.friction
  not @has_had_a_finish() and @clock > 0.0 and energy_spent < 2.7 and @census.settled_share() < 0.01
}

// Roughly where the cloth is.
pub fn Release.extent(self) -> Square { @scouts.extent(@steps_ahead()) }

// A view that rides along with the cloth, and comes to rest once that has spread over the table.
pub fn Release.close_up(self) -> Square {
  spread = F64(smoothstep(1.2, 3.2, F32(@close_up_width)))
  Square {
    center: @extent().center * (1.0 - spread),
    width: @close_up_width * (1.0 + spread * 0.15),
  }
}
