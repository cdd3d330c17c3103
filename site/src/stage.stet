// The bobs that the GPU holds. They all follow from the Lesson, so if the GPU is lost, a new stage
// swings the same bobs again and catches up.
import gpu
import graphics { Grid }
import ./fate { Fate }
import ./handkerchief { Handkerchief }
import ./lesson { Lesson }
import ./pendulum { Bob }
import ./release { Release }

// A browser gives up on a GPU that's kept busy for too long at once.
const most_steps_a_frame = 200

// The chosen release, and one that's being hurried, are counted about this many times as often as
// any other.
const urgent_weight = 4

// When a release's fates were last asked for: at which of its steps, and on which of all the turns.
data Count { step: u32, turn: Int }

// There's one handkerchief for each release, by its id.
pub type Stage {
  handkerchiefs: Map<Int, Handkerchief>,
  last_counted: Map<Int, Count>,
  turn: Int = 1,
}

pub fn Stage.new() -> Stage { Stage { handkerchiefs: Map(), last_counted: Map() } }

// How many steps the bobs of the release with this id have taken.
spec fn Stage.steps_taken(self, id: Int) -> Int { @handkerchiefs.get(id)?.steps else 0 }

// Whether its bobs have reached the release's clock, or have had a whole frame's steps toward it.
spec fn Stage.has_swung_on(self, before: Stage, release: Release) -> Bool {
  @steps_taken(release.id) >= min(Int(release.steps_due()), before.steps_taken(release.id) + 200)
}

pub fn Stage.catch_up(edit self, lesson: Lesson) {
  // However long a release has run, its bobs are never left frozen behind its clock.
  claim every release in lesson.releases() { @has_swung_on(old self, release) }

  releases = lesson.releases()
  @handkerchiefs.retain((id, _) => releases.any(release => release.id == id))
  @last_counted.retain((id, _) => releases.any(release => release.id == id))
  for at, release in releases {
    invariant every done in releases[..at] { @has_swung_on(old self, done) }
    invariant every one in releases { @steps_taken(one.id) >= (old self).steps_taken(one.id) }

    @swing(release)
  }
}

fn Stage.swing(edit self, release: Release) {
  claim @has_swung_on(old self, release)
  claim every id: Int { @steps_taken(id) >= (old self).steps_taken(id) }

  if not @handkerchiefs.has(release.id) {
    @handkerchiefs[release.id] = Handkerchief(release.square)
  }

  // A new GPU has to make up a finish's steps too, however long ago they were taken.
  most_steps = if release.has_had_a_finish() {
    release.longest_stride()
  } else {
    most_steps_a_frame
  }

  if edit @handkerchiefs.get(release.id) is some(swinging) {
    swinging.swing_to(
      min(release.steps_due(), swinging.steps.saturating_add(most_steps)),
      release.rig.field,
    )
  }
}

fn Stage.handkerchief(self, release: Release) -> read Handkerchief {
  @handkerchiefs.get(release.id) else panic("the stage hasn't caught up with this release")
}

pub fn Stage.bobs(self, release: Release) -> read Grid<Bob> { @handkerchief(release).bobs }

// A release has nothing to count while its bobs are catching up, or if none has moved since they
// were last asked for.
fn Stage.has_new_fates(self, release: Release) -> Bool {
  steps = @handkerchief(release).steps
  steps >= release.steps_due()
    and release.census.swinging > 0
    and @last_counted.get(release.id)?.step != some(steps)
}

// The releases take turns, so that a wider map's figures are ready when it's chosen.
pub fn Stage.next_to_count(self, lesson: Lesson) -> Release? {
  waiting = lesson.releases().filter(release => @has_new_fates(release))
  waiting.max_by(release => {
    waited = @turn - (@last_counted.get(release.id)?.turn else 0)
    is_urgent = release.id == lesson.chosen().id or release.finish_phase() == :hurrying
    if is_urgent { waited * urgent_weight } else { waited }
  })
}

// The fates to count, if there are new ones.
pub fn Stage.new_fates(edit self, release: Release) -> gpu.Buffer<Fate>? {
  // A count is never of an earlier moment than the release has reached.
  claim if result is not none {
    @handkerchiefs.get(release.id) is some(counted) and counted.steps >= release.steps_due()
  }

  if not @has_new_fates(release) { return none }
  @last_counted[release.id] = Count { step: @handkerchief(release).steps, turn: @turn }
  @turn += 1
  @handkerchief(release).fates()
}
