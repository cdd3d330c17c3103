// The bobs that the GPU holds. They all follow from the Lesson, so if the GPU is lost, a new stage
// swings the same bobs again and catches up.
import gpu
import graphics { Grid }
import ./fate { Fate }
import ./handkerchief { Handkerchief }
import ./lesson { Lesson }
import ./pendulum { Bob }
import ./release { Release }

// A browser gives up on a GPU that's kept busy for too long at once.
const most_steps_a_frame = 200

// There's one handkerchief for each release, by its id.
pub type Stage { handkerchiefs: Map<Int, Handkerchief>, last_counted: (Int, u32)? = none }

pub fn Stage.new() -> Stage { Stage { handkerchiefs: Map() } }

// How many steps the bobs of the release with this id have taken.
spec fn Stage.steps_taken(self, id: Int) -> Int { @handkerchiefs.get(id)?.steps else 0 }

// Whether its bobs have reached the release's clock, or have had a whole frame's steps toward it.
spec fn Stage.has_swung_on(self, before: Stage, release: Release) -> Bool {
  @steps_taken(release.id) >= min(Int(release.steps_due()), before.steps_taken(release.id) + 200)
}

pub fn Stage.catch_up(edit self, lesson: Lesson) {
  // However long a release has run, its bobs are never left frozen behind its clock.
  claim every release in lesson.releases() { @has_swung_on(old self, release) }

  releases = lesson.releases()
  @handkerchiefs.retain((id, _) => releases.any(release => release.id == id))
  for at, release in releases {
    invariant every done in releases[..at] { @has_swung_on(old self, done) }
    invariant every one in releases { @steps_taken(one.id) >= (old self).steps_taken(one.id) }

    @swing(release)
  }
}

fn Stage.swing(edit self, release: Release) {
  claim @has_swung_on(old self, release)
  claim every id: Int { @steps_taken(id) >= (old self).steps_taken(id) }

  if not @handkerchiefs.has(release.id) {
    @handkerchiefs[release.id] = Handkerchief(release.square)
  }

  if edit @handkerchiefs.get(release.id) is some(swinging) {
    swinging.swing_to(
      min(release.steps_due(), swinging.steps.saturating_add(most_steps_a_frame)),
      release.rig.field,
    )
  }
}

fn Stage.handkerchief(self, release: Release) -> read Handkerchief {
  @handkerchiefs.get(release.id) else panic("the stage hasn't caught up with this release")
}

pub fn Stage.bobs(self, release: Release) -> read Grid<Bob> { @handkerchief(release).bobs }

// The fates to count. It's none while the bobs are catching up, or if none has moved since they
// were last asked for.
pub fn Stage.new_fates(edit self, release: Release) -> gpu.Buffer<Fate>? {
  // A count is never of an earlier moment than the release has reached.
  claim if result is not none {
    @handkerchiefs.get(release.id) is some(counted) and counted.steps >= release.steps_due()
  }

  steps = @handkerchief(release).steps
  if steps < release.steps_due() { return none }
  moment = (release.id, steps)
  if release.census.swinging == 0 or @last_counted == some(moment) { return none }
  @last_counted = moment
  @handkerchief(release).fates()
}
