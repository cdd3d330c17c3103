// The bobs that the GPU holds. They all follow from the Lesson, so if the GPU is lost, a new stage
// swings the same bobs again and catches up.
import gpu
import graphics { Grid }
import ./fate { Fate }
import ./handkerchief { Handkerchief }
import ./lesson { Lesson }
import ./pendulum { Bob }
import ./release { Release }

// A browser gives up on a GPU that's kept busy for too long at once.
const most_steps_a_frame = 200

// There's one handkerchief for each release, by its id.
pub type Stage { handkerchiefs: Map<Int, Handkerchief>, last_counted: (Int, u32)? = none }

pub fn Stage.new() -> Stage { Stage { handkerchiefs: Map() } }

pub fn Stage.catch_up(edit self, lesson: Lesson) {
  releases = lesson.releases()
  @handkerchiefs.retain((id, _) => releases.any(release => release.id == id))
  for release in releases { @swing(release) }
}

fn Stage.swing(edit self, release: Release) {
  if not @handkerchiefs.has(release.id) {
    @handkerchiefs[release.id] = Handkerchief(release.square)
  }

  if edit @handkerchiefs.get(release.id) is some(swinging) {
    swinging.swing_to(
      min(release.steps_due(), swinging.steps.saturating_add(most_steps_a_frame)),
      release.rig.field,
    )
  }
}

fn Stage.handkerchief(self, release: Release) -> read Handkerchief {
  @handkerchiefs.get(release.id) else panic("the stage hasn't caught up with this release")
}

pub fn Stage.bobs(self, release: Release) -> read Grid<Bob> { @handkerchief(release).bobs }

// The fates to count. It's none while the bobs are catching up, or if none has moved since they
// were last asked for.
pub fn Stage.new_fates(edit self, release: Release) -> gpu.Buffer<Fate>? {
  // A count is never of an earlier moment than the release has reached.
  claim if result is not none {
    @handkerchiefs.get(release.id) is some(counted) and counted.steps >= release.steps_due()
  }

  steps = @handkerchief(release).steps
  if steps < release.steps_due() { return none }
  moment = (release.id, steps)
  if release.census.swinging == 0 or @last_counted == some(moment) { return none }
  @last_counted = moment
  @handkerchief(release).fates()
}
