// Which of the lesson's releases a picture of the table shows, and how. pictures.stet draws them.
import ../lens { Lens }
import ../lesson { Lesson }
import ../release { Release }
import ../slip { Slip }
import ../square { Square }

// A release's map, how brightly it's shown, and the slip that's being measured on it.
pub data Layer { release: Release, light: F32, measured: Slip? }

// `maps` go from the bottom up. Only the `chosen` release shows its cloth, drops and arrows.
pub data Scene { maps: List<Layer>, outlines: List<Square>, chosen: read Release }

pub fn Scene.new(lesson: Lesson, lens: Lens, backdrop_light: F32) -> Scene {
  // Finer squares would hide part of a map that's being measured, so they're only outlined.
  front_id = if lesson.is_measuring { lesson.chosen().id } else { lesson.latest.id }
  releases = lesson.releases()
  painted = releases.filter(release => release.id <= front_id)
  Scene {
    maps: uncovered(painted, lens).map(release => Layer {
      release,
      light: if release.id == front_id { 1 } else { backdrop_light },
      measured: lesson.slip_on(release),
    }),
    outlines: releases.filter(release => release.id > front_id).map(release => release.square),
    chosen: lesson.chosen(),
  }
}

// A map that fills the picture hides the wider ones, each of which would be as slow to draw.
fn uncovered(releases: [Release], lens: Lens) -> [Release] {
  lowest = releases.find_last_where(release => lens.is_filled_by(release.square)) else 0
  releases[lowest..]
}
