// Finds the place in a map where the borders are most tangled.
import ./fate { Fate }
import ./square { Point, Square, bob_count, stitches_across }

const block_width = 20

// `fates` are the square's, in rows. This is none if the map has no borders worth a closer look.
pub fn most_tangled(square: Square, fates: [Fate]) -> Point? {
  require fates.size == bob_count

  var best: Point? = none
  var best_score = 5
  for top in block_width..stitches_across - block_width by block_width {
    for left in block_width..stitches_across - block_width by block_width {
      score = tangle_score(fates, left, top)
      if score > best_score {
        best = square.starting_point(left + block_width / 2, top + block_width / 2)
        best_score = score
      }
    }
  }

  best
}

// Plain stripes have a direction in which few borders are crossed, and a real tangle has none.
fn tangle_score(fates: [Fate], left: Int, top: Int) -> Int {
  var fewest = block_width * block_width
  for stride in [1, stitches_across - 1, stitches_across, stitches_across + 1] {
    fewest = min(fewest, borders_crossed(fates, left, top, stride))
  }

  fewest
}

// How many stitches of a block belong to a different magnet from the stitch that's `stride` later.
fn borders_crossed(fates: [Fate], left: Int, top: Int, stride: Int) -> Int {
  var crossed = 0
  for row in top..top + block_width {
    for column in left..left + block_width {
      k = row * stitches_across + column
      if fates[k] is :settled(here) and fates[k + stride] is :settled(there) and here != there {
        crossed += 1
      }
    }
  }

  crossed
}
