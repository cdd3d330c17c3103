// A head count of one release: how many bobs each magnet has, and how many are still swinging.
import ./fate { Fate, MagnetId, most_magnets }

pub type MagnetCount = Size where it <= most_magnets

// It has one tally for each magnet on the table, so no bob can be in a tally that isn't shown.
pub type Census {
  pub readonly released: Size,
  pub readonly swinging: Size,
  pub readonly caught: Size,
  pub readonly tallies: List<Size>,
} where tallies.size <= most_magnets
  // No bob is ever lost or counted twice.
  claim @swinging + @tallies.sum() == @released
  // Those that are caught between the magnets are among the swinging ones.
  claim @caught <= @swinging

// The count at the moment of release.
pub fn Census.all_swinging(released: Size, magnets: MagnetCount) -> Census {
  claim result.released == released and result.swinging == released and result.caught == 0
  claim result.tallies.size == magnets

  Census { released, swinging: released, caught: 0, tallies: List.filled(magnets, 0) }
}

// Whether each figure is exactly the number of these fates that it stands for.
pub spec fn Census.is_count_of(self, fates: [Fate]) -> Bool {
  @released == fates.size
    and @swinging == fates.count(one => one is not :settled(_))
    and @caught == fates.count(one => one == :caught)
    and every magnet: MagnetId {
      (@tallies.get(magnet) else 0) == fates.count(one => one == :settled(magnet))
    }
}

// This panics if a bob has settled at a magnet that isn't on the table.
pub fn Census.of(fates: [Fate], magnets: MagnetCount) -> Census {
  claim result.is_count_of(fates) and result.tallies.size == magnets

  var swinging: Size = 0, caught: Size = 0
  var tallies: List<Size> = List.filled(magnets, 0)
  for next in fates {
    if next is :settled(magnet) { tallies[magnet] += 1 } else { swinging += 1 }
    if next == :caught { caught += 1 }
  }

  Census { released: fates.size, swinging, caught, tallies }
}

// How many bobs are neither settled nor caught.
pub fn Census.undecided(self) -> Size { @swinging - @caught }

// The share of the bobs that have settled, from 0.0 to 1.0.
pub fn Census.settled_share(self) -> F64 { F64(@released - @swinging) / F64(max(@released, 1)) }
