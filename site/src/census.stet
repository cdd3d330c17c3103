// A head count of one release: how many bobs each magnet has, and how many are still swinging.
import ./fate { Fate, MagnetId, most_magnets }

pub type Census {
  pub readonly released: Size,
  pub readonly swinging: Size,
  pub readonly tallies: List<Size>,
} where tallies.size == most_magnets
  // No bob is ever lost or counted twice.
  claim @swinging + @tallies.sum() == @released

// The count at the moment of release.
pub fn Census.all_swinging(released: Size) -> Census {
  claim result.released == released and result.swinging == released

  Census { released, swinging: released, tallies: List.filled(most_magnets, 0) }
}

// Whether each figure is exactly the number of these fates that it stands for.
pub spec fn Census.is_count_of(self, fates: [Fate]) -> Bool {
  @released == fates.size
    and @swinging == fates.count(one => one is not :settled(_))
    and every magnet: MagnetId {
      @tallies[magnet] == fates.count(one => one == :settled(magnet))
    }
}

pub fn Census.of(fates: [Fate]) -> Census {
  claim result.is_count_of(fates)

  var swinging: Size = 0
  var tallies: List<Size> = List.filled(most_magnets, 0)
  for next in fates {
    if next is :settled(magnet) { tallies[magnet] += 1 } else { swinging += 1 }
  }

  Census { released: fates.size, swinging, tallies }
}

// The share of the bobs that have settled, from 0.0 to 1.0.
pub fn Census.settled_share(self) -> F64 { F64(@released - @swinging) / F64(max(@released, 1)) }
