// Where the magnets stand, in whole millimeters from the point under the pivot, with y running
// down.
import ./fate { MagnetId, most_magnets }

pub const fewest_magnets = 2
pub const farthest_mm = 200

// Magnets that stood much closer would act as one, and a bob would rest between them.
pub const least_gap_mm = 70

pub type Millimeters = Int where -farthest_mm <= it <= farthest_mm
pub data Spot { x: Millimeters, y: Millimeters }

pub fn Spot.nearest(x_mm: F64, y_mm: F64) -> Spot {
  Spot {
    x: x_mm.round().to_int_clamped(-farthest_mm, farthest_mm),
    y: y_mm.round().to_int_clamped(-farthest_mm, farthest_mm),
  }
}

pub type Layout { pub readonly spots: List<Spot> }
  where fewest_magnets <= spots.size <= most_magnets
  claim every i in 0..@spots.size {
    every j in 0..@spots.size { i == j or are_apart(@spots[i], @spots[j]) }
  }

fn are_apart(a: Spot, b: Spot) -> Bool {
  claim result == ((a.x - b.x) * (a.x - b.x) + (a.y - b.y) * (a.y - b.y) >= 70 * 70)

  // Two magnets that overlap, as they would within 4 cm each way, are never taken to be apart.
  claim if result { (a.x - b.x).abs() > 40 or (a.y - b.y).abs() > 40 }

  gap_squared(a, b) >= least_gap_mm * least_gap_mm
}

fn gap_squared(a: Spot, b: Spot) -> Int { (a.x - b.x) * (a.x - b.x) + (a.y - b.y) * (a.y - b.y) }

// This is none if there are too few spots or too many, or if any two are too close.
pub fn Layout.from_spots(spots: [Spot]) -> Layout? {
  if not (fewest_magnets <= spots.size <= most_magnets) { return none }
  for i in 0..spots.size {
    for j in 0..spots.size {
      if i != j and not are_apart(spots[i], spots[j]) { return none }
    }
  }

  Layout { spots }
}

// Moves a magnet, unless that would crowd another.
pub fn Layout.move(edit self, magnet: MagnetId, to: Spot) {
  spec before = old @spots
  spec is_free = every other in 0..before.size { other == magnet or are_apart(before[other], to) }
  claim @spots.size == before.size
  claim every i in 0..before.size {
    @spots[i] == (if i == magnet and is_free { to } else { before[i] })
  }

  if magnet >= @spots.size { return }
  for other, spot in @spots {
    if other != magnet and not are_apart(spot, to) { return }
  }

  @spots[magnet] = to
}

// Puts one more magnet on a free spot, unless the table is full.
pub fn Layout.add(edit self) {
  if @spots.size == most_magnets { return }
  for spot in spare_spots() {
    if @spots.all(other => are_apart(other, spot)) {
      @spots.push(spot)
      return
    }
  }
}

// A grid of spots, with those about 12 cm from the middle first. A magnet that stood right in the
// middle would win nearly every bob.
fn spare_spots() -> List<Spot> {
  grid = List.filled_by(81, k => Spot { x: (k % 9 - 4) * 40, y: (4 - k / 9) * 40 })
  grid.sorted_by(spot => (gap_squared(spot, Spot { x: 0, y: 0 }) - 120 * 120).abs())
}

// Takes away the newest magnet, unless too few would be left.
pub fn Layout.remove(edit self) {
  if @spots.size > fewest_magnets { _ = @spots.pop() }
}
