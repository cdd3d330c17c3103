// The tables and squares that several files' tests are built from.
import vectors { vec2 }
import ./layout { Layout, Spot }
import ./pendulum { Friction, usual_friction }
import ./presets { Preset }
import ./rig { Rig }
import ./square { Square, whole_table }

// The table that the page opens with.
pub fn triangle() -> Rig { Preset.triangle.rig() }

// A table with magnets at these places, which are in millimeters.
pub fn rig_of(places: [(Int, Int)], friction: Friction = usual_friction) -> Rig {
  spots = places.map(((x, y)) => Spot { x, y })
  Rig(Layout.from_spots(spots) else panic("they're too close together"), friction)
}

// Two places that are this far to the left and right of the middle. At about 195 mm, magnets there
// leave the middle almost level, and from 196 mm they make a hollow of it.
pub fn either_side(reach_mm: Int) -> List<(Int, Int)> { [(-reach_mm, 0), (reach_mm, 0)] }

// These are so far apart that the middle is a deep hollow.
pub const wide_triangle: List<(Int, Int)> = [(0, -200), (173, 100), (-173, 100)]

// A square of this width, which is centered on (x, y).
pub fn patch(width: F64, x: F64 = 0.0, y: F64 = 0.0) -> Square {
  Square { center: vec2(x, y), width }
}

// The square in the table's middle whose button would show this figure, as in ×8.
pub fn magnified(times: F64) -> Square { patch(whole_table.width / times) }
