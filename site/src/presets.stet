// Ready-made ways to arrange the magnets.
import math { tau }
import ./layout { Layout, Spot }
import ./pendulum { Friction, usual_friction }
import ./rig { Rig }

// An arrangement that makes a busier map gets more friction, to keep that readable.
pub table Preset | label: Str | friction: Friction {
  triangle       | "Triangle" | usual_friction
  cross          | "Cross"    | 20
  row            | "Row"      | 19
  star           | "Star"     | 21
  scatter        | "Scatter"  | 20
}

pub fn Preset.rig(self) -> Rig { Rig(@layout(), @friction) }

pub fn Preset.layout(self) -> Layout {
  spots: List<Spot> = match self {
    :triangle => ring(3, 100.0)
    :cross => ring(4, 105.0)
    :row => [Spot { x: -120, y: 0 }, Spot { x: 0, y: 0 }, Spot { x: 120, y: 0 }]
    :star => ring(5, 125.0)
    :scatter => [
      Spot { x: -40, y: -115 },
      Spot { x: 130, y: -30 },
      Spot { x: 15, y: 70 },
      Spot { x: -125, y: 60 },
    ]
  }

  Layout.from_spots(spots) else panic("a preset's magnets are too close together")
}

// Spots round a circle, clockwise from the top.
fn ring(count: Size, radius_mm: F64) -> List<Spot> {
  List.filled_by(count, k => {
    angle = tau * F64(k) / F64(count)
    Spot.nearest(angle.sin() * radius_mm, -angle.cos() * radius_mm)
  })
}
