// A few of a handkerchief's bobs, which are swung again on the CPU. They tell the cameras roughly
// where the cloth is, with no wait for the GPU.
import ./pendulum { Bob, Field }
import ./square { Point, Square, stitches_across }

const scouts_across = 6

pub type Scouts { bobs: List<Bob>, steps: u32 = 0 }

pub fn Scouts.new(square: Square) -> Scouts {
  Scouts {
    bobs: List.filled_by(scouts_across * scouts_across, k => {
      Bob { at: square.starting_point(post(k % scouts_across), post(k / scouts_across)).to_f32() }
    }),
  }
}

// The column or row of stitches in which the nth scouts stand.
fn post(nth: Int) -> Int { nth * (stitches_across - 1) / (scouts_across - 1) }

pub fn Scouts.swing_to(edit self, step: u32, field: Field) {
  while @steps < step {
    for edit bob in @bobs { bob.swing(field) }
    @steps += 1
  }
}

// The square round the circle that holds them all, as they were this part of a step ago.
pub fn Scouts.extent(self, steps_ago: F32) -> Square {
  places = @bobs.map(bob => bob.was_at(steps_ago).to_f64())
  var center = Point.zero()
  for place in places { center += place / F64(places.size) }
  var radius = 0.0
  for place in places { radius = max(radius, (place - center).length()) }
  Square { center, width: radius * 2.0 }
}
