// One draw can make a small quad for every bob, from a single run of triangles. GPUs do that faster
// than they draw a hundred thousand instances.
import shading { Vec2, vec2 }
import ../square { bob_count, stitches_across }

pub const vertex_count = 6 * bob_count

const corners = [vec2(-1, -1), vec2(1, -1), vec2(-1, 1), vec2(-1, 1), vec2(1, -1), vec2(1, 1)]

pub fn corner_of(vertex: Size) -> Vec2 { corners[vertex % 6] }

// The column and row of the bob that a vertex belongs to.
pub fn stitch_of(vertex: Size) -> (Int, Int) {
  bob = vertex / 6
  (bob % stitches_across, bob / stitches_across % stitches_across)
}
