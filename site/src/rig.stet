// The table as it's set up, which is all that a bob's path depends on, apart from where it starts.
import ./layout { Layout }
import ./pendulum { Field, Friction }

pub type Rig {
  pub readonly layout: Layout,
  pub readonly friction: Friction,
  pub readonly field: Field,
}
  // What acts on the bobs is never out of date.
  claim identical(@field, Field(@layout, @friction))

pub fn Rig.new(layout: Layout, friction: Friction) -> Rig {
  Rig { layout, friction, field: Field(layout, friction) }
}
