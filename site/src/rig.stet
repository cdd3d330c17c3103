// The table as it's set up, which is all that a bob's path depends on, apart from where it starts.
import ./layout { Layout }
import ./pendulum { Field, Friction }

pub data Rig { layout: Layout, friction: Friction }

pub fn Rig.new(layout: Layout, friction: Friction) -> Rig { Rig { layout, friction } }

pub fn Rig.field(self) -> Field { Field(@layout, @friction) }
