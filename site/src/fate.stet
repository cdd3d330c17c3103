// When a bob counts as settled. A step may leave the bob calm at one magnet, which means slow,
// close to it and trapped there. Only a long enough unbroken stay assigns it to that magnet. A bob
// that's confined in a hollow between the magnets can never make one, and counts as caught.

pub const most_magnets = 6

// This is longer than one whole swing over a magnet, so a bob that merely pauses at the end of a
// wide swing isn't mistaken for one at rest.
pub const steps_to_settle = 75

pub type MagnetId = u32 where it < most_magnets
pub type StayLength = u32 where 1 <= it < steps_to_settle

// How one step leaves a bob.
pub type Step = free | calm(magnet: MagnetId) | confined

pub type Fate =
  | roaming
  | lingering(magnet: MagnetId, steps: StayLength)
  | settled(magnet: MagnetId)
  | caught

// The magnet that the bob has been assigned to, if any.
pub fn Fate.resting_place(self) -> MagnetId? {
  if self is :settled(magnet) { magnet } else { none }
}

// Where a bob ends: a magnet's id, or `between_the_magnets`. It's a plain number since each count
// compares millions of them.
pub type Ending = u32 where it <= most_magnets
const between_the_magnets: Ending = most_magnets

// A bob has none until it has settled or is caught.
pub fn Fate.ending(self) -> Ending? {
  match self {
    :settled(magnet) => magnet
    :caught => between_the_magnets
    :roaming | :lingering(_, _) => none
  }
}

// A bob that has no ending doesn't count as ending differently.
pub fn differs(other: Ending?, own: Ending) -> Bool { other is some(ending) and ending != own }

// The fate one step later.
pub fn Fate.after(self, step: Step) -> Fate {
  // An assignment is never taken back or changed.
  claim if self is :settled(_) { result == self }

  // A bob is caught as soon as it's confined, and never otherwise. It then stays caught.
  claim (result == :caught) == (self == :caught or (step == :confined and self is not :settled(_)))

  if self is :settled(_) | :caught { return self }
  if step == :confined { return :caught }
  :calm(here) = step else return :roaming
  match self {
    :lingering(magnet, steps) if magnet == here => if steps + 1 == steps_to_settle {
      :settled(here)
    } else {
      :lingering(here, steps + 1)
    }
    else => :lingering(here, 1)
  }
}

// The fate of a bob after the first `end` steps of its history.
spec fn fate_after(history: [Step], end: Int) -> Fate {
  require 0 <= end <= history.size

  if end == 0 { :roaming } else { fate_after(history, end - 1).after(history[end - 1]) }
}

// Whether the bob was calm at this magnet in each of the `steps` steps before `end`.
spec fn has_stayed(history: [Step], end: Int, magnet: MagnetId, steps: Int) -> Bool {
  steps <= end <= history.size and every at in end - steps..end { history[at] == :calm(magnet) }
}

// Whatever a bob does, it's assigned to a magnet only after a full, unbroken stay there.
pub proof fn settles_only_after_a_stay(history: [Step], end: Int) {
  require 0 <= end <= history.size
  claim match fate_after(history, end) {
    :roaming => true
    :lingering(magnet, steps) => has_stayed(history, end, magnet, steps)
    :settled(magnet) => any at in 0..=end { has_stayed(history, at, magnet, steps_to_settle) }
    :caught => any at in 0..end { history[at] == :confined }
  }

  if end > 0 { settles_only_after_a_stay(history, end - 1) }
}

// No step of a stay goes uncounted, so a bob that makes a full one is never left unassigned, unless
// it had been caught before.
pub proof fn every_stay_counts(history: [Step], end: Int, magnet: MagnetId, steps: Int) {
  require steps >= 1 and has_stayed(history, end, magnet, steps)
  require fate_after(history, end - steps) != :caught
  claim match fate_after(history, end) {
    :roaming | :caught => false
    :lingering(at, counted) => at == magnet and counted >= steps
    :settled(_) => true
  }

  claim if steps >= steps_to_settle { fate_after(history, end).resting_place() is not none }

  if steps > 1 { every_stay_counts(history, end - 1, magnet, steps - 1) }
}
