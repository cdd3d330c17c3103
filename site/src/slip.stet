// A slip of the hand, and whether it changes where a bob ends.
import ./fate { Fate, differs }
import ./square { bob_count, stitches_across }

pub table Slip | stitches: Int {
  one          | 1
  two          | 2
  four         | 4
  eight        | 8
  sixteen      | 16
}

// In a square whose neighbors start this far apart.
pub fn Slip.length(self, spacing: F64) -> F64 { F64(@stitches) * spacing }

// A column or a row of a square.
pub type Line = Int where 0 <= it < stitches_across

// The columns and rows of a start's partners: right, left, above and below, if they're in the
// square.
pub fn Slip.partners(self, column: Int, row: Int) -> List<(Int, Int)> {
  gap = @stitches
  sides = [(column + gap, row), (column - gap, row), (column, row - gap), (column, row + gap)]
  sides.filter(((across, down)) => 0 <= across < stitches_across and 0 <= down < stitches_across)
}

pub type Verdict = matters | safe | not_known

// This runs on both the CPU and the GPU, which keep their fates in different ways. The four sides
// are written out, since a loop over them makes a count three times as slow.
pub fn Slip.verdict(self, column: Line, row: Line, fate_at: fn(Line, Line) -> Fate) -> Verdict {
  own = fate_at(column, row).ending() else return :not_known
  gap = @stitches

  // Where there's no partner, there's nothing to disagree with.
  right = if column + gap < stitches_across { fate_at(column + gap, row).ending() } else { own }
  left = if column - gap >= 0 { fate_at(column - gap, row).ending() } else { own }
  above = if row - gap >= 0 { fate_at(column, row - gap).ending() } else { own }
  below = if row + gap < stitches_across { fate_at(column, row + gap).ending() } else { own }
  if right == own and left == own and above == own and below == own { return :safe }
  if differs(right, own) or differs(left, own) or differs(above, own) or differs(below, own) {
    return :matters
  }

  :not_known
}

// The verdict on the start with this index in `fates`, which are a square's, in rows.
fn Slip.verdict_in(self, fates: [Fate], start: Int) -> Verdict {
  require fates.size == bob_count and 0 <= start < bob_count
  claim (result == :matters) == @matters_for(fates, start)
  claim (result == :safe) == @is_safe_for(fates, start)

  (column, row) = (start % stitches_across, start / stitches_across)
  @verdict(column, row, (across, down) => fates[down * stitches_across + across])
}

// How many of a square's starts have each verdict.
pub type Verdicts {
  pub readonly matters: Size,
  pub readonly safe: Size,
  pub readonly not_known: Size,
}
  claim @matters + @safe + @not_known == 102_400

pub fn Verdicts.of(fates: [Fate], slip: Slip) -> Verdicts {
  require fates.size == bob_count
  claim result.matters == range_list(0, 102_400).count(start => slip.matters_for(fates, start))
  claim result.safe == range_list(0, 102_400).count(start => slip.is_safe_for(fates, start))

  var matters: Size = 0, safe: Size = 0, not_known: Size = 0
  for start in 0..bob_count {
    invariant matters + safe + not_known == start
    invariant matters == range_list(0, start).count(done => slip.matters_for(fates, done))
    invariant safe == range_list(0, start).count(done => slip.is_safe_for(fates, done))

    match slip.verdict_in(fates, start) {
      :matters => matters += 1
      :safe => safe += 1
      :not_known => not_known += 1
    }
  }

  Verdicts { matters, safe, not_known }
}

pub fn Verdicts.percent_that_matter(self) -> F64 { 100.0 * F64(@matters) / bob_count }

// ## The rule
// It's written out afresh, so that a mistake in the code above can't change it too.

spec fn has_ending(fate: Fate) -> Bool { fate is :settled(_) | :caught }

// Whether any of a start's partners has a fate of this kind.
spec fn Slip.has_partner(self, fates: [Fate], start: Int, is_wanted: fn(Fate) -> Bool) -> Bool {
  require fates.size == 102_400 and 0 <= start < 102_400

  gap = match self {
    :one => 1
    :two => 2
    :four => 4
    :eight => 8
    :sixteen => 16
  }

  (start % 320 + gap < 320 and is_wanted(fates[start + gap]))
    or (start % 320 - gap >= 0 and is_wanted(fates[start - gap]))
    or (start / 320 - gap >= 0 and is_wanted(fates[start - gap * 320]))
    or (start / 320 + gap < 320 and is_wanted(fates[start + gap * 320]))
}

spec fn Slip.matters_for(self, fates: [Fate], start: Int) -> Bool {
  0 <= start < fates.size
    and fates.size == 102_400
    and has_ending(fates[start])
    and @has_partner(fates, start, other => has_ending(other) and other != fates[start])
}

spec fn Slip.is_safe_for(self, fates: [Fate], start: Int) -> Bool {
  0 <= start < fates.size
    and fates.size == 102_400
    and has_ending(fates[start])
    and not @has_partner(fates, start, other => other != fates[start])
}

// Bobs keep their endings (fate.stet), and so a start that's Matters or Safe stays so.
pub proof fn verdicts_last(slip: Slip, before: [Fate], after: [Fate], start: Int) {
  require before.size == 102_400 and after.size == 102_400 and 0 <= start < 102_400
  require every k, fate in before {
    if has_ending(fate) { after[k] == fate }
  }

  spec was = slip.verdict_in(before, start)
  claim if was != :not_known { slip.verdict_in(after, start) == was }
}

// A slip is never said to matter on a map where no two bobs have ended in different places.
pub proof fn never_matters_on_a_plain_map(slip: Slip, fates: [Fate], only: Fate, start: Int) {
  require fates.size == 102_400 and 0 <= start < 102_400
  require fates.all(fate => fate == only or fate is :roaming | :lingering(_, _))
  claim slip.verdict_in(fates, start) != :matters
}

// Once every bob has settled or is caught, no start is left Not known.
pub proof fn all_are_known_on_a_finished_map(slip: Slip, fates: [Fate], start: Int) {
  require fates.size == 102_400 and 0 <= start < 102_400 and fates.all(has_ending)
  claim slip.verdict_in(fates, start) != :not_known
}
