// A bar chart of how often each slip matters on the chosen map, and the chosen slip's counts.
import ../fate { Fate }
import ../lengths
import ../slip { Slip, Verdicts }

// The counting is slow, so this is given only what changes with a new count or a new choice.
pub view Slips(fates: Frozen<List<Fate>>, spacing: F64, chosen: Slip, on.choose: Slip) {
  live verdicts = Slip.all.map(slip => Verdicts.of(fates, slip))
  live counts = @verdicts[Int(chosen)]

  <div class="slips">
    <div role="radiogroup" aria-labelledby="slips-title">
      <p id="slips-title">"How often a slip matters"</p>
      for slip in Slip.all {
        percent = @verdicts[Int(slip)].percent_that_matter()
        <label>
          <input type="radio" name="slip" checked={slip == chosen} on.change={on.choose(slip)}/>
          <span>"{lengths.describe(slip.length(spacing))} "</span>
          <b>"{percent.to_fixed(1)}%"</b>
          <span class="bar"><i style.width="{percent}%"></i></span>
        </label>
      }
    </div>
    <ul aria-label="Starts, for the chosen slip">
      <li><span>"Matters "</span><b>{@counts.matters.with_commas()}</b></li>
      <li><span>"Safe "</span><b>{@counts.safe.with_commas()}</b></li>
      <li><span>"Not known "</span><b>{@counts.not_known.with_commas()}</b></li>
    </ul>
  </div>
}
