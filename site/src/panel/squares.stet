// The squares that have been released, one inside the next, how fine the chosen one is, and how
// much a slip matters there.
import ../lengths
import ../lesson { Lesson }
import ./slips { Slips }

pub view Squares(edit lesson: Lesson) {
  live chosen = @lesson.chosen().square

  <section>
    <div class="row">
      <h2>"This square"</h2>
      <label class="end">
        <input
          type="checkbox"
          role="switch"
          checked={@lesson.is_measuring}
          on.change={@lesson.measure(checked, @lesson.slip)}
        />
        "Measure a slip"
      </label>
    </div>
    if @lesson.is_measuring {
      <Slips
        fates={@lesson.chosen().fates}
        spacing={@chosen.spacing()}
        chosen={@lesson.slip}
        on.choose={@lesson.measure(true, value)}
      />
    }
    <p id="scale">
      "It’s {lengths.describe(@chosen.width)} wide. Neighbors start "
      <strong>{lengths.describe(@chosen.spacing())}</strong>
      " apart, about the size of {lengths.likeness(@chosen.spacing())}."
    </p>
    <div class="row levels" role="group" aria-label="Choose a map">
      for release in @lesson.releases() key release.id {
        <button
          class="small"
          aria-pressed={release.id == @lesson.chosen().id}
          on.click={@lesson.choose(release.id)}
        >
          "×{release.square.magnification().round().to_int_clamped().with_commas()}"
        </button>
      }
    </div>
  </section>
}
