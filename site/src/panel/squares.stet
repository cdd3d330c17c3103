// The squares that have been released, one inside the next, and how fine the chosen one is.
import ../lengths
import ../lesson { Lesson }

pub view Squares(edit lesson: Lesson) {
  live chosen = @lesson.chosen().square

  <section>
    <h2>"This square"</h2>
    <p id="scale">
      "It’s {lengths.describe(@chosen.width)} wide. Neighbors start "
      <strong>{lengths.describe(@chosen.spacing())}</strong>
      " apart, about the size of {lengths.likeness(@chosen.spacing())}."
    </p>
    <div class="row levels" role="group" aria-label="Choose a map">
      for release in @lesson.releases() key release.id {
        <button
          class="small"
          aria-pressed={release.id == @lesson.chosen().id}
          on.click={@lesson.choose(release.id)}
        >
          "×{release.square.magnification().round().to_int_clamped().with_commas()}"
        </button>
      }
    </div>
  </section>
}
