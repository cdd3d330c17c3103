// The squares that have been released, one inside the next, and how fine the latest is.
import ../lengths
import ../lesson { Lesson }

pub view Squares(edit lesson: Lesson) {
  live latest = @lesson.latest.square

  <section>
    <h2>"This square"</h2>
    <p id="scale">
      "It’s {lengths.describe(@latest.width)} wide. Neighbors start "
      <strong>{lengths.describe(@latest.spacing())}</strong>
      " apart, about the size of {lengths.likeness(@latest.spacing())}."
    </p>
    <div class="row levels" role="group" aria-label="Go to a square">
      for release in @lesson.releases() key release.id {
        <button class="small" on.click={@lesson.visit(release.square)}>
          "×{release.square.magnification().round().to_int_clamped().with_commas()}"
        </button>
      }
    </div>
  </section>
}
