// The words, figures and controls beside the table.
import icons { Icon }
import ../lesson { Lesson }
import ./setup { Setup }
import ./tallies { Tallies }

pub view Panel(edit lesson: Lesson) {
  <aside>
    <header>
      <h1>"Where will it settle?"</h1>
      <p class="muted">
        "Every point of this handkerchief is a pendulum. When one comes to rest, it paints the "
        "spot where it started in its magnet’s color."
      </p>
    </header>
    <Tallies census={@lesson.latest.census} magnet_count={@lesson.layout.spots.size}/>
    <div class="row">
      <button on.click={@lesson.is_paused = not @lesson.is_paused}>
        if @lesson.is_paused {
          <Icon name={icons.play}/>"Resume"
        } else {
          <Icon name={icons.pause}/>"Pause"
        }
      </button>
      <button on.click={@lesson.start_over()}><Icon name={icons.rotate_ccw}/>"Start over"</button>
    </div>
    <Setup lesson={edit @lesson}/>
  </aside>
}
