// The words, figures and controls beside the table.
import icons { Icon }
import ../lesson { Lesson }
import ../tool { Tool }
import ./setup { Setup }
import ./squares { Squares }
import ./tallies { Tallies }

// Its children go at the foot.
pub view Panel(edit lesson: Lesson, children: view()) {
  <aside>
    <header>
      <h1>"Where will it settle?"</h1>
      <p class="muted">
        "Every point of this handkerchief is a pendulum. When one comes to rest, it paints the "
        "spot where it started in its magnet’s color."
      </p>
    </header>
    // With a key, the bars don't slide from one map's figures to another's.
    <Tallies
      key={@lesson.chosen().id}
      census={@lesson.chosen().census}
      undecided={@lesson.chosen().left_undecided()}
    />
    <div class="row actions">
      <button class="primary" on.click={@lesson.release_in_view()}>"Release here"</button>
      <button on.click={@lesson.start_over()}>"Start over"</button>
      <button
        class="icon"
        aria-label={if @lesson.is_paused { "Resume" } else { "Pause" }}
        on.click={@lesson.pause_or_resume()}
      >
        <Icon name={if @lesson.is_paused { icons.play } else { icons.pause }}/>
      </button>
      <button
        class="icon"
        aria-label="Finish"
        title="Finish the chosen map (F)"
        disabled={not @lesson.chosen().can_be_finished()}
        on.click={@lesson.finish()}
      >
        <Icon name={icons.skip_forward}/>
      </button>
    </div>
    <section>
      <div class="segmented" role="group" aria-label="What the pointer does">
        for tool in Tool.all {
          <button aria-pressed={@lesson.tool == tool} on.click={@lesson.pick_up(tool)}>
            {tool.label}
          </button>
        }
      </div>
      <p id="hint">
        if @lesson.pair is some(pair) { {pair.story()} } else { {@lesson.tool.hint} }
      </p>
    </section>
    <Squares lesson={edit @lesson}/>
    <Setup lesson={edit @lesson}/>
    <footer class="row">children()</footer>
  </aside>
}
