// The page. It finds a GPU, and on each frame it moves the lesson on and draws it.
import browser
import gpu
import widgets/shortcuts { Listener }
import ./commands { Action, commands }
import ./draw/pictures
import ./fate { Fate }
import ./hand { Hand, steer_by_key, turn_wheel }
import ./lengths
import ./lesson { Lesson }
import ./panel/help { Help }
import ./panel/panel { Panel }
import ./stage { Stage }
import ./tour { Tour }

var lesson = Lesson()
var hand = Hand()
var tour = Tour()
var shows_help = false
var screen: HTMLCanvasElement? = none
var inset_screen: HTMLCanvasElement? = none
var has_gpu: Bool? = none

live offered = @tour.next_square(@lesson) else @hand.offered_square(@lesson)

// A zoomed view can't show a traced path, so the inset grows to stand beside it.
live is_inset_beside = @lesson.tool == :pair and pictures.inset_for(@lesson) == some(:overview)

task start_tour {
  @tour.switch(not Window.matches_media("(prefers-reduced-motion: reduce)"), edit @lesson)
}

// A browser may take its GPU away, as after a long sleep, and then have none for a while.
task find_gpu {
  loop {
    @has_gpu = await gpu.start()
    if @has_gpu == true {
      await gpu.lost()
      @has_gpu = none
    }

    await sleep(2s)
  }
}

task play {
  run while @has_gpu == true and @screen is some(canvas) and @inset_screen is some(inset_canvas)

  var stage = Stage()
  var last_frame = await Window.next_frame()
  loop {
    now = await Window.next_frame()

    // A hidden tab gets no frames, so the gap is limited.
    seconds = min((now - last_frame) / 1000.0, 0.25)
    last_frame = now
    @lesson.advance(seconds)
    @tour.advance(seconds, edit @lesson)
    stage.catch_up(@lesson)
    pictures.draw_table(canvas, stage, @lesson, @offered)
    pictures.draw_inset(inset_canvas, stage, @lesson)
    if not count_bobs.running
        and stage.next_to_count(@lesson) is some(release)
        and stage.new_fates(release) is some(fates) {
      count_bobs(release.id, fates)
    }
  }
}

// Reads one release's fates back from the GPU, a few times a second.
action count_bobs(release_id: Int, fates: gpu.Buffer<Fate>) {
  skip if running

  // Another release may have been made or chosen during the wait.
  claim before Lesson.record(_, credited) { credited == release_id }

  counted = await fates.read()
  @lesson.record(release_id, counted)
  await sleep(150ms)
}

fn obey(command: Action) {
  match command {
    :release_here => @lesson.release_in_view()
    :trace_here => @lesson.trace_in_view()
    :measure => @lesson.measure(not @lesson.is_measuring, @lesson.slip)
    :start_over => @lesson.start_over()
    :pause => @lesson.pause_or_resume()
    :finish => @lesson.finish()
    :help => @shows_help = true
  }
}

view Page() {
  var listener = Listener()

  <main
    class="dark"
    class.measuring={@lesson.is_measuring}
    class.beside={@is_inset_beside}
    on.keydown={if @listener.press(event, commands) is some(id) { obey(id) }}
  >
    <Panel lesson={edit @lesson}>
      <label>
        <input
          type="checkbox"
          role="switch"
          checked={@tour.is_on()}
          on.change={@tour.switch(checked, edit @lesson)}
        />
        "Tour by itself"
      </label>
      <button class="link end" on.click={obey(:help)}>"How it works"</button>
    </Panel>
    <div class="scene">
      <Table/>
      <Inset/>
      if @has_gpu == false {
        <p class="no-gpu">"This page needs a browser that has WebGPU."</p>
      }
    </div>
    if @shows_help { <Help on.close={@shows_help = false}/> }
  </main>
}

view Table() {
  <canvas
    id="table"
    role="img"
    aria-label="A handkerchief of pendulums swings over magnets, and paints a map of where they settle."
    tabindex="0"
    class.on-magnet={@hand.is_on_magnet(@lesson)}
    on.mount={@screen = element}
    on.pointerdown={@hand.press(event, @lesson)}
    on.pointermove={@hand.move(event, edit @lesson)}
    on.pointerup={@hand.lift(event, edit @lesson)}
    on.pointercancel={@hand.cancel(event, edit @lesson)}
    on.pointerleave={@hand.leave()}
    on.wheel.prevent={turn_wheel(event, edit @lesson)}
    on.keydown={steer_by_key(event, edit @lesson)}
  ></canvas>
}

// It's hidden and not removed when there's nothing to show, so that its canvas lasts.
view Inset() {
  live inset = pictures.inset_for(@lesson)

  <figure class.absent={@inset is none}>
    <canvas
      id="inset"
      role="img"
      aria-labelledby="caption"
      on.mount={@inset_screen = element}
    ></canvas>
    <figcaption id="caption">
      if @inset is some(inset) {
        "{inset.caption}, {lengths.describe(inset.in_view(@lesson).width)} across"
      }
    </figcaption>
  </figure>
}
