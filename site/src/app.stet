// The page. It finds a GPU, and draws the table on each frame.
import browser
import gpu
import ./handkerchief { Handkerchief }
import ./pendulum { Field, usual_friction }
import ./presets { Preset }
import ./release { Release }
import ./square { whole_table }
import ./stage

var screen: HTMLCanvasElement? = none
var has_gpu: Bool? = none

// A browser may take its GPU away, as after a long sleep, and then have none for a while.
task find_gpu {
  loop {
    @has_gpu = await gpu.start()
    if @has_gpu == true {
      await gpu.lost()
      @has_gpu = none
    }

    await sleep(2s)
  }
}

task play {
  run while @has_gpu == true and @screen is some(canvas)

  field = Field(Preset.triangle.layout(), usual_friction)
  var release = Release(whole_table), bobs = Handkerchief(whole_table)
  var last_frame = await Window.next_frame()
  loop {
    now = await Window.next_frame()

    // A hidden tab gets no frames, so the gap is limited.
    release.advance(min((now - last_frame) / 1000.0, 0.25))
    last_frame = now
    bobs.swing_to(release.steps_due(), field)
    stage.draw(canvas, field, release, bobs)
  }
}

view Page() {
  <main>
    <canvas
      id="table"
      role="img"
      aria-label="Magnets on a table"
      on.mount={@screen = element}
    ></canvas>
    if @has_gpu == false { <p>"This page needs a browser that has WebGPU."</p> }
  </main>
}
