// The page. It finds a GPU, and draws the table on each frame.
import browser
import gpu
import graphics
import shading { vec2 }
import ./draw/tabletop
import ./lens { Lens }
import ./pendulum { Field, usual_friction }
import ./presets { Preset }
import ./square { whole_table }

var screen: HTMLCanvasElement? = none
var has_gpu: Bool? = none

// A browser may take its GPU away, as after a long sleep, and then have none for a while.
task find_gpu {
  loop {
    @has_gpu = await gpu.start()
    if @has_gpu == true {
      await gpu.lost()
      @has_gpu = none
    }

    await sleep(2s)
  }
}

task play {
  run while @has_gpu == true and @screen is some(canvas)

  field = Field(Preset.triangle.layout(), usual_friction)
  loop {
    _ = await Window.next_frame()
    graphics.resize_to_display(canvas)
    frame = graphics.Frame.new(canvas)
    lens = Lens(whole_table, vec2(F32(frame.width), F32(frame.height)))
    frame.render_to_screen(tabletop.felt, (edit pass) => {
      tabletop.draw(edit pass, lens, field)
      tabletop.draw_magnets(edit pass, lens, field)
    })
  }
}

view Page() {
  <main>
    <canvas
      id="table"
      role="img"
      aria-label="Magnets on a table"
      on.mount={@screen = element}
    ></canvas>
    if @has_gpu == false { <p>"This page needs a browser that has WebGPU."</p> }
  </main>
}
