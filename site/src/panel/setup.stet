// The controls that set up the table.
import icons { Icon }
import ../dyes { dyes }
import ../fate { MagnetId, most_magnets }
import ../hand { nudge_by_key }
import ../layout { fewest_magnets }
import ../lesson { Lesson }
import ../pendulum { least_friction, most_friction }
import ../presets { Preset }

pub view Setup(edit lesson: Lesson) {
  live layout = @lesson.layout()
  live count = @layout.spots.size

  <section>
    <div class="row">
      <h2>"{@count} magnets"</h2>
      <div class="handles">
        for magnet, spot in @layout.spots key magnet {
          dye = dyes[magnet]
          <button
            aria-label="Move {dye.name}"
            title="{dye.name} is at ({spot.x}, {spot.y}) mm. The arrow keys move it."
            style.color="{dye.css_color()}"
            on.keydown={nudge_by_key(event, MagnetId(magnet), edit @lesson)}
          ></button>
        }
      </div>
      <button
        class="small icon ghost end"
        aria-label="Remove a magnet"
        disabled={@count == fewest_magnets}
        on.click={@lesson.remove_magnet()}
      >
        <Icon name={icons.minus}/>
      </button>
      <button
        class="small icon ghost"
        aria-label="Add a magnet"
        disabled={@count == most_magnets}
        on.click={@lesson.add_magnet()}
      >
        <Icon name={icons.plus}/>
      </button>
    </div>
    <div class="segmented" role="group" aria-label="Arrangement">
      for preset in Preset.all {
        <button aria-pressed={@lesson.is_arranged_as(preset)} on.click={@lesson.arrange(preset)}>
          {preset.label}
        </button>
      }
    </div>
    <label class="slider">
      <span>"Friction {@lesson.friction()}"</span>
      <input
        type="range"
        aria-label="Friction"
        min={least_friction}
        max={most_friction}
        value={@lesson.friction()}
        on.input={@lesson.set_friction(value)}
      />
    </label>
  </section>
}
