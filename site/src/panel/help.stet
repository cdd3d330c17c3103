// A dialog that explains the demonstration and its controls.
import widgets/dialog { Dialog }
import widgets/shortcuts
import ../commands { commands }

pub view Help(on.close) {
  <Dialog aria-label="How it works" on.close={on.close()}>
    <div class="stack">
      <h2>"How it works"</h2>
      <p>
        "You’re looking down on a pendulum that swings over magnets. Each point of the cloth is a "
        "separate try, let go from rest, and no bob feels any other."
      </p>
      <p>
        "A bob has settled once it has stayed slow, and within 2.5 cm of one magnet, for more than "
        "a whole swing, with too little energy to get away. Its starting point then takes that "
        "magnet’s color, in a deeper shade if it was late. One that stops between the magnets "
        "paints nothing, and counts as swinging."
      </p>
      <p>
        "Scroll or pinch to zoom, and drag to look around. While the table has the focus, the "
        "arrow keys, + and − do the same. While a magnet’s dot in the panel has it, the arrow keys "
        "move that magnet, finely with Shift. Changing the magnets or the friction wipes the maps."
      </p>
      <shortcuts.Sheet commands={commands}/>
      <button type="button" on.click={on.close()}>"Close"</button>
    </div>
  </Dialog>
}
