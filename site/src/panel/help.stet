// A dialog that explains the demonstration and its controls.
import widgets/dialog { Dialog }
import widgets/shortcuts
import ../commands { commands }

pub view Help(on.close) {
  <Dialog aria-label="How it works" on.close={on.close()}>
    <div class="stack">
      // With the focus on Close, a small screen would open it scrolled to the end.
      <h2 tabindex="-1" autofocus>"How it works"</h2>
      <p>
        "You’re looking down on a pendulum that swings over magnets. Each point of the cloth is a "
        "separate try, let go from rest, and no bob feels any other."
      </p>
      <p>
        "A bob has settled once it has stayed slow, and within 2.5 cm of one magnet, for more than "
        "a whole swing, with too little energy to get away. Its starting point then takes that "
        "magnet’s color, in a deeper shade if it was late."
      </p>
      <p>
        "Distant magnets can leave a hollow between them. A bob with too little energy to climb "
        "out is caught: it can never settle, so it paints nothing and still counts as swinging. "
        "The line under Swinging says how many are caught, and four arrows point to where they "
        "gather. When the two figures match, the map is finished. In a very shallow hollow there’s "
        "no telling, so those bobs aren’t counted as caught. If Finish leaves any bobs undecided, "
        "another line says how many, and you can press it again."
      </p>
      <p>
        "“Measure a slip” compares each start with its partners, which lie one slip to its right, to "
        "its left, above it and below it, in the same square. A bob’s ending is its magnet, or "
        "“between the magnets” once it’s caught. The slip " <strong>"Matters"</strong>
        " if the start has an ending and a partner has a different one. It’s "
        <strong>"Safe"</strong>
        " if the start and all its partners have the same ending, and otherwise it’s "
        <strong>"Not known"</strong>
        ". Paint keeps its color only where the slip matters, and is gray elsewhere. The × buttons "
        "choose which map all the figures describe."
      </p>
      <p>
        "Scroll or pinch to zoom, and drag to look around. While the table has the focus, the "
        "arrow keys, + and − do the same. While a magnet’s dot in the panel has it, the arrow keys "
        "move that magnet, finely with Shift. Changing the magnets or the friction wipes the maps."
      </p>
      <shortcuts.Sheet commands={commands}/>
      <button type="button" on.click={on.close()}>"Close"</button>
    </div>
  </Dialog>
}
