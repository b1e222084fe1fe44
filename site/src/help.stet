import widgets/dialog { Dialog }
import widgets/shortcuts
import ./keys

pub view Help(on.close) {
  <Dialog aria-label="How to play" class="help" on.close={on.close()}>
    // With the focus on its last button, a long dialog would open scrolled to its end.
    <h2 tabindex="-1" autofocus>"Count the heap from its leftovers"</h2>
    <ol>
      <li>"Put a packer on a steel bay, and drag a belt to it from the copper hopper."</li>
      <li>"When the whole heap has reached it, its remainder dims every total that disagrees."</li>
      <li>"It passes on only full cartons. An unpacker spills them loose for the next packer."</li>
      <li>
        "The next packer needs the leftovers too. A second belt out of a packer carries those."
      </li>
      <li>
        "Bays are few, and changing a packer pours the heap again. Pick sizes that share no factor."
      </li>
    </ol>
    <p>
      "If a change sweeps up the eggs, Undo brings them back as they were, with your clues. "
      "Within five seconds, it does so for any change."
    </p>
    <h3>"Work out a puzzle's count yourself"</h3>
    <ul>
      <li>
        <b>"Cover the board"</b>" hangs a cloth over the lamps, and leaves you the remainders."
      </li>
      <li>
        <b>"Name the count"</b>
        " on the cloth once just one total is lit. If you're right, the cloth lifts."
      </li>
      <li><b>"Show a step"</b>" adds a line of working for the next remainder."</li>
      <li><b>"Another heap"</b>" pours a new heap along the same floor."</li>
      <li>
        <b>"A star, ★,"</b>
        " is for solving a puzzle with your first naming of a heap, with no step shown, and no look "
        "at the board while it had a remainder on it. Each new heap is a fresh chance."
      </li>
    </ul>
    <p class="muted">
      "Point at the board to see why a total is lit or dim. A right-click erases. "
      "The arrow keys move over the floor, and lay a belt with Shift. "
      "L, N and J go back along the board with Shift."
    </p>
    <shortcuts.Sheet commands={keys.commands}/>
    <button class="primary" on.click={on.close()}>"Got it"</button>
  </Dialog>
}
