// The controls with which a person works out a puzzle's count for themselves.
import ./session

pub view CountingBar() {
  <div class="row counting" role="group" aria-label="Work out the count">
    <label>
      <input
        type="checkbox"
        role="switch"
        checked={session.is_switch_on}
        on.change={session.set_switch(checked)}
      />
      "Cover the board"
    </label>
    <button class="small" on.click={session.another_heap()}>"Another heap"</button>
  </div>
}
