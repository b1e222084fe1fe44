// The controls with which a person works out a puzzle's count for themselves.
import ./session

pub view CountingBar() {
  <div class="row counting" role="group" aria-label="Work out the count">
    <label>
      <input
        type="checkbox"
        role="switch"
        checked={session.is_switch_on}
        on.change={session.set_switch(checked)}
      />
      "Cover the board"
    </label>
    <button class="small" on.click={session.another_heap()}>"Another heap"</button>
  </div>
}

// This is pinned to the cloth, where a phone's keyboard won't cover it.
pub view NameTag() {
  var text = ""

  <form class="name-tag" on.submit={session.name_count(@text)}>
    <div class="row">
      <label for="count">"Name the count"</label>
      <input
        id="count"
        inputmode="numeric"
        autocomplete="off"
        value={edit @text}
        on.keydown={event.stop_propagation()}
      />
      <button class="primary">"Send"</button>
    </div>
    <output class="reply">{session.attempt.reply else ""}</output>
  </form>
}
