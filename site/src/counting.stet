// The controls with which a person works out a puzzle's count for themselves.
import ./scene/colors { carton_css }
import ./scene/layout { Area }
import ./state/cover
import ./state/current
import ./working { line_at }

pub view CountingBar() {
  <div class="row counting" role="group" aria-label="Work out the count">
    <label>
      <input
        type="checkbox"
        role="switch"
        checked={cover.is_switch_on}
        on.change={cover.set_switch(checked)}
      />
      "Cover the board"
    </label>
    <button class="small" disabled={not cover.attempt.has_next_step()} on.click={cover.show_step()}>
      "Show a step"
    </button>
    <button class="small" on.click={current.another_heap()}>"Another heap"</button>
  </div>
}

// This is pinned to the cloth, where a phone's keyboard won't cover it.
pub view NameTag() {
  var text = ""

  <form class="name-tag" on.submit={cover.name_count(@text)}>
    <div class="row">
      <label for="count">"Name the count"</label>
      <input
        id="count"
        inputmode="numeric"
        autocomplete="off"
        value={edit @text}
        on.keydown={event.stop_propagation()}
      />
      <button class="primary">"Send"</button>
    </div>
    <output class="reply">{cover.attempt.reply else ""}</output>
  </form>
}

// A slate with the working, and with any reply that has no cloth to be pinned to. `room` is the
// share of the picture that it may take.
pub view Working(room: Area) {
  live reply = if cover.is_covered { none } else { cover.attempt.reply }

  <div
    class="working"
    class.blank={cover.attempt.steps == 0 and @reply is none}
    style.left="{room.top_left.x * 100}%"
    style.top="{room.top_left.y * 100}%"
    style.width="{room.size.x * 100}%"
    style.max-height="{room.size.y * 100}%"
  >
    <div aria-live="polite">
      if @reply is some(text) { <p class="reply">{text}</p> }
      for index, clue in cover.attempt.clues[..cover.attempt.steps] key index {
        <p class="step" style.border-color={carton_css(clue.size)}>
          {line_at(cover.attempt.clues, index)}
        </p>
      }
    </div>
  </div>
}
