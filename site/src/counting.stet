// The controls with which a person works out a puzzle's count for themselves.
import ./session

pub view CountingBar() {
  <div class="row counting" role="group" aria-label="Work out the count">
    <button class="small" on.click={session.another_heap()}>"Another heap"</button>
  </div>
}
