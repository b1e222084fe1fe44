import widgets/toasts
import widgets/tooltips
import ./controls { Shelf, TopBar }
import ./puzzles { puzzles }
import ./readout { Ledger }
import ./session
import ./stage { Stage }

view Page() {
  <main class="dark">
    <TopBar/>
    <Stage/>
    <footer><Status/><Shelf/></footer>
    <toasts.ToastList/>
    <tooltips.Tooltips/>
  </main>
}

view Status() {
  live is_counted = session.game.answer() is not none

  <div class="status-line">
    <p role="status" class.counted={@is_counted}>{session.hint.text}</p>
    if @is_counted {
      <button
        class="primary small"
        on.click={session.open_puzzle((session.puzzle_number + 1) % puzzles.size)}
      >
        "Next puzzle"
      </button>
    }
    <Ledger tally={session.game.stock.tally()} is_counted={@is_counted}/>
  </div>
}
