import widgets/toasts
import widgets/tooltips
import ./advice
import ./controls { Shelf, TopBar }
import ./counting { CountingBar }
import ./heaps { Heaps, RandomHeaps }
import ./keys
import ./puzzles { puzzles }
import ./readout { Ledger }
import ./session
import ./stage { Stage }
import ./state/crew
import ./state/current

with Heaps = RandomHeaps {}

view Page() {
  <main class="dark" on.keydown={keys.press(event)}>
    <TopBar/>
    <Stage/>
    <footer>
      <Status/>
      if not current.is_club_night { <CountingBar/> }
      <Shelf/>
    </footer>
    <toasts.ToastList/>
    <tooltips.Tooltips/>
  </main>
}

view Status() {
  <div class="status-line">
    <p role="status" class.counted={session.is_counted}>
      if stage.inspected is some(total) and advice.verdict(current.game.field, total) is some(why) {
        {why}
      } else {
        {session.hint.text}
      }
    </p>
    if current.is_club_night {
      if not crew.is_club_playing {
        <button class="small" on.click={session.next_round()}>"Watch the club"</button>
      }
      <button class="primary small" on.click={session.open_puzzle(1)}>"Try a puzzle"</button>
    } else if session.is_won {
      next = (current.puzzle_number + 1) % (puzzles.size + 1)
      <button class="primary small" on.click={session.open_puzzle(next)}>
        if next == current.club_night { "Back to club night" } else { "Next puzzle" }
      </button>
    } else {
      <button class="small" on.click={session.ask_for_belts()}>"Lay the belts for me"</button>
    }
    <Ledger tally={current.game.stock.tally()} is_counted={session.is_counted}/>
  </div>
}
