// The bars of buttons above and below the barn.
import icons { Icon }
import ./help { Help }
import ./progress
import ./puzzles { puzzles }
import ./readout { Evidence }
import ./scene/colors { carton_css }
import ./session
import ./state/clock
import ./state/current
import ./state/edits
import ./state/hand { Tool }

pub view TopBar() {
  var shows_help = false

  <header class="row top-bar">
    <h1>"One Egg Left Over"</h1>
    <select
      aria-label="Puzzle"
      value={current.puzzle_number}
      on.change={session.open_puzzle(value)}
      on.keydown={event.stop_propagation()}
    >
      <option value="{current.club_night}">"Club night"</option>
      for number, puzzle in puzzles key number {
        award = if progress.has_star(number + 1) {
          " ★"
        } else if progress.is_solved(number + 1) {
          " ✓"
        } else {
          ""
        }

        <option value="{number + 1}">"{number + 1}. {puzzle.title}{award}"</option>
      }
    </select>
    <Evidence totals={current.game.field}/>
    <div class="row end actions">
      <Action label="Undo" disabled={not edits.can_undo} on.click={session.undo_edit()}>
        <Icon name={icons.undo_2}/>
      </Action>
      <Action label="Pour again" on.click={current.pour_again()}>
        <Icon name={icons.rotate_ccw}/>
      </Action>
      <Action label="Pause" aria-pressed={clock.is_paused} on.click={clock.toggle_pause()}>
        <Icon name={icons.pause}/>
      </Action>
      <Action label="Fast" aria-pressed={clock.is_fast} on.click={clock.toggle_fast()}>
        <Icon name={icons.fast_forward}/>
      </Action>
      <Action label="How to play" on.click={@shows_help = true}>
        <Icon name={icons.circle_question_mark}/>
      </Action>
    </div>
  </header>
  if @shows_help { <Help on.close={@shows_help = false}/> }
}

view Action(label: Str, children: view(), ...button) {
  <button class="ghost small" aria-label={label} data-tip={label} ...>
    children()
    <span class="roomy-only">{label}</span>
  </button>
}

pub view Shelf() {
  <div class="row shelf" role="group" aria-label="Tools">
    <span class="muted wide-only">"Drag to lay a belt. Tap to place:"</span>
    <div class="row sizes">
      for size in current.puzzle.sizes {
        <ToolButton
          tool={:place(:packer(size))}
          class="carton"
          aria-label="Packer of {size}"
          style.background-color={carton_css(size)}
        >
          "{size}"
        </ToolButton>
      }
    </div>
    <ToolButton tool={:place(:unpacker)}><Icon name={icons.fan}/>"Unpacker"</ToolButton>
    <ToolButton tool={:eraser}><Icon name={icons.eraser}/>"Eraser"</ToolButton>
    if not current.is_club_night {
      <button
        aria-label="Clear the floor"
        disabled={current.is_bare}
        on.click={session.clear_floor()}
      >
        <Icon name={icons.brush_cleaning}/>
        <span class="wide-only">"Clear the floor"</span>
      </button>
    }
  </div>
}

view ToolButton(tool: Tool, children: view(), ...button) {
  <button aria-pressed={hand.tool == tool} on.click={hand.choose(tool)} ...>children()</button>
}
