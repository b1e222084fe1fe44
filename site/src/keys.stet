// The keyboard, with which the whole game can be played.
import widgets/shortcuts { Command, Listener }
import ./browse { Stride }
import ./grid { Heading }
import ./session
import ./stage
import ./state/clock
import ./state/current
import ./state/hand

pub type Order =
  | walk(Heading)
  | lay(Heading)
  | place
  | unpack
  | erase
  | undo
  | pour
  | pause
  | fast
  | look_on(Stride)
  | look_back(Stride)
  | look_away

pub const commands: List<Command<Order>> = [
  Command { id: :place, label: "Use the chosen tool", keys: "t" },
  Command { id: :unpack, label: "Place an unpacker", keys: "u" },
  Command { id: :erase, label: "Erase", keys: "backspace" },
  Command { id: :undo, label: "Undo", keys: "mod+z" },
  Command { id: :pour, label: "Pour again", keys: "r" },
  Command { id: :pause, label: "Pause", keys: "p" },
  Command { id: :fast, label: "Fast", keys: "f" },
  Command { id: :look_on(:to_lit), label: "Read the next lit total", keys: "l" },
  Command { id: :look_on(:step), label: "Read the next total", keys: "n" },
  Command { id: :look_on(:jump), label: "Jump along the board", keys: "j" },
  Command { id: :look_away, label: "Leave the board", keys: "escape" },
]

// The help describes these in a sentence.
const unlisted: List<Command<Order>> = [
  Command { id: :walk(:east), label: "Move right", keys: "right" },
  Command { id: :walk(:south), label: "Move down", keys: "down" },
  Command { id: :walk(:west), label: "Move left", keys: "left" },
  Command { id: :walk(:north), label: "Move up", keys: "up" },
  Command { id: :lay(:east), label: "Lay a belt right", keys: "shift+right" },
  Command { id: :lay(:south), label: "Lay a belt down", keys: "shift+down" },
  Command { id: :lay(:west), label: "Lay a belt left", keys: "shift+left" },
  Command { id: :lay(:north), label: "Lay a belt up", keys: "shift+up" },
  Command { id: :look_back(:to_lit), label: "Read the lit total before", keys: "shift+l" },
  Command { id: :look_back(:step), label: "Read the total before", keys: "shift+n" },
  Command { id: :look_back(:jump), label: "Jump back along the board", keys: "shift+j" },
]

var listener = Listener()

pub fn press(event: KeyEvent) {
  order = @listener.press(event, commands + unlisted) else return
  if order is not :look_on(_) | :look_back(_) { stage.leave_board() }
  here = stage.cursor else grid.hopper
  match order {
    :walk(heading) => stage.move_cursor(grid.neighbor(here, heading) else here)
    :lay(heading) => {
      next = grid.neighbor(here, heading) else return
      hand.press(here, false)
      hand.drag_to(next)
      hand.release()
      stage.move_cursor(next)
    }
    :place | :unpack | :erase => {
      if order == :unpack { hand.choose(:place(:unpacker)) }
      hand.press(here, order == :erase)
      hand.release()
    }
    :undo => session.undo_edit()
    :pour => current.pour_again()
    :pause => clock.toggle_pause()
    :fast => clock.toggle_fast()
    :look_on(stride) => stage.browse_board(stride, false)
    :look_back(stride) => stage.browse_board(stride, true)
    :look_away => {}
  }
}
