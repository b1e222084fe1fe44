// The keyboard, with which the whole game can be played.
import widgets/shortcuts { Command, Listener }
import ./grid { Heading }
import ./session
import ./stage

pub type Order = walk(Heading) | lay(Heading) | place | unpack | erase | undo | pour | pause | fast

pub const commands: List<Command<Order>> = [
  Command { id: :place, label: "Use the chosen tool", keys: "t" },
  Command { id: :unpack, label: "Place an unpacker", keys: "u" },
  Command { id: :erase, label: "Erase", keys: "backspace" },
  Command { id: :undo, label: "Undo", keys: "mod+z" },
  Command { id: :pour, label: "Pour again", keys: "r" },
  Command { id: :pause, label: "Pause", keys: "p" },
  Command { id: :fast, label: "Fast", keys: "f" },
]

const arrows: List<Command<Order>> = [
  Command { id: :walk(:east), label: "Move right", keys: "right" },
  Command { id: :walk(:south), label: "Move down", keys: "down" },
  Command { id: :walk(:west), label: "Move left", keys: "left" },
  Command { id: :walk(:north), label: "Move up", keys: "up" },
  Command { id: :lay(:east), label: "Lay a belt right", keys: "shift+right" },
  Command { id: :lay(:south), label: "Lay a belt down", keys: "shift+down" },
  Command { id: :lay(:west), label: "Lay a belt left", keys: "shift+left" },
  Command { id: :lay(:north), label: "Lay a belt up", keys: "shift+up" },
]

var listener = Listener()

pub fn press(event: KeyEvent) {
  order = @listener.press(event, commands + arrows) else return
  here = stage.cursor else grid.hopper
  match order {
    :walk(heading) => stage.move_cursor(grid.neighbor(here, heading) else here)
    :lay(heading) => {
      next = grid.neighbor(here, heading) else return
      session.press(here, false)
      session.drag_to(next)
      session.release()
      stage.move_cursor(next)
    }
    :place | :unpack | :erase => {
      if order == :unpack { session.choose(:place(:unpacker)) }
      session.press(here, order == :erase)
      session.release()
    }
    :undo => session.undo_edit()
    :pour => session.sweep()
    :pause => session.toggle_pause()
    :fast => session.toggle_fast()
  }
}
