// The page's keyboard shortcuts.
import widgets/shortcuts { Command }

import ../player

pub type Action = first_spare | second_spare | put_back | undo | redo

pub const all = [
  Command { id: Action.first_spare, label: "Pick up the first spare", keys: "1" },
  Command { id: Action.second_spare, label: "Pick up the second spare", keys: "2" },
  Command { id: Action.put_back, label: "Put a spare back", keys: "escape" },
  Command { id: Action.undo, label: "Undo", keys: "mod+z" },
  Command { id: Action.redo, label: "Redo", keys: "mod+shift+z" },
]

var listener = shortcuts.Listener()

pub fn press(event: KeyEvent) {
  match @listener.press(event, all) else return {
    :first_spare => player.choose_spare(0)
    :second_spare => player.choose_spare(1)
    :put_back => player.return_spare()
    :undo => player.undo()
    :redo => player.redo()
  }
}
