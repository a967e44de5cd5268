// The keyboard's shortcuts, which the toolbar's and the panel's buttons share.
import widgets/shortcuts { Command }
import ../rules/renumbering { FirstNumber, Stride }
import ./document
import ./editor { Tool }
import ./selection

pub type Action =
  | pick(Tool)
  | turn
  | renumber(first: FirstNumber, stride: Stride)
  | delete
  | backspace
  | undo
  | redo
  | cancel

pub const all: List<Command<Action>> = [
  Command { id: Action.pick(:select), label: "Select", keys: "v" },
  Command { id: Action.pick(:booths), label: "Lay booths", keys: "b" },
  Command { id: Action.pick(:exit), label: "Draw an exit", keys: "e" },
  Command { id: Action.pick(:obstacle), label: "Draw an obstacle", keys: "o" },
  Command { id: Action.pick(:aisle), label: "Draw an aisle", keys: "a" },
  Command { id: Action.pick(:keep_clear), label: "Draw floor to keep clear", keys: "k" },
  Command { id: Action.pick(:pan), label: "Pan", keys: "h" },
  Command { id: Action.turn, label: "Turn the selected booth", keys: "r" },
  Command { id: Action.delete, label: "Delete the selection", keys: "delete" },
  Command { id: Action.backspace, label: "Delete the selection", keys: "backspace" },
  Command { id: Action.undo, label: "Undo", keys: "mod+z" },
  Command { id: Action.redo, label: "Redo", keys: "mod+shift+z" },
  Command { id: Action.cancel, label: "Cancel a drag, and deselect", keys: "escape" },
]

pub fn run(chosen: Action) {
  // A drag was aimed at the plan as it was, so any command ends it.
  editor.cancel()
  before = copy document.plan
  match chosen {
    :pick(tool) => editor.pick_tool(tool)
    :undo => document.step_back()
    :redo => document.step_forward()
    :turn => selection.turn()
    :renumber(first, stride) => selection.renumber(first, stride)
    :delete | :backspace => selection.delete()
    :cancel => selection.clear()
  }

  selection.follow_numbers(before)
}
