// The keyboard's shortcuts, which the toolbar's buttons share.
import widgets/shortcuts { Command }
import ./document
import ./editor { Tool }

pub type Action = pick(Tool) | undo | redo | cancel

pub const all: List<Command<Action>> = [
  Command { id: Action.pick(:booths), label: "Lay booths", keys: "b" },
  Command { id: Action.pick(:exit), label: "Draw an exit", keys: "e" },
  Command { id: Action.pick(:obstacle), label: "Draw an obstacle", keys: "o" },
  Command { id: Action.undo, label: "Undo", keys: "mod+z" },
  Command { id: Action.redo, label: "Redo", keys: "mod+shift+z" },
  Command { id: Action.cancel, label: "Cancel", keys: "escape" },
]

pub fn run(chosen: Action) {
  // A drag was aimed at the plan as it was, so any command ends it.
  editor.cancel()
  match chosen {
    :pick(tool) => editor.pick_tool(tool)
    :undo => document.step_back()
    :redo => document.step_forward()
    :cancel => {}
  }
}
