// The keyboard shortcuts.
import widgets/shortcuts { Command }

pub type Action = undo | redo | chart | help

pub const all: List<Command<Action>> = [
  Command { id: :undo, label: "Undo", keys: "mod+z" },
  Command { id: :redo, label: "Redo", keys: "mod+shift+z" },
  Command { id: :chart, label: "Bead chart", keys: "b" },
  Command { id: :help, label: "How it works", keys: "?" },
]
