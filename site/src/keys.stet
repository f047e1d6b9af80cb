// The keyboard's shortcuts.
import widgets/shortcuts { Command }

pub type Shortcut = undo | start_over | hint | let_go | map | help

pub const commands: List<Command<Shortcut>> = [
  Command { id: :undo, label: "Undo", keys: "mod+z" },
  Command { id: :start_over, label: "Start over", keys: "r" },
  Command { id: :hint, label: "Hint", keys: "h" },
  Command { id: :let_go, label: "Put a knot back", keys: "escape" },
  Command { id: :map, label: "Corrals", keys: "c" },
  Command { id: :help, label: "How to play", keys: "?" },
]
