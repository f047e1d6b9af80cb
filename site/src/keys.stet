// The keyboard's shortcuts.
import widgets/shortcuts { Command }

pub type Shortcut = undo | start_over | hint | put_back | map | help

pub const commands: List<Command<Shortcut>> = [
  Command { id: :undo, label: "Undo", keys: "mod+z" },
  Command { id: :start_over, label: "Start over", keys: "r" },
  Command { id: :hint, label: "Hint", keys: "h" },
  Command { id: :put_back, label: "Put a knot back", keys: "escape" },
  Command { id: :map, label: "Corrals", keys: "c" },
  Command { id: :help, label: "How to play", keys: "?" },
]
