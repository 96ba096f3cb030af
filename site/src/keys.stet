// The keyboard shortcuts, which the theater runs and the help lists.
import widgets/shortcuts { Command }

pub type Action = let_go | undo | redo | pause | next_beat

pub const commands: List<Command<Action>> = [
  Command { id: Action.let_go, label: "Let go of a throw", keys: "escape" },
  Command { id: Action.undo, label: "Undo", keys: "mod+z" },
  Command { id: Action.redo, label: "Redo", keys: "mod+shift+z" },
  Command { id: Action.pause, label: "Pause or play", keys: "p" },
  Command { id: Action.next_beat, label: "Next beat", keys: "n" },
]
