// The keyboard shortcuts, which the frame hears, the theater runs and the help lists.
import widgets/shortcuts { Command }

pub type Action = let_go | undo | redo | pause | next_beat

pub const commands: List<Command<Action>> = [
  Command { id: Action.let_go, label: "Let go of a throw", keys: "escape" },
  Command { id: Action.undo, label: "Undo", keys: "mod+z" },
  Command { id: Action.redo, label: "Redo", keys: "mod+shift+z" },
  Command { id: Action.pause, label: "Pause or play", keys: "p" },
  Command { id: Action.next_beat, label: "Next beat", keys: "n" },
]

var listener = shortcuts.Listener()
var pressed: Action? = none

pub fn hear(event: KeyEvent) { @pressed = @listener.press(event, commands) }

// Waits for a shortcut. Any that was pressed before this call is passed over.
pub fn next() -> Action {
  @pressed = none
  await until @pressed is not none
  @pressed else panic("the wait ended with no key")
}
