// Keyboard shortcuts. The home team's are under the left hand, and the visitors' under the right.
import widgets/shortcuts { Command }
import ./alerts
import ./desk
import ./dialogs/dialogs
import ./rules/penalty { Side }

pub type Shortcut =
  | start_or_whistle
  | penalty(Side)
  | goal(Side)
  | correct
  | beep
  | undo
  | redo
  | help

pub live commands: List<Command<Shortcut>> = [
  Command { id: :start_or_whistle, label: "Start the clock, or whistle", keys: "space" },
  Command { id: :penalty(:home), label: "Penalty to {desk.team(:home)}", keys: "a" },
  Command { id: :goal(:home), label: "Goal for {desk.team(:home)}", keys: "s" },
  Command { id: :penalty(:visitor), label: "Penalty to {desk.team(:visitor)}", keys: "k" },
  Command { id: :goal(:visitor), label: "Goal for {desk.team(:visitor)}", keys: "l" },
  Command { id: :correct, label: "Correct the clock", keys: "c" },
  Command { id: :beep, label: "Turn the beep on or off", keys: "b" },
  Command { id: :undo, label: "Undo", keys: "mod+z" },
  Command { id: :redo, label: "Redo", keys: "mod+shift+z" },
  Command { id: :help, label: "Show these keys", keys: "?" },
]

var listener = shortcuts.Listener()

pub fn press(key: KeyEvent) {
  shortcut = @listener.press(key, @commands) else return

  // A space bar that's held down would flicker the clock on and off.
  if key.repeat { return }
  match shortcut {
    :start_or_whistle => desk.start_or_whistle()
    :penalty(side) => dialogs.call_penalty(side)
    :goal(side) => desk.add_goal(side)
    :correct => dialogs.open(:correction)
    :beep => alerts.toggle_sound()
    :undo => desk.undo_last()
    :redo => desk.redo_last()
    :help => dialogs.open(:keys)
  }
}
