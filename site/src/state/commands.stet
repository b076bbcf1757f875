// The keyboard's shortcuts. The help lists them from here, so the two can't disagree.
import widgets/shortcuts { Command }
import ../rules/combs { ToothId }
import ../rules/timeline { Direction }
import ./advice
import ./clock
import ./controls
import ./dragging
import ./game
import ./speaker
import ./viewport

pub type Action =
  | play
  | back
  | forward
  | start
  | next_tangle
  | cancel_drag
  | zoom_in
  | zoom_out
  | zoom_whole
  | hint
  | undo
  | redo
  | sound
  | help

pub const commands: List<Command<Action>> = [
  Command { id: :play, label: "Play or stop", keys: "p" },
  Command { id: :back, label: "Previous beat", keys: "left" },
  Command { id: :forward, label: "Next beat", keys: "right" },
  Command { id: :start, label: "Back to the start", keys: "home" },
  Command { id: :next_tangle, label: "Next tangle", keys: "t" },
  Command { id: :cancel_drag, label: "Cancel a drag", keys: "escape" },
  Command { id: :zoom_in, label: "Zoom in", keys: "plus" },
  Command { id: :zoom_out, label: "Zoom out", keys: "-" },
  Command { id: :zoom_whole, label: "Whole timeline", keys: "0" },
  Command { id: :hint, label: "Hint", keys: "h" },
  Command { id: :undo, label: "Undo", keys: "mod+z" },
  Command { id: :redo, label: "Redo", keys: "mod+shift+z" },
  Command { id: :sound, label: "Sound on or off", keys: "m" },
  Command { id: :help, label: "How to play", keys: "?" },
]

// On many keyboards + is Shift and =, so either way of pressing that key zooms in.
const aliases: List<Command<Action>> = [
  Command { id: :zoom_in, label: "Zoom in", keys: "shift+plus" },
  Command { id: :zoom_in, label: "Zoom in", keys: "=" },
]

// These work on the tooth that has the focus.
pub const tooth_commands: List<Command<Direction>> = [
  Command { id: :later, label: "Move the focused tooth a stop later", keys: "shift+right" },
  Command { id: :earlier, label: "Move it a stop earlier", keys: "shift+left" },
]

pub var shows_help = false
var listener = shortcuts.Listener()

pub fn set_help(is_shown: Bool) {
  dragging.cancel_gesture()  // The dialog would hide the preview, and take Escape.
  @shows_help = is_shown
}

pub fn press_on_tooth(tooth: ToothId, key: KeyEvent) {
  direction = @listener.press(key, tooth_commands) else return
  controls.nudge(tooth, direction)
  speaker.wake()
}

pub fn press(key: KeyEvent) {
  chosen = @listener.press(key, commands + aliases) else return
  match chosen {
    :play => clock.toggle_playing()
    :back => clock.seek(clock.beat - 1)
    :forward => clock.seek(clock.beat + 1)
    :start => clock.seek(0)
    :next_tangle => clock.seek_next_tangle()
    :cancel_drag => dragging.cancel_drag()
    :zoom_in => viewport.zoom_by(1, clock.beat)
    :zoom_out => viewport.zoom_by(-1, clock.beat)
    :zoom_whole => viewport.zoom_to(:whole, clock.beat)
    :hint => advice.ask()
    :undo => game.undo_change()
    :redo => game.redo_change()
    :sound => speaker.toggle()
    :help => set_help(true)
  }

  speaker.wake()
}
