// The page's keyboard shortcuts, and the help that lists them.
import widgets/shortcuts { Command }
import ./bench
import ./dragging
import ./playback
import ./steps

pub type Action = play | back | forward | add_heat | add_air | undo | redo | help

pub const all: List<Command<Action>> = [
  Command { id: :play, label: "Play or pause", keys: "p" },
  Command { id: :back, label: "Go back five seconds", keys: "," },
  Command { id: :forward, label: "Go forward five seconds", keys: "." },
  Command { id: :add_heat, label: "Add a heat keyframe at the playhead", keys: "h" },
  Command { id: :add_air, label: "Add an air keyframe at the playhead", keys: "a" },
  Command { id: :undo, label: "Undo", keys: "mod+z" },
  Command { id: :redo, label: "Redo", keys: "mod+shift+z" },
  Command { id: :help, label: "Show this help", keys: "?" },
]

pub var is_help_open = false
var listener = shortcuts.Listener()

pub fn show_help(is_open: Bool) { @is_help_open = is_open }

pub fn press(event: KeyEvent) {
  if dragging.is_dragging {
    if event.key == "Escape" { dragging.cancel() }
    return
  }

  chosen = @listener.press(event, all) else return
  match chosen {
    :play => playback.toggle()
    :back => playback.seek(playback.now - 5)
    :forward => playback.seek(playback.now + 5)
    :add_heat => steps.add_at_playhead(:heat)
    :add_air => steps.add_at_playhead(:air)
    :undo => bench.undo()
    :redo => bench.redo()
    :help => show_help(true)
  }
}
