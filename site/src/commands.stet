// The keyboard's shortcuts.
import widgets/shortcuts { Command }
import ./brush { Brush }
import ./show
import ./speaker
import ./studio
import ./tools

pub type Shortcut = choose(Brush) | play | step | hush | from_top | sound | undo | redo | help

pub const commands: List<Command<Shortcut>> = [
  Command { id: :choose(:thread), label: "Thread", keys: "1" },
  Command { id: :choose(:ribbon), label: "Ribbon", keys: "2" },
  Command { id: :choose(:patch), label: "Patch", keys: "3" },
  Command { id: :choose(:eraser), label: "Eraser", keys: "4" },
  Command { id: :choose(:beacon), label: "Beacon", keys: "5" },
  Command { id: :play, label: "Pause or play", keys: "p" },
  Command { id: :step, label: "One step", keys: "." },
  Command { id: :hush, label: "Hush", keys: "h" },
  Command { id: :from_top, label: "From the top", keys: "r" },
  Command { id: :sound, label: "Sound", keys: "m" },
  Command { id: :undo, label: "Undo", keys: "mod+z" },
  Command { id: :redo, label: "Redo", keys: "mod+shift+z" },
  Command { id: :help, label: "How it works", keys: "?" },
]

pub var shows_help = false

var listener = shortcuts.Listener()

pub fn show_help(is_shown: Bool) { @shows_help = is_shown }

pub fn press_key(event: KeyEvent) {
  shortcut = @listener.press(event, commands) else return
  match shortcut {
    :choose(brush) => tools.choose_brush(brush)
    :play => show.toggle_playing()
    :step => show.step_once()
    :hush => show.hush()
    :from_top => show.start_from_top()
    :sound => speaker.toggle()
    :undo => studio.undo_change()
    :redo => studio.redo_change()
    :help => show_help(true)
  }
}
