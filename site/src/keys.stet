// The keyboard's shortcuts.
import widgets/shortcuts { Command }
import ./commands
import ./game
import ./stage
import ./throwing

pub type Shortcut = hear | throw | choir | mute | stop | help

pub const listed: List<Command<Shortcut>> = [
  Command { id: Shortcut.hear, label: "Hear the phrase", keys: "h" },
  Command { id: Shortcut.throw, label: "Throw", keys: "t" },
  Command { id: Shortcut.choir, label: "Hear the choir", keys: "c" },
  Command { id: Shortcut.mute, label: "Mute or unmute", keys: "m" },
  Command { id: Shortcut.stop, label: "Call off a drag, or stop the sound", keys: "escape" },
  Command { id: Shortcut.help, label: "Show this help", keys: "?" },
]

var listener = shortcuts.Listener()

pub fn press(event: KeyEvent) {
  shortcut = @listener.press(event, listed) else return

  // A key that's held down would start its sound again and again.
  if event.repeat { return }
  match shortcut {
    :hear => game.hear_phrase()
    :throw => throwing.throw_dart()
    :choir => commands.hear_choir()
    :mute => stage.toggle_mute()
    :stop => commands.stop()
    :help => commands.show_help(true)
  }
}
