// The keyboard's shortcuts, and the commands that have to call off a drag first.
import widgets/shortcuts { Command }
import ./concert
import ./game
import ./grip
import ./layout { Layout }
import ./piece { Piece }
import ./stage
import ./throwing

pub type Shortcut = hear | throw | choir | mute | stop | help

pub const commands: List<Command<Shortcut>> = [
  Command { id: Shortcut.hear, label: "Hear the phrase", keys: "h" },
  Command { id: Shortcut.throw, label: "Throw", keys: "t" },
  Command { id: Shortcut.choir, label: "Hear the choir", keys: "c" },
  Command { id: Shortcut.mute, label: "Mute or unmute", keys: "m" },
  Command { id: Shortcut.stop, label: "Call off a drag, or stop the sound", keys: "escape" },
  Command { id: Shortcut.help, label: "Show this help", keys: "?" },
]

var listener = shortcuts.Listener()
pub var shows_help = false

pub fn show_help(is_shown: Bool) {
  grip.call_off()
  @shows_help = is_shown
}

pub fn choose(choice: Piece) {
  grip.call_off()
  game.choose(choice)
}

pub fn rebuild(square: Layout) {
  grip.call_off()
  game.rebuild(square)
}

pub fn press(event: KeyEvent) {
  shortcut = @listener.press(event, commands) else return

  // A key that's held down would start its sound again and again.
  if event.repeat { return }
  match shortcut {
    :hear => game.hear_phrase()
    :throw => throwing.throw_dart()
    :choir => {
      grip.call_off()
      concert.start(:together)
    }
    :mute => stage.toggle_mute()
    :stop => if grip.is_held { grip.call_off() } else { stage.stop() }
    :help => show_help(true)
  }
}
