// Every command that calls off a drag first, since it takes the square away or changes it. Views
// and keys call these, and so never have to call one off themselves.
import widgets/dialog
import widgets/toasts
import ./arranging
import ./concert
import ./game
import ./grasp { Grasp }
import ./grip
import ./layout { Layout }
import ./piece { Piece }
import ./repertoire
import ./songbook { Kept }
import ./stage
import ./vector { Vector }

pub var shows_help = false
pub var asks_for_title = false

pub fn show_help(is_shown: Bool) {
  grip.call_off()
  @shows_help = is_shown
}

pub fn ask_for_title(is_asked: Bool) {
  grip.call_off()
  @asks_for_title = is_asked
}

// Returns whether the player said yes.
pub fn ask_to_delete(song: Kept) -> Bool {
  grip.call_off()
  is_sure = await dialog.confirm(
    "Delete “{song.title}”?",
    detail: "Its singers, its stars and its setup go with it.",
    accept: "Delete",
    is_destructive: true,
  )

  if is_sure and not repertoire.delete(song) {
    toasts.show("The song couldn't be deleted.", kind: :error)
  }

  is_sure
}

pub fn choose(choice: Piece) {
  grip.call_off()
  game.choose(choice)
}

pub fn rebuild(square: Layout) {
  grip.call_off()
  game.rebuild(square)
}

// `way` is in meters.
pub fn nudge(held: Grasp, way: Vector) {
  grip.call_off()
  arranging.propose(held, way)
  arranging.settle()
}

pub fn hear_choir() {
  grip.call_off()
  concert.start(:together)
}

pub fn stop() {
  if grip.is_held { grip.call_off() } else { stage.stop() }
}
