// What the browser remembers of the player's practice. Each song has a key of its own, so that no
// tab's change to one, and no damage to one, can cost another its setup.
//
// These aren't slots, which would follow other tabs and report a failure.
import json { Json }
import ./layout { Layout }
import ./piece { Piece }
import ./practice { Practice }
import ./solo { Throw }

// The throw that's on the sliders, and the last one that was made. Only the workshop's has a
// `square`, which is stored with the last throw so that neither can come back without the other.
pub data Setup { throw: Throw, last: Throw? = none, square: Layout? = none }

pub Setup is Json { is_saved = true }

const choice_key = "song"

// Nothing is remembered of a dare.
table name_of(piece: Piece) -> Text? {
  :song(song) => song.name
  :kept(song) => "{song.id}"
  :dare(_, _) => none
  :workshop   => "workshop"
}

fn key_for(piece: Piece) -> Text? { "setup/{try name_of(piece)}" }

pub fn recall_choice(pieces: [Piece]) -> Piece? {
  name = try Storage.get(:local, choice_key)
  pieces.first_where(piece => name_of(piece) == name)
}

// A piece starts as new if nothing that can be read is stored.
pub fn recall(piece: Piece) -> Practice { read_setup(piece) else Practice(piece.layout()) }

fn read_setup(piece: Piece) -> Practice? {
  setup = try json.try_decode<Setup>(try Storage.get(:local, try key_for(piece)))
  square = if piece == :workshop { try setup.square } else { piece.layout() }
  Practice(square, throw: setup.throw, last: setup.last)
}

// The game plays on if the browser won't store either of these.
pub fn remember_choice(piece: Piece) {
  if name_of(piece) is some(name) { _ = Storage.set(:local, choice_key, name) }
}

pub fn remember(piece: Piece, practice: Practice) {
  key = key_for(piece) else return
  square: Layout? = if piece == :workshop { practice.layout } else { none }
  setup = Setup { throw: practice.throw, last: practice.last?.throw, square }
  _ = Storage.set(:local, key, json.encode(setup))

  // Another tab may have chosen a song since this one did.
  remember_choice(piece)
}

pub fn forget(piece: Piece) {
  if key_for(piece) is some(key) { _ = Storage.set(:local, key, none) }
  if recall_choice([piece]) is not none { _ = Storage.set(:local, choice_key, none) }
}
