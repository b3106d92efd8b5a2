// What the browser remembers of the player's practice. Each song has a key of its own, so that no
// tab's change to one, and no damage to one, can cost another its setup.
//
// These aren't slots, which would follow other tabs and report a failure.
import json { Json }
import ./solo { Throw }
import ./songs { Song }

// The throw that's on the sliders, and the last one that was made.
pub data Setup { throw: Throw, last: Throw? = none }

pub Setup is Json { is_saved = true }

const choice_key = "song"

fn key_for(song: Song) -> Text { "setup/{song.name}" }

pub fn recall_choice() -> Song? { Song.from_name(try Storage.get(:local, choice_key)) }

// It's none if nothing that can be read is stored.
pub fn recall_setup(song: Song) -> Setup? {
  json.try_decode<Setup>(try Storage.get(:local, key_for(song)))
}

// The game plays on if the browser won't store either of these.
pub fn remember_choice(song: Song) { _ = Storage.set(:local, choice_key, song.name) }

pub fn remember_setup(song: Song, setup: Setup) {
  _ = Storage.set(:local, key_for(song), json.encode(setup))
}
