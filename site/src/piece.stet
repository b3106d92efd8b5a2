// What's being practiced: one of the songs, a friend's throw that came in a link as a dare, or
// nothing in particular, in the workshop.
import ./dare { Dare }
import ./songs { Song }

pub type Piece = song(Song) | dare(Dare) | workshop

// The throw whose solo is the phrase.
pub table model_of(piece: Piece) -> Dare? {
  :song(song) => Dare { venue: :song(song), throw: song.model }
  :dare(dare) => dare
  :workshop   => none
}

pub table title_of(piece: Piece) -> Str {
  :song(song) => song.title
  :dare(_)    => "A Dare"
  :workshop   => "The workshop"
}

pub table tip_for(piece: Piece) -> Str {
  :song(song) => songs.tip_for(song)
  :dare(_)    => "Someone sang this, and dares you to match it. It's only for glory, and not for the choir."
  :workshop   => "Arrange the awnings, and throw until you like what you hear."
}
