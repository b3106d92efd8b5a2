// What's being practiced: one of the songs, or a friend's throw that came in a link as a dare.
import ./dare { Dare }
import ./solo { Solo }
import ./songs { Song }

pub type Piece = song(Song) | dare(Dare)

// The throw whose solo is the phrase.
pub fn Piece.model(self) -> Dare {
  match self {
    :song(song) => Dare { venue: :song(song), throw: song.model }
    :dare(dare) => dare
  }
}

pub fn Piece.phrase(self) -> Solo { @model().solo() }

pub table title_of(piece: Piece) -> Str {
  :song(song) => song.title
  :dare(_)    => "A Dare"
}

pub table tip_for(piece: Piece) -> Str {
  :song(song) => songs.tip_for(song)
  :dare(_)    => "Someone sang this, and dares you to match it. It's only for glory, and not for the choir."
}
