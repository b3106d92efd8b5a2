// What's being practiced: one of the eight songs, a kept one, a friend's throw that came in a link
// as a dare, or nothing in particular, in the workshop.
import ./dare { Dare }
import ./songbook { Kept, SongId, Songbook }
import ./songs { Song }

// Two dares may have one phrase, so each has its place in the list of them, from 1.
pub type Piece = song(Song) | kept(Kept) | dare(Dare, place: Int) | workshop

// Every song, in the order that they're listed in.
pub fn songs_in(book: Songbook) -> List<Piece> {
  Song.all.map(song => Piece.song(song)) + book.kept.map(song => Piece.kept(song))
}

// Only a song has singers.
pub table id_of(piece: Piece) -> SongId? {
  :song(song) => SongId.given(song)
  :kept(song) => SongId.kept(song.id)
  else        => none
}

// The throw whose solo is the phrase.
pub table model_of(piece: Piece) -> Dare? {
  :song(song)    => Dare { venue: :song(song), throw: song.model }
  :kept(song)    => song.model()
  :dare(dare, _) => dare
  :workshop      => none
}

pub table title_of(piece: Piece) -> Text {
  :song(song)     => song.title
  :kept(song)     => song.title
  :dare(_, 1)     => "A Dare"
  :dare(_, place) => "A Dare ({place})"
  :workshop       => "The workshop"
}

pub table tip_for(piece: Piece) -> Str {
  :song(song) => songs.tip_for(song)
  :kept(_)    => "You kept this one, in a square of its own. Can you sing it again?"
  :dare(_, _) => "Someone sang this, and dares you to match it. It's only for glory, and not for the choir."
  :workshop   => "Arrange the awnings, and throw until you like what you hear."
}
