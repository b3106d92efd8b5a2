// What's being practiced: one of the eight songs, a kept one, a friend's throw that came in a link
// as a dare, or nothing in particular, in the workshop.
import ./dare { Dare }
import ./layout { Layout }
import ./solo { Solo }
import ./songbook { Kept, SongId, Songbook }
import ./songs { Song }

// Two dares may have one phrase, so each has its place in the list of them, from 1.
pub type Piece = song(Song) | kept(Kept) | dare(Dare, place: Int) | workshop

// Every song, in the order that they're listed in.
pub fn songs_in(book: Songbook) -> List<Piece> {
  Song.all.map(song => Piece.song(song)) + book.kept.map(song => Piece.kept(song))
}

// It's none for a song that has been deleted, or can't be read.
pub fn find(id: SongId, book: Songbook) -> Piece? {
  match id {
    :given(song) => Piece.song(song)
    :kept(uuid) => Piece.kept(try book.kept.first_where(song => song.id == uuid))
  }
}

// Only a song has an id, and singers.
pub fn Piece.id(self) -> SongId? {
  match self {
    :song(song) => SongId.given(song)
    :kept(song) => SongId.kept(song.id)
    :dare(_, _) | :workshop => none
  }
}

// The square that it starts with. Only the workshop's can be changed.
pub fn Piece.layout(self) -> Layout {
  match self {
    :song(song) => song.layout()
    :kept(song) => song.square
    :dare(dare, _) => dare.layout()
    :workshop => layout.usual()
  }
}

pub fn Piece.phrase(self) -> Solo? {
  match self {
    :song(song) => song.phrase()
    :kept(song) => song.phrase()
    :dare(dare, _) => dare.phrase()
    :workshop => none
  }
}

// The dare that has a solo which was sung here for its phrase.
pub fn Piece.dare_from(self, solo: Solo) -> Dare {
  match self {
    :song(song) => Dare.in_song(song, solo.throw)
    :dare(dare, _) => dare.with_throw(solo.throw)
    :kept(_) | :workshop => Dare.in_layout(solo.layout, solo.throw)
  }
}

pub fn Piece.title(self) -> Text {
  match self {
    :song(song) => song.title
    :kept(song) => song.title
    :dare(_, 1) => "A Dare"
    :dare(_, place) => "A Dare ({place})"
    :workshop => "The workshop"
  }
}

pub fn Piece.tip(self) -> Str {
  match self {
    :song(song) => songs.tip_for(song)
    :kept(_) => "You kept this one, in a square of its own. Can you sing it again?"
    :dare(_, _) =>
      "Someone sang this, and dares you to match it. It's only for glory, and not for the choir."
    :workshop => "Arrange the awnings, and throw until you like what you hear."
  }
}
