// The songs that a player has kept, and what it takes to keep another.
import json { Json }
import unicode
import uuid { Uuid }
import ./curve
import ./dare { Dare }
import ./judging
import ./layout { Layout }
import ./solo { Solo, Throw }
import ./songs { Song }

// One of the eight, or a kept song. A save has the first's name or the second's id, which is never
// used again, so that a later song of the same title inherits nothing.
pub type SongId = given(Song) | kept(Uuid)

pub SongId is Shown, FromText {
  fn text(self) -> Text {
    match self {
      :given(song) => "{song.name}"
      :kept(id) => "{id}"
    }
  }

  fn read(text: Str) -> SongId? {
    if Song.from_name(text) is some(song) { :given(song) } else { :kept(try uuid.parse(text)) }
  }
}

// An emoji, or a letter with its accents, counts as one character.
type Title = Text where 1 <= unicode.grapheme_count(it) <= 24

// It has a copy of its square, which nothing changes.
pub type Kept {
  pub readonly id: Uuid,
  pub readonly title: Title,
  pub readonly square: Layout,
  throw: Throw,
}

pub Kept is Json { is_saved = true }

pub fn Kept.phrase(self) -> Solo { Solo(@square, @throw) }

// A song that goes carries on as this.
pub fn Kept.as_dare(self) -> Dare { Dare.in_layout(@square, @throw) }

pub table Refusal | reason: Str {
  too_brief       | "The solo has to last a second or more."
  one_register    | "The solo has to change register."
  full            | "You can keep eight songs at most. Delete one first."
  no_title        | "Give the song a title."
  long_title      | "A title can have 24 characters at most."
  taken_title     | "Another song already has that title."
  unstored        | "The song couldn't be stored. This browser's storage may be full."
}

const most_kept = 8

// The kept songs are in the order that they're listed in, after the eight.
pub data Songbook { kept: List<Kept> = [] }

// Why this couldn't be kept under any title.
pub fn Songbook.refusal_of(self, phrase: Solo) -> Refusal? {
  if phrase.notes.size < curve.ticks_per_second { return :too_brief }
  if curve.route(phrase.notes).size < 2 { return :one_register }
  if @kept.size >= most_kept { :full } else { none }
}

// The song to add to this book.
pub fn Songbook.compose(self, id: Uuid, typed: Str, phrase: Solo) -> Kept fails Refusal {
  spec name = unicode.trim(typed)
  claim succeeds
    == (phrase.notes.size >= 50
      and curve.route_of(phrase.notes).size >= 2
      and @kept.size < 8
      and 1 <= unicode.grapheme_count(name) <= 24
      and (every song: Song { unicode.name_key(song.title) != unicode.name_key(name) })
      and every song in @kept { unicode.name_key(song.title) != unicode.name_key(name) })

  // It's the very throw, in the very same square.
  claim if succeeds {
    result.id == id
      and result.title == name
      and result.phrase().throw == phrase.throw
      and result.phrase().layout == phrase.layout
  }

  if @refusal_of(phrase) is some(refusal) { fail refusal }
  trimmed = unicode.trim(typed)
  title = Title.of(trimmed)
    else fail if trimmed.is_empty() { Refusal.no_title } else { Refusal.long_title }

  key = unicode.name_key(title)
  if Song.all.any(song => unicode.name_key(song.title) == key) { fail Refusal.taken_title }
  if @kept.any(song => unicode.name_key(song.title) == key) { fail Refusal.taken_title }
  Kept { id, title, square: phrase.layout, throw: phrase.throw }
}

// The throw that made a song gets full marks against it, here or through a link.
pub proof fn a_kept_song_can_be_sung(song: Kept) {
  spec sung = Solo(song.square, song.throw).notes
  claim judging.judge(song.phrase().notes, sung) == :matched(100)
  claim if dare.read(dare.write(song.as_dare())) returns opened {
    opened is some(sent) and judging.judge(sent.phrase().notes, sung) == :matched(100)
  }

  if dare.read(dare.write(song.as_dare())) returns _ { dare.a_dare_reads_back(song.as_dare()) }
}

// What's stored is read back as the same song, so its phrase is the same after a reload.
pub proof fn a_kept_song_reads_back(song: Kept) {
  claim json.try_decode<Kept>(json.encode(song)) == song
}
