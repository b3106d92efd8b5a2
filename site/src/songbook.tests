import ./flight { Aim, Angle, Speed }
import ./helpers/squares { Sketch, build, two_stalls, two_stalls_throw }
import ./layout
import ./songs

fn from_barrel(angle: Angle, speed: Speed) -> Solo {
  Solo(layout.usual(), Throw { ..songs.first_throw, aim: Aim { angle, speed } })
}

const lob = from_barrel(40, 60)

// The title that it's kept under, or the name of its refusal.
fn titled(typed: Str) -> Text {
  book = Songbook {
    kept: [Songbook {}.compose(uuid.nil, "Café", lob) catch _ { panic("it's fine") }],
  }

  book.compose(uuid.max_value, typed, lob).title catch refusal { refusal.name }
}

test titled {
  "  Two Stalls "             => "Two Stalls"
  "\u{3000}Lob\u{a0}"         => "Lob"
  "x"                         => "x"
  ""                          => "no_title"
  "   "                       => "no_title"
  " abcdefghijklmnopqrstuvwx" => "abcdefghijklmnopqrstuvwx"
  "abcdefghijklmnopqrstuvwxy" => "long_title"
  "bOING"                     => "taken_title"
  " there and back "          => "taken_title"
  "CAFE\u{301}"               => "taken_title"
  "Cafe"                      => "Cafe"
}

test "a character of several bytes or code points counts once" {
  character = each("é", "e\u{301}", "👍🏽")
  expect titled(character.repeat(24)) == character.repeat(24)
  expect titled(character.repeat(25)) == "long_title"
}

test "a solo has to last a second and change register" {
  expect Songbook {}.refusal_of(from_barrel(20, 90)) == :one_register
  expect curve.seconds(from_barrel(-60, 50).notes.size).to_fixed(1) == "0.4"
  expect Songbook {}.refusal_of(from_barrel(-60, 50)) == :too_brief
  expect curve.seconds(lob.notes.size).to_fixed(1) == "1.5" and Songbook {}.refusal_of(lob) is none
}

test "a ninth song is refused" {
  var book = Songbook {}
  for i in 0..8 {
    book.kept.push(book.compose(Uuid { high: 0, low: u64(i) }, "Lob {i}", lob))
  }

  expect book.compose(uuid.max_value, "Another", lob) fails Refusal.full
}

test "a dare at one of the eight is kept with that song's phrase" {
  song = each(Song.all)
  kept = Songbook {}.compose(uuid.nil, "Mine", Dare.in_song(song, song.model).phrase())
  expect kept.phrase() == song.phrase()
}

test "a stored song has the phrase of the throw that made it" (sketch: Sketch, throw: Throw) {
  phrase = Solo(build(sketch), throw)
  kept = Songbook {}.compose(uuid.nil, "Mine", phrase) catch _ { return }
  expect json.decode<Kept>(json.encode(kept)).phrase() == phrase
}

test "a song's id reads back" (song: SongId) { expect SongId.read("{song}") == song }

test "a stored song that has lost any name is unreadable, and isn't another song" {
  phrase = Solo(two_stalls, two_stalls_throw)
  text = json.encode(Songbook {}.compose(uuid.nil, "Two Stalls", phrase))
  name = each("id", "title", "square", "perch", "wind", "spans", "left", "up", "throw", "speed")
  expect json.try_decode<Kept>(text.replace("\"{name}\"", `"lost"`)) is none
}
