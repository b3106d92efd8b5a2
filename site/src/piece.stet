// What's being practiced: one of the songs, or a friend's throw that came in a link as a dare.
import ./choir { Entry }
import ./flight { Aim, Angle, Speed }
import ./solo { Across, Solo, Spot, Throw, Up }
import ./songs { Song }

// A dare's `song` only gives its perch and its wind.
pub type Piece = song(Song) | dare(Entry)

// The throw whose solo is the phrase.
pub fn Piece.model(self) -> Entry {
  match self {
    :song(song) => Entry { song, throw: song.model }
    :dare(entry) => entry
  }
}

pub fn Piece.phrase(self) -> Solo { @model().solo() }

pub table title_of(piece: Piece) -> Str {
  :song(song) => song.title
  :dare(_)    => "A Dare"
}

pub table tip_for(piece: Piece) -> Str {
  :song(song) => songs.tip_for(song)
  :dare(_)    => "Someone sang this, and dares you to match it. It's only for glory, and not for the choir."
}

// A dare as it's written in a link, such as "boing.-26.91.130.40".
pub fn write_dare(entry: Entry) -> Text {
  (aim, spot) = (entry.throw.aim, entry.throw.listener)
  "{entry.song.name}.{aim.angle}.{aim.speed}.{spot.across}.{spot.up}"
}

// It's none unless the text is a throw that a player could have made.
pub fn read_dare(text: Str) -> Entry? {
  [name, angle, speed, across, up] = text.split('.').list() else return none
  aim = Aim { angle: try Angle.of(try angle.to_int()), speed: try Speed.of(try speed.to_int()) }
  listener = Spot { across: try Across.of(try across.to_int()), up: try Up.of(try up.to_int()) }
  Entry { song: try Song.from_name(name), throw: Throw { aim, listener } }
}

// A friend is dared to match the very throw that was made.
pub proof fn a_dare_reads_back(entry: Entry) { claim read_dare(write_dare(entry)) == entry }
