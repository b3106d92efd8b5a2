// A throw that a friend is dared to match, and how it's written in a link.
import ./flight { Aim, Angle, Setting, Speed }
import ./layout { Layout, Peg, Span, Wind }
import ./solo { Across, Solo, Spot, Throw, Up }
import ./songs { Song }
import ./square { Perch }

// Where it's thrown: as one of the eight songs is, or in a square that a player has built.
pub type Venue = song(Song) | built(Layout)

pub fn Venue.layout(self) -> Layout {
  match self {
    :song(song) => Layout { ..layout.usual, perch: song.perch, wind: song.wind }
    :built(built) => built
  }
}

pub fn Venue.setting(self) -> Setting { @layout().setting() }

pub data Dare { venue: Venue, throw: Throw }

pub fn Dare.solo(self) -> Solo { Solo(@venue.setting(), @throw) }

// Such as "boing.-26.91.130.40". The throw comes last, so a link that's cut short can't pass for a
// square with fewer awnings.
pub fn write(dare: Dare) -> Text {
  (aim, spot) = (dare.throw.aim, dare.throw.listener)
  "{write_venue(dare.venue)}.{aim.angle}.{aim.speed}.{spot.across}.{spot.up}"
}

// It's none unless the text is a throw that a player could have made.
pub fn read(text: Str) -> Dare? {
  [venue, angle, speed, across, up] = text.split('.').list() else return none
  aim = Aim { angle: try Angle.of(try angle.to_int()), speed: try Speed.of(try speed.to_int()) }
  listener = Spot { across: try Across.of(try across.to_int()), up: try Up.of(try up.to_int()) }
  Dare { venue: try read_venue(venue), throw: Throw { aim, listener } }
}

// A friend is dared to match the very throw that was made, in the very same square.
pub proof fn a_dare_reads_back(dare: Dare) { claim read(write(dare)) == dare }

// A song's name, or a perch, a wind and each awning's ends, as in "balcony_2_60-20-100-20".
fn write_venue(venue: Venue) -> Text {
  match venue {
    :song(song) => song.name
    :built(built) => {
      var text = "{built.perch.name}_{built.wind}"
      for span in built.spans { text.add("_{write_span(span)}") }
      text
    }
  }
}

fn read_venue(text: Str) -> Venue? {
  if Song.from_name(text) is some(song) { return :song(song) }
  parts = text.split('_').list()
  [perch, wind, ..] = parts else return none
  var spans = List<Span>()
  for part in parts[2..] { spans.push(try read_span(part)) }
  bare = Layout {
    perch: try Perch.from_name(perch),
    wind: try Wind.of(try wind.to_int()),
    spans: [],
  }

  :built(bare.with_spans(spans) catch _ { return none })
}

fn write_span(span: Span) -> Text {
  "{span.left.across}-{span.left.up}-{span.right.across}-{span.right.up}"
}

fn read_span(text: Str) -> Span? {
  [left, left_up, right, right_up] = text.split('-').list() else return none
  Span {
    left: Peg { across: try left.to_int(), up: try left_up.to_int() },
    right: Peg { across: try right.to_int(), up: try right_up.to_int() },
  }
}
