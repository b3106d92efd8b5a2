// A throw that a friend is dared to match, and how it's written in a link.
import ./flight { Aim, Angle, Speed }
import ./layout { Layout, Span, Spans, Wind }
import ./solo { Across, Solo, Spot, Throw, Up }
import ./songs { Song }
import ./square { Perch }

// A link gives the square by the name of one of the eight songs, or else spells it out.
type Venue = song(Song) | built(Layout)

pub type Dare { venue: Venue, throw: Throw }

pub fn Dare.in_song(song: Song, throw: Throw) -> Dare { Dare { venue: :song(song), throw } }
pub fn Dare.in_layout(built: Layout, throw: Throw) -> Dare { Dare { venue: :built(built), throw } }
pub fn Dare.with_throw(self, throw: Throw) -> Dare { Dare { ..self, throw } }

pub fn Dare.layout(self) -> Layout {
  match @venue {
    :song(song) => song.layout()
    :built(built) => built
  }
}

pub fn Dare.phrase(self) -> Solo { Solo(@layout(), @throw) }

// Such as "boing.-26.91.130.40". The throw comes last, so a link that's cut short can't pass for a
// square with fewer awnings.
pub fn write(dare: Dare) -> Text {
  (aim, spot) = (dare.throw.aim, dare.throw.listener)
  "{write_venue(dare.venue)}.{aim.angle}.{aim.speed}.{spot.across}.{spot.up}"
}

// It's none unless the text is a throw that a player could have made.
pub fn read(text: Str) -> Dare? {
  [venue, angle, speed, across, up] = text.split('.').list() else return none
  aim = Aim { angle: try Angle.of(try angle.to_int()), speed: try Speed.of(try speed.to_int()) }
  listener = Spot { across: try Across.of(try across.to_int()), up: try Up.of(try up.to_int()) }
  Dare { venue: try read_venue(venue), throw: Throw { aim, listener } }
}

// A friend is dared to match the very throw that was made, in the very same square.
pub proof fn a_dare_reads_back(dare: Dare) {
  claim read(write(dare)) == dare

  a_venue_reads_back(dare.venue)
}

// A song's name, or a perch, a wind and each awning's ends, as in "balcony_2_60-20-100-20".
fn write_venue(venue: Venue) -> Text {
  match venue {
    :song(song) => song.name
    :built(built) => write_layout(built)
  }
}

fn write_layout(built: Layout) -> Text {
  spec parts = result.bytes.parts('_')
  claim not result.bytes.has('.')
  claim parts.size == 2 + built.spans.size
  claim parts[0] == built.perch.name and parts[1] == "{built.wind}"
  claim every i, span in built.spans { parts[2 + i] == write_span(span) }

  var text = "{built.perch.name}_{built.wind}"
  for done, span in built.spans {
    invariant text.bytes.parts('_').size == 2 + done

    proof a_span_reads_back(span)
    text = "{text}_{write_span(span)}"
  }

  text
}

fn read_venue(text: Str) -> Venue? {
  if Song.from_name(text) is some(song) { :song(song) } else { :built(try read_layout(text)) }
}

fn read_layout(text: Str) -> Layout? {
  parts = text.split('_').list()
  [perch, wind, ..] = parts else return none
  Layout {
    perch: try Perch.from_name(perch),
    wind: try Wind.of(try wind.to_int()),
    spans: try Spans.of(try read_spans(parts[2..])),
  }
}

fn read_spans(parts: [Str]) -> List<Span>? {
  claim (result is none) == any part in parts { read_span(part) is none }
  claim if result is some(spans) {
    spans.size == parts.size and every i, span in spans { read_span(parts[i]) == span }
  }

  var spans = List<Span>()
  for part in parts { spans.push(try read_span(part)) }
  spans
}

fn write_span(span: Span) -> Text {
  "{span.left.across}-{span.left.up}-{span.right.across}-{span.right.up}"
}

fn read_span(text: Str) -> Span? {
  (left, some(last_three)) = text.cut('-') else return none
  (left_up, some(last_two)) = last_three.cut('-') else return none
  (right, some(right_up)) = last_two.cut('-') else return none
  Span(try left.to_int(), try left_up.to_int(), try right.to_int(), try right_up.to_int())
}

proof fn a_span_reads_back(span: Span) {
  require span.left.across >= 0, span.left.up >= 0, span.right.across >= 0, span.right.up >= 0
  claim read_span(write_span(span)) == span
  claim not write_span(span).bytes.has('_') and not write_span(span).bytes.has('.')

  spec last_two = "{span.right.across}-{span.right.up}"
  spec last_three = "{span.left.up}-{last_two}"
  prove write_span(span) == "{span.left.across}-{last_three}"
}

proof fn a_layout_reads_back(built: Layout) {
  claim read_layout(write_layout(built)) == built

  prove every span in built.spans { read_span(write_span(span)) == span } by {
    a_span_reads_back(span)
  }
}

proof fn a_venue_reads_back(venue: Venue) {
  claim read_venue(write_venue(venue)) == venue
  claim not write_venue(venue).bytes.has('.')

  if venue is :built(built) { a_layout_reads_back(built) }
}
