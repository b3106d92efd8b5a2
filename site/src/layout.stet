// A square's perch, wind and awnings, and the limits that they keep to. It's measured in whole
// tenths of a meter, so a limit that's only just met is met exactly.
import json { Json }
import ./bounds { Bounds }
import ./square { Awning, Perch }
import ./vector { Vector }

// In meters a second toward the right.
pub type Wind = Int where -4 <= it <= 4
pub const winds = Bounds { low: -4, high: 4 }
claim every number: Int { winds.has(number) == (Wind.of(number) is not none) }

// An awning's end, and its rail from end to end. These may be anywhere, until they're in a Layout.
pub data Peg is Json { across: Int, up: Int }
pub data Span is Json { left: Peg, right: Peg }

pub type Spans = List<Span> where fault_in(it) is none

// No field has a default, so a saved one that's lost can't pass for another square.
pub data Layout is Json { perch: Perch, wind: Wind, spans: Spans }

// The workshop starts with this, and the eight songs have its awnings.
pub fn usual() -> Layout {
  Layout {
    perch: :barrel,
    wind: 0,
    spans: [
      Span(48, 33, 82, 25),
      Span(102, 24, 138, 24),
      Span(158, 25, 192, 33),
      Span(124, 69, 154, 62),
      Span(206, 39, 234, 57),
    ],
  }
}

pub table Fault | reason: Str {
  too_many      | "A square has room for six awnings at most."
  no_room       | "There's no room for another awning. Move one first."
  too_far_along | "An awning's ends have to be 3.5 to 23.5 m across."
  too_far_up    | "An awning's ends have to be 1.0 to 8.0 m up."
  too_short     | "That's too short. An awning spans at least 2.0 m across."
  too_long      | "That's too long. An awning spans at most 5.0 m across."
  too_steep     | "That's too steep. An awning slopes 45° at most."
  crossing      | "That crosses another awning."
  too_close     | "That's too close. Awnings have to be 1.0 m apart."
}

pub fn Peg.nearest(point: Vector) -> Peg {
  Peg {
    across: (point.x * 10.0).round().to_int_clamped(),
    up: (point.y * 10.0).round().to_int_clamped(),
  }
}

pub fn Peg.position(self) -> Vector { Vector { x: F64(@across) / 10.0, y: F64(@up) / 10.0 } }

// Such as "(6.0, 2.0)", in meters.
pub fn Peg.label(self) -> Text { "({@position().x.to_fixed(1)}, {@position().y.to_fixed(1)})" }

pub fn Span.new(left: Int, left_up: Int, right: Int, right_up: Int) -> Span {
  Span { left: Peg { across: left, up: left_up }, right: Peg { across: right, up: right_up } }
}

pub fn Span.label(self) -> Text { "{@left.label()} to {@right.label()}" }

pub fn Span.awning(self) -> Awning { Awning { left: @left.position(), right: @right.position() } }

pub fn Layout.awnings(self) -> List<Awning> { @spans.map(span => span.awning()) }

// The same perch and wind, with these awnings.
pub fn Layout.with_spans(self, spans: [Span]) -> Layout fails Fault {
  // Just the squares that keep to every limit can be built.
  claim succeeds == is_within_limits(spans)
  claim if succeeds {
    result.perch == @perch and result.wind == @wind and result.spans == spans
  }

  if fault_in(spans) is some(fault) { fail fault }
  Layout { ..self, spans }
}

pub fn Layout.with_span_at(self, index: Size, span: Span) -> Layout fails Fault {
  var spans: List<Span> = @spans
  spans[index] = span
  @with_spans(spans)
}

pub fn Layout.without_span(self, index: Size) -> Layout {
  var spans: List<Span> = @spans
  spans.remove(index)
  Layout { ..self, spans }
}

// The new awning is the shortest that there is, and level and halfway up if there's room for that.
pub fn Layout.with_another_span(self) -> Layout fails Fault {
  if @spans.size == most_spans { fail Fault.too_many }
  for rise in outward(0, -20, 20) {
    for up in outward(50, 10, 80) {
      for across in 35..=215 {
        span = Span(across, up, across + 20, up + rise)
        if span.fault() is none and @spans.all(other => clash(other, span) is none) {
          return @with_spans(@spans + [span])
        }
      }
    }
  }

  fail Fault.no_room
}

fn outward(from: Int, low: Int, high: Int) -> List<Int> {
  List.filled_by(high - low + 1, i => low + i).sorted_by(number => (number - from).abs())
}

const most_spans = 6

// However it was made, and even if it was read from a link or from storage.
pub proof fn every_layout_is_within_limits(layout: Layout) {
  claim is_within_limits(layout.spans) and layout.wind.abs() <= 4
}

spec fn is_within_limits(spans: [Span]) -> Bool {
  spans.size <= 6
    and (every span in spans {
      35 <= span.left.across
        and span.right.across <= 235
        and 10 <= span.left.up <= 80
        and 10 <= span.right.up <= 80
        and 20 <= span.right.across - span.left.across <= 50
        and (span.right.up - span.left.up).abs() <= span.right.across - span.left.across
    })
    and every later in 0..spans.size {
      every earlier in 0..later { clash(spans[earlier], spans[later]) is none }
    }
}

fn fault_in(spans: [Span]) -> Fault? {
  claim (result is none) == is_within_limits(spans)

  if spans.size > most_spans { return :too_many }
  for span in spans {
    if span.fault() is some(fault) { return fault }
  }

  for later in 0..spans.size {
    for earlier in 0..later {
      if clash(spans[earlier], spans[later]) is some(fault) { return fault }
    }
  }

  none
}

fn Span.fault(self) -> Fault? {
  if not (35 <= @left.across <= 235 and 35 <= @right.across <= 235) { return :too_far_along }
  if not (10 <= @left.up <= 80 and 10 <= @right.up <= 80) { return :too_far_up }
  width = @right.across - @left.across
  if width < 20 { return :too_short }
  if width > 50 { return :too_long }
  if (@right.up - @left.up).abs() > width { :too_steep } else { none }
}

// Two awnings that don't cross are nearest at an end of one of them.
fn clash(a: Span, b: Span) -> Fault? {
  if a.divides(b) and b.divides(a) { return :crossing }
  is_close = a.is_near(b.left) or a.is_near(b.right) or b.is_near(a.left) or b.is_near(a.right)
  if is_close { :too_close } else { none }
}

// Whether the other's ends are on opposite sides of this one's line.
fn Span.divides(self, other: Span) -> Bool { @height_of(other.left) * @height_of(other.right) < 0 }

// How far above this awning's line the peg is, times the awning's length.
fn Span.height_of(self, peg: Peg) -> Int {
  (@right.across - @left.across) * (peg.up - @left.up)
    - (@right.up - @left.up) * (peg.across - @left.across)
}

// Whether any of the rail is less than a meter from the peg.
fn Span.is_near(self, peg: Peg) -> Bool {
  (to_left, to_right) = (squared_gap(@left, peg), squared_gap(@right, peg))
  length = squared_gap(@left, @right)

  // The peg is beside the rail unless their triangle has a blunt corner at one of its ends.
  is_beside = (to_left - to_right).abs() < length
  if is_beside { @height_of(peg).pow(2) < 100 * length } else { min(to_left, to_right) < 100 }
}

fn squared_gap(a: Peg, b: Peg) -> Int { (a.across - b.across).pow(2) + (a.up - b.up).pow(2) }
