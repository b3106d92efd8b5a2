// The places where an awning can be taken hold of, and what moving each of them does.
import ./layout { Peg, Span }
import ./vector { Vector }

pub table Handle | suffix: Str {
  whole          | ""
  left           | ", left end"
  right          | ", right end"
}

// One handle of the awning at `index`.
pub data Grasp { index: Size, handle: Handle }

pub fn Handle.position_on(self, span: Span) -> Vector {
  match self {
    :whole => (span.left.position() + span.right.position()) / 2.0
    :left => span.left.position()
    :right => span.right.position()
  }
}

// `way` is in meters, and is rounded once, so that a whole awning keeps its shape.
pub fn Handle.move(self, span: Span, way: Vector) -> Span {
  step = Peg.nearest(way)
  Span {
    left: if self == :right { span.left } else { shifted(span.left, step) },
    right: if self == :left { span.right } else { shifted(span.right, step) },
  }
}

fn shifted(peg: Peg, step: Peg) -> Peg {
  Peg { across: peg.across + step.across, up: peg.up + step.up }
}

// The nearest handle, if one is within `reach` meters.
pub fn handle_near(spans: [Span], point: Vector, reach: F64) -> Grasp? {
  var found: Grasp? = none, least = reach
  for index, span in spans {
    for handle in Handle.all {
      distance = (handle.position_on(span) - point).length()
      if distance > least { continue }
      found = Grasp { index, handle }
      least = distance
    }
  }

  found
}

// The rail between the handles moves the whole awning too. This is half of the least gap between
// two, in meters.
const rail_reach = 0.5

pub fn rail_near(spans: [Span], point: Vector) -> Grasp? {
  index = try spans
    .map(span => span.awning())
    .find_where(it => it.left.x <= point.x <= it.right.x and it.clearance(point).abs() < rail_reach)

  Grasp { index, handle: :whole }
}
