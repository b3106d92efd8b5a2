import ./helpers { Sketch, build, span }

const stall = span(60, 20, 100, 20)

fn fault_beside_stall(other: Span) -> Fault? { fault_in([stall, other]) }

test fault_beside_stall {
  span(60, 30, 100, 30)  => none
  span(106, 28, 140, 28) => none
  span(120, 20, 140, 40) => none
  span(60, 29, 100, 29)  => some(:too_close)
  span(105, 28, 140, 28) => some(:too_close)
  span(60, 20, 100, 20)  => some(:too_close)
  span(70, 10, 100, 40)  => some(:crossing)
  span(120, 20, 140, 41) => some(:too_steep)
  span(120, 41, 140, 20) => some(:too_steep)
  span(120, 20, 139, 20) => some(:too_short)
  span(140, 20, 120, 20) => some(:too_short)
  span(185, 80, 235, 80) => none
  span(184, 80, 235, 80) => some(:too_long)
  span(186, 80, 236, 80) => some(:too_far_along)
  span(34, 60, 60, 60)   => some(:too_far_along)
  span(120, 81, 140, 80) => some(:too_far_up)
  span(120, 10, 140, 9)  => some(:too_far_up)
}

test "the usual square is the one that the eight songs have" {
  expect usual().setting() == Setting { perch: :barrel }
}

test "awnings can be added to an empty square until there are six" {
  var layout = usual().with_spans([])
  for _ in 0..6 { layout = layout.with_another_span() }
  expect layout.spans.size == 6 and layout.spans[0] == span(35, 50, 55, 50)
  expect layout.with_another_span() fails Fault.too_many
}

test "adding an awning leaves the others alone" (sketch: Sketch) {
  layout = build(sketch)
  if layout.spans.size == 6 { return }
  expect layout.with_another_span().spans[..layout.spans.size] == layout.spans
}

// The least distance in meters between points along the two, which are at most 4 cm apart.
fn sampled_gap(a: Awning, b: Awning) -> F64 {
  var least = 99.0
  for i in 0..=200 {
    for j in 0..=200 {
      here = a.left + (a.right - a.left) * (F64(i) / 200.0)
      there = b.left + (b.right - b.left) * (F64(j) / 200.0)
      least = min(least, (here - there).length())
    }
  }

  least
}

type Offset = Int where -40 <= it <= 40
type Width = Int where 20 <= it <= 50

test "two awnings clash just when some point of one is within a meter of the other" (
  widths: (Width, Width),
  rises: (Offset, Offset),
  across: Offset,
  up: Offset,
) {
  a = span(0, 0, widths.0, rises.0)
  b = span(across, up, across + widths.1, up + rises.1)
  gap = sampled_gap(a.awning(), b.awning())
  if clash(a, b) is none { expect gap > 0.999_999 } else { expect gap < 1.000_2 }
}
