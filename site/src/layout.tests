import ./helpers/squares { Sketch, build }

const stall = Span(60, 20, 100, 20)

fn fault_beside_stall(other: Span) -> Fault? { fault_in([stall, other]) }

test fault_beside_stall {
  Span(60, 30, 100, 30)  => none
  Span(106, 28, 140, 28) => none
  Span(120, 20, 140, 40) => none
  Span(60, 29, 100, 29)  => some(:too_close)
  Span(105, 28, 140, 28) => some(:too_close)
  Span(60, 20, 100, 20)  => some(:too_close)
  Span(70, 10, 100, 40)  => some(:crossing)
  Span(120, 20, 140, 41) => some(:too_steep)
  Span(120, 41, 140, 20) => some(:too_steep)
  Span(120, 20, 139, 20) => some(:too_short)
  Span(140, 20, 120, 20) => some(:too_short)
  Span(185, 80, 235, 80) => none
  Span(184, 80, 235, 80) => some(:too_long)
  Span(186, 80, 236, 80) => some(:too_far_along)
  Span(34, 60, 60, 60)   => some(:too_far_along)
  Span(120, 81, 140, 80) => some(:too_far_up)
  Span(120, 10, 140, 9)  => some(:too_far_up)
}

test "the usual awnings are exactly where they've always been, in meters" {
  expect usual().perch == :barrel and usual().wind == 0
  expect usual().awnings().map(it => (it.left.x, it.left.y, it.right.x, it.right.y)) == [
    (4.8, 3.3, 8.2, 2.5),
    (10.2, 2.4, 13.8, 2.4),
    (15.8, 2.5, 19.2, 3.3),
    (12.4, 6.9, 15.4, 6.2),
    (20.6, 3.9, 23.4, 5.7),
  ]
}

test "awnings can be added to an empty square until there are six" {
  var layout = usual().with_spans([])
  for _ in 0..6 { layout = layout.with_another_span() }
  expect layout.spans.size == 6 and layout.spans[0] == Span(35, 50, 55, 50)
  expect layout.with_another_span() fails Fault.too_many
}

test "adding an awning leaves the others alone" (sketch: Sketch) {
  layout = build(sketch)
  if layout.spans.size == 6 { return }
  expect layout.with_another_span().spans[..layout.spans.size] == layout.spans
}

// The least distance in meters between points along the two, which are at most 4 cm apart.
fn sampled_gap(a: Awning, b: Awning) -> F64 {
  var least = 99.0
  for i in 0..=200 {
    for j in 0..=200 {
      here = a.left + (a.right - a.left) * (F64(i) / 200.0)
      there = b.left + (b.right - b.left) * (F64(j) / 200.0)
      least = min(least, (here - there).length())
    }
  }

  least
}

type Offset = Int where -40 <= it <= 40
type Width = Int where 20 <= it <= 50

test "two awnings clash just when some point of one is within a meter of the other" (
  widths: (Width, Width),
  rises: (Offset, Offset),
  across: Offset,
  up: Offset,
) {
  a = Span(0, 0, widths.0, rises.0)
  b = Span(across, up, across + widths.1, up + rises.1)
  gap = sampled_gap(a.awning(), b.awning())
  if clash(a, b) is none { expect gap > 0.999_999 } else { expect gap < 1.000_2 }
}
