import ./layout { Layout }
import ./songs

// This lasts about 1.5 s, and touches no awning.
fn lob_among(spans: [Span]) -> Solo { Solo(Layout { ..layout.usual(), spans }, songs.first_throw) }

test "a singer's awnings are there from its entrance until it lands, and a shared one only once" {
  [_, _, first, shared, second] = layout.usual().spans else panic("there are five")
  parts = arrange([lob_among([first, shared]), lob_among([shared, second])], :round)
  landing = F64(parts[0].solo.notes.size)
  expect spans_at(parts, each(0.0, 29.9)) == [first, shared]
  expect spans_at(parts, each(30.0, landing - 0.1)) == [first, shared, second]
  expect spans_at(parts, each(landing, landing + 44.0)) == [shared, second]
}
