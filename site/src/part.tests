import ./flight { Setting }
import ./songs
import ./square

// This lasts about 1.5 s, and touches no awning.
fn lob_among(awnings: [Awning]) -> Solo {
  Solo(Setting { perch: :barrel, awnings }, songs.first_throw)
}

test "a singer's awnings are there from its entrance until it lands, and a shared one only once" {
  (first, shared, second) = (square.awnings[2], square.awnings[3], square.awnings[4])
  parts = arrange([lob_among([first, shared]), lob_among([shared, second])], :round)
  landing = F64(parts[0].solo.notes.size)
  expect awnings_at(parts, each(0.0, 29.9)) == [first, shared]
  expect awnings_at(parts, each(30.0, landing - 0.1)) == [first, shared, second]
  expect awnings_at(parts, each(landing, landing + 44.0)) == [shared, second]
}
