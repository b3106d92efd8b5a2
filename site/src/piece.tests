test "a dare reads back as the same throw" (entry: Entry) {
  expect read_dare(write_dare(entry)) == entry
}

test "a dare that's cut short, mistyped or out of range isn't read" {
  expect read_dare("boing.-26.91.130.40") == Entry { song: :boing, throw: Song.boing.model }
  text = each(
    "",
    "boing.-26.91.130",
    "boing.-26.91.130.40.1",
    "bong.-26.91.130.40",
    "boing.x.91.130.40",
    "boing.-26.181.130.40",
  )
  expect read_dare(text) is none
}
