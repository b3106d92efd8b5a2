import ./solo { Across, Spot }

// The song's model throw, heard from somewhere else along the square.
fn heard_at(song: Song, across: Across) -> Entry {
  Entry { song, throw: Throw { ..song.model, listener: Spot { ..song.model.listener, across } } }
}

fn section_of(auditions: [(Across, Percent)]) -> List<(Int, Int)> {
  var section = Section()
  for (across, percent) in auditions {
    section.audition(heard_at(:boing, across).throw, :matched(percent))
  }

  section.singers.map(singer => (Int(singer.throw.listener.across), Int(singer.percent)))
}

test "the best three keep their seats, and a tie goes to the one who was there first" {
  expect section_of([(10, 85), (11, 95), (12, 80), (13, 90), (14, 85)])
    == [(11, 95), (13, 90), (10, 85)]
}

test "a poor throw and a repeated one get no seat" {
  expect section_of([(10, 79), (11, 80), (11, 80)]) == [(11, 80)]
}

test "each throw is judged against its own song" {
  choir = Choir.of([
    Entry { song: :hiccup, throw: Song.hiccup.model },
    Entry { song: :boing, throw: Song.hiccup.model },
  ])

  expect choir.entries() == [Entry { song: :hiccup, throw: Song.hiccup.model }]
  expect choir.section(:hiccup).stars() == 3 and choir.section(:boing).stars() == 0
}

test "a choir that's saved and read back is the same choir" (places: List<Across>, song: Song) {
  choir = Choir.of(places.map(across => heard_at(song, across)))
  expect Choir.of(json.decode<List<Entry>>(json.encode(choir.entries()))) == choir
}
