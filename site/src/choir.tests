import uuid
import ./helpers/squares { two_stalls, two_stalls_throw }
import ./solo { Across, Spot }
import ./songs { Song }

const eight = Songbook {}

// The song's model throw, heard from somewhere else along the square.
fn heard_at(song: Song, across: Across) -> Entry {
  Entry {
    song: :given(song),
    throw: Throw { ..song.model, listener: Spot { ..song.model.listener, across } },
  }
}

fn section_of(auditions: [(Across, Percent)]) -> List<(Int, Int)> {
  var section = Section()
  for (across, percent) in auditions {
    section.audition(heard_at(:boing, across).throw, :matched(percent))
  }

  section.singers.map(singer => (Int(singer.throw.listener.across), Int(singer.percent)))
}

test "the best three keep their seats, and a tie goes to the one who was there first" {
  expect section_of([(10, 85), (11, 95), (12, 80), (13, 90), (14, 85)])
    == [(11, 95), (13, 90), (10, 85)]
}

test "a poor throw and a repeated one get no seat" {
  expect section_of([(10, 79), (11, 80), (11, 80)]) == [(11, 80)]
}

test "each throw is judged against its own song" {
  choir = Choir.of(
    [
      Entry { song: :given(:hiccup), throw: Song.hiccup.model },
      Entry { song: :given(:boing), throw: Song.hiccup.model },
    ],
    eight,
  )

  expect choir.entries() == [Entry { song: :given(:hiccup), throw: Song.hiccup.model }]
  expect choir.section(:given(:hiccup)).stars() == 3 and choir.section(:given(:boing)).stars() == 0
}

test "a choir that's saved and read back is the same choir" (places: List<Across>, song: Song) {
  choir = Choir.of(places.map(across => heard_at(song, across)), eight)
  expect Choir.of(json.decode<List<Entry>>(json.encode(choir.entries())), eight) == choir
}

test "a kept song's singers are judged in its own square, follow the eight's, and need their song" {
  phrase = Solo(two_stalls, two_stalls_throw)
  book = Songbook { kept: [eight.compose(uuid.nil, "Two Stalls", phrase)] }
  entries = [160, 140, 120].map(across => Entry {
    song: :kept(uuid.nil),
    throw: Throw { ..two_stalls_throw, listener: Spot { across, up: 60 } },
  })

  encore = heard_at(:encore, 75)
  choir = Choir.of(entries + [encore], book)
  expect choir.section(:kept(uuid.nil)).singers.map(singer => singer.percent) == [100, 90]
  expect choir.entries() == [encore, entries[2], entries[1]]
  expect Choir.of(entries + [encore], eight).entries() == [encore]
}
