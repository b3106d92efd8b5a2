import ./helpers/squares { Sketch, build, two_stalls, two_stalls_throw }

test "a dare reads back as the same throw" (song: Song, sketch: Sketch, throw: Throw) {
  dare = Dare { venue: each(Venue.song(song), Venue.built(build(sketch))), throw }
  expect read(write(dare)) == dare
}

test "a song's dare is flown just as the song is" {
  song = each(Song.all)
  expect Dare.in_song(song, song.model).phrase() == song.phrase()
}

test "a dare that's cut short, mistyped or out of range isn't read" {
  expect read("boing.-26.91.130.40") == Dare { venue: :song(:boing), throw: Song.boing.model }
  text = each(
    "",
    "boing.-26.91.130",
    "boing.-26.91.130.40.1",
    "bong.-26.91.130.40",
    "boing.x.91.130.40",
    "boing.-26.181.130.40",
  )
  expect read(text) is none
}

const sound = "balcony_2_60-20-100-20_180-30-220-50.0.50.120.60"

test "a built square is written out in its dare" {
  expect write(Dare { venue: :built(two_stalls), throw: two_stalls_throw }) == sound
}

test "a dare whose square breaks a limit isn't read" {
  expect read(sound) is not none
  text = each(
    sound.replace("220-50", "220-90"),
    sound.replace("_2_", "_5_"),
    sound.replace("_2_", "_"),
    sound.replace("balcony", "roof"),
    sound.replace("180-30-220-50", "60-29-100-29"),
    sound.replace("180-30-220-50", "220-50-180-30"),
    sound.replace("180-30", "9007199254740991-30"),
    sound.replace("-220-50", "-220"),
    "tower_0{List.filled_by(7, i => "_35-{10 + 10 * i}-85-{10 + 10 * i}").join("")}.0.50.120.60",
  )

  expect read(text) is none
}

test "a dare that's cut short is never read as another square" {
  expect read(sound[..each(0..sound.size)]) is none
}
