import ./solo { Across, Spot, Throw }
import ./songs { Song }

const boing =
  `{"song":"boing","throw":{"aim":{"angle":-26,"speed":91},"listener":{"across":130,"up":40}}}`

test "a singer is saved as its song and its throw" {
  saved = Saved { entries: [Entry { song: :given(:boing), throw: Song.boing.model }] }
  expect write(saved) == "\{\"entries\":[{boing}]}"
}

test "a save reads back as the same entries" (entries: List<Entry>) {
  expect read(write(Saved { entries })) == Saved { entries }
}

test "a bad entry costs no other, wherever it is, and is written back as it was" {
  bad = each(
    boing.replace("boing", "lullaby"),
    boing.replace("-26", "900"),
    boing.replace("-26", `"steep"`),
    boing.replace(`"speed":91`, `"speed":91,"speed":92`),
    `{"song":"boing"}`,
    "null",
    "7",
  )

  listed = each("{bad},{boing},{boing}", "{boing},{bad},{boing}", "{boing},{boing},{bad}")
  saved = read("\{\"entries\":[{listed}]}") else panic("the whole save was refused")
  expect saved.entries == List.filled(2, Entry { song: :given(:boing), throw: Song.boing.model })
  expect saved.unread.size == 1
  expect write(saved) == "\{\"entries\":[{boing},{boing},{bad}]}"
}

test "a text with no list of entries isn't a save" {
  expect read(each("", "[]", `{}`, `{"entries":7}`, "\{\"entries\":[{boing}")) is none
}

test "whichever character is damaged, the save is refused or still has its singer after a miss" {
  sound = "\{\"entries\":[{boing}]}"
  at = each(0..sound.size)
  var saved = read(sound[..at] + each("", "1", "-", "]", `"`) + sound[at + 1..]) else return
  before = write(saved)
  saved.audition(Entry { song: :given(:boing), throw: songs.first_throw }, Songbook {})
  expect saved.entries.size + saved.unread.size == 1 and write(saved) == before
}

test "throws that are saved one by one leave just the choir that they make" (places: List<Across>) {
  (aim, spot) = (Song.boing.model.aim, Song.boing.model.listener)
  throws = places.map(across => Entry {
    song: :given(:boing),
    throw: Throw { aim, listener: Spot { ..spot, across } },
  })

  var saved = Saved {}
  for entry in throws { saved.audition(entry, Songbook {}) }
  expect saved.entries == Choir.of(throws, Songbook {}).entries()
}
