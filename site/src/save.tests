import ./helpers/stored { boing_singer, save_of }
import ./solo { Across, Spot, Throw }
import ./songs { Song }

test "a singer is saved as its song and its throw" {
  saved = Saved { entries: [Entry { song: :given(:boing), throw: Song.boing.model }] }
  expect write(saved) == save_of([boing_singer])
}

test "a save reads back as the same entries" (entries: List<Entry>) {
  expect read(write(Saved { entries })) == Saved { entries }
}

test "a bad entry costs no other, wherever it is, and is written back as it was" {
  bad = each(
    boing_singer.replace("boing", "lullaby"),
    boing_singer.replace("-26", "900"),
    boing_singer.replace("-26", `"steep"`),
    boing_singer.replace(`"speed":91`, `"speed":91,"speed":92`),
    `{"song":"boing"}`,
    "null",
    "7",
  )

  var singers: List<Text> = List.filled(2, boing_singer)
  singers.insert(each(0, 1, 2), bad)
  saved = read(save_of(singers)) else panic("the whole save was refused")
  expect saved.entries == List.filled(2, Entry { song: :given(:boing), throw: Song.boing.model })
  expect saved.unread.size == 1
  expect write(saved) == save_of([boing_singer, boing_singer, bad])
}

test "a text with no list of entries isn't a save" {
  expect read(each("", "[]", `{}`, `{"entries":7}`, "\{\"entries\":[{boing_singer}")) is none
}

test "whichever character is damaged, the save is refused or still has its singer after a miss" {
  sound = save_of([boing_singer])
  at = each(0..sound.size)
  var saved = read(sound[..at] + each("", "1", "-", "]", `"`) + sound[at + 1..]) else return
  before = write(saved)
  saved.audition(Entry { song: :given(:boing), throw: songs.first_throw }, Songbook {})
  expect saved.entries.size + saved.unread.size == 1 and write(saved) == before
}

test "throws that are saved one by one leave just the choir that they make" (places: List<Across>) {
  (aim, spot) = (Song.boing.model.aim, Song.boing.model.listener)
  throws = places.map(across => Entry {
    song: :given(:boing),
    throw: Throw { aim, listener: Spot { ..spot, across } },
  })

  var saved = Saved {}
  for entry in throws { saved.audition(entry, Songbook {}) }
  expect saved.entries == Choir.of(throws, Songbook {}).entries()
}
