import ./songs { Song }

const boing =
  `{"song":"boing","throw":{"aim":{"angle":-26,"speed":91},"listener":{"across":130,"up":40}}}`

test "a singer is saved as its song and its throw" {
  saved = Saved { entries: [Entry { song: :boing, throw: Song.boing.model }] }
  expect write(saved) == "\{\"entries\":[{boing}]}"
}

test "a save reads back as the same entries" (entries: List<Entry>) {
  expect read(write(Saved { entries })) == Saved { entries }
}

test "a bad entry costs no other, wherever it is, and is written back as it was" {
  bad = each(
    boing.replace("boing", "lullaby"),
    boing.replace("-26", "900"),
    boing.replace("-26", `"steep"`),
    boing.replace(`"speed":91`, `"speed":91,"speed":92`),
    `{"song":"boing"}`,
    "null",
    "7",
  )

  listed = each("{bad},{boing},{boing}", "{boing},{bad},{boing}", "{boing},{boing},{bad}")
  saved = read("\{\"entries\":[{listed}]}") else panic("the whole save was refused")
  expect saved.entries == List.filled(2, Entry { song: :boing, throw: Song.boing.model })
  expect saved.unread.size == 1
  expect write(saved) == "\{\"entries\":[{boing},{boing},{bad}]}"
}

test "a text with no list of entries isn't a save" {
  expect read(each("", "[]", `{"entries":7}`, "\{\"entries\":[{boing}")) is none
}
