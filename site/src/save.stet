// The choir as the browser keeps it. An entry that can't be read costs no other its seat.
import json { Json, RawJson }
import uuid { Uuid }
import ./choir { Choir, Entry }
import ./songbook { SongId, Songbook }

// `unread` has the entries that are damaged, or that a newer page wrote for a song of its own.
// They're written back as they were, among the others, for a page that can read them.
pub data Saved { entries: List<Entry> = [], unread: List<RawJson> = [] }

pub Saved is Json {
  is_saved = true
  skip unread
}

// An entry that earns no seat here is kept too, since it may on the page that wrote it, or once
// its song can be read again.
pub fn Saved.audition(edit self, candidate: Entry, book: Songbook) {
  // An entry leaves the save only as it gives up its seat to a better throw at its own song.
  claim every entry in old @entries {
    @entries.has(entry)
      or (Choir.of(old @entries, book).has(entry) and candidate.outsings(entry, book))
  }

  // A good throw is saved, unless its song already has three that are as good.
  claim @entries.has(candidate)
    or Choir.of(old @entries, book).section(candidate.song).does_justice_to(candidate, book)

  claim every entry in @entries { entry == candidate or (old @entries).has(entry) }
  claim identical(@unread, old @unread)

  var choir = Choir.of(@entries, book)
  seatless = @entries.filter(entry => not choir.has(entry))

  // A throw that already has a seat has it with the score that it earns now.
  prove if choir.has(candidate) {
    choir.section(candidate.song).does_justice_to(candidate, book)
  }

  choir.audition(candidate, book)
  prove choir.has(candidate)
    or Choir.of(@entries, book).section(candidate.song).does_justice_to(candidate, book)
  prove every entry: Entry {
    if choir.has(entry) { entry == candidate or @entries.has(entry) }
  }

  @entries = choir.entries() + seatless
}

// Takes out a kept song's singers, and any that are damaged but still name it.
pub fn Saved.dismiss(edit self, id: Uuid) {
  claim @entries == (old @entries).filter(entry => entry.song != SongId.kept(id))

  @entries.retain(entry => entry.song != SongId.kept(id))
  @unread.retain(raw => not raw.text().contains("{id}"))
}

data Written is Json { entries: List<RawJson> }

// It's none if the text doesn't even have a list of entries.
pub fn read(text: Str) -> Saved? {
  written = try json.try_decode<Written>(text)

  // Reading a sound save as a Saved is what has `stet check` guard its layout.
  json.try_decode<Saved>(text) else salvage(written)
}

fn salvage(written: Written) -> Saved {
  var saved = Saved {}
  for raw in written.entries {
    match json.try_decode<Entry>(raw.text()) {
      some(entry) => saved.entries.push(entry)
      none => saved.unread.push(raw)
    }
  }

  saved
}

pub fn write(saved: Saved) -> Text {
  json.encode(Written {
    entries: saved.entries.map(entry => json.encode_raw(entry)) + saved.unread,
  })
}
