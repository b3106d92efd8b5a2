// The songs that are kept in this browser. Each is written once, under a key of its own, so that no
// tab's change and no damage to one can cost another anything.
import json
import uuid
import ./solo { Solo }
import ./songbook { Kept, Refusal, Songbook }

pub const prefix = "kept/"

// `unread` has the ids, as they're stored, of the songs that can't be read.
data Shelf { book: Songbook = Songbook {}, unread: List<Text> = [] }

var shelf = read_shelf()

pub live book = @shelf.book
pub live unread = @shelf.unread

pub fn reread() {
  found = read_shelf()
  if found != @shelf { @shelf = found }
}

// None is listed that isn't stored.
pub fn add(title: Str, phrase: Solo) -> Kept fails Refusal {
  latest = stored_ids().filter_map(id => uuid.parse(id)).last()
  id = uuid.v7_after(latest, Clock.now(), Random.bytes(16))
  song = @book.compose(id, title, phrase)
  if not Storage.set(:local, "{prefix}{id}", json.encode(song)) { fail Refusal.unstored }
  @shelf.book.kept.push(song)
  song
}

// Returns false if the browser refuses.
pub fn remove(song: Kept) -> Bool { Storage.set(:local, "{prefix}{song.id}", none) }

// They're sorted, and a later song's id sorts later.
fn stored_ids() -> List<Text> {
  Storage.keys(:local).filter_map(key => Text(try key.strip_prefix(prefix)))
}

fn read_shelf() -> Shelf {
  var found = Shelf {}
  for id in stored_ids() {
    text = Storage.get(:local, "{prefix}{id}") else continue
    if json.try_decode<Kept>(text) is some(song) and "{song.id}" == id {
      found.book.kept.push(song)
    } else {
      found.unread.push(id)
    }
  }

  found
}
