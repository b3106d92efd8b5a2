// The songs that are kept in this browser. Each is written once, under a key of its own, so that no
// tab's change and no damage to one can cost another anything.
import json
import ./songbook { Kept, Songbook }

const prefix = "kept/"

// `unread` has the ids, as they're stored, of the songs that can't be read.
data Shelf { book: Songbook = Songbook {}, unread: List<Text> = [] }

var shelf = read_shelf()

pub live book = @shelf.book
pub live unread = @shelf.unread

// They're sorted, and a later song's id sorts later.
fn stored_ids() -> List<Text> {
  Storage.keys(:local).filter_map(key => Text(try key.strip_prefix(prefix)))
}

fn read_shelf() -> Shelf {
  var found = Shelf {}
  for id in stored_ids() {
    text = Storage.get(:local, "{prefix}{id}") else continue
    if json.try_decode<Kept>(text) is some(song) and "{song.id}" == id {
      found.book.kept.push(song)
    } else {
      found.unread.push(id)
    }
  }

  found
}
