// The player's choir, which is kept in the browser.
import storage
import uuid { Uuid }
import ./choir { Choir, Entry }
import ./library
import ./save { Saved }
import ./stage

live saved = storage.slot("choir", Saved {}, from_text: save.read, to_text: save.write)
live current = Choir.of(@saved.value.entries, library.book)

// Whether none of the save could be read, and otherwise how many of its singers couldn't.
pub live is_unreadable = @saved.is_unreadable
pub live unread_singers = @saved.value.unread.size

// How many could be read, but earn no seat on this page. A song that can't be read has a notice of
// its own, which does for its singers too.
pub live seatless_singers = @saved.value.entries.count(
  entry => not @current.has(entry) and not library.unread.has("{entry.song}")
)

// A throw is saved as it leaves the hand, so that nothing can interrupt that. The choir is shown as
// it was until the dart lands, so as not to give the result away.
var before_throw = Choir.of([], library.book)
pub live shown = if stage.show == :throw { @before_throw } else { @current }

// Call this for every throw. One that's for a dare has no entry.
pub fn audition(candidate: Entry?) {
  @before_throw = @current
  entry = candidate else return
  book = library.book
  @saved.change(it => it.audition(entry, book))
}

// A save that can't be read is left as it is, for the next good throw to set aside.
pub fn dismiss(id: Uuid) {
  if not @is_unreadable { @saved.change(it => it.dismiss(id)) }
}
