// The player's choir, which is kept in the browser.
import json { Json }
import storage
import ./choir { Choir, Entry }
import ./stage

data Saved is Json { entries: List<Entry> = [] }

live saved = storage.slot("choir", Saved {})
live current = Choir.of(@saved.value.entries)

// A throw is saved as it leaves the hand, so that nothing can interrupt that. The choir is shown as
// it was until the dart lands, so as not to give the result away.
var before_throw = Choir.of([])
pub live shown = if stage.show == :throw { @before_throw } else { @current }

pub fn audition(entry: Entry) {
  @before_throw = @current
  @saved.change(it => it.entries = Choir.of(it.entries + [entry]).entries())
}
