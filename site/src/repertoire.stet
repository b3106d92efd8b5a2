// The dares and songs that are listed, as songs are kept and deleted here or in another tab.
import storage
import widgets/toasts
import ./game
import ./library
import ./memory
import ./piece { Piece }
import ./roster
import ./solo { Solo }
import ./songbook { Kept, Refusal }

// The link's dare, and each song that went while this tab was on it.
var dares = [game.linked].filter_map(it => it)

pub live pieces = @dares + piece.songs_in(library.book)

live other_tabs = storage.watch(library.prefix, on.outside_change: reread_songs())

// A song's setup is recalled as the song appears, and never after that.
fn reread_songs() {
  known = copy library.book.kept
  library.reread()
  for song in library.book.kept {
    if not known.has(song) { game.recall(:kept(song)) }
  }

  if game.current is :kept(song) and not library.book.kept.has(song) { carry_on_as_dare(copy song) }
}

fn carry_on_as_dare(song: Kept) {
  successor = Piece.dare(song.as_dare(), @dares.size + 1)
  @dares.push(successor)
  game.carry_on_as(successor)
  toasts.show("“{song.title}” is gone from your songs, and carries on here as a dare.")
}

// A tab may not have heard yet that its song was deleted, and mustn't store anything more for it.
pub fn catch_up() {
  if game.current is :kept(_) { reread_songs() }
}

pub fn keep(title: Str, phrase: Solo) fails Refusal {
  // Another tab may have taken the title or the last place, unheard.
  reread_songs()
  game.choose(:kept(library.add(title, phrase)))
}

// Returns false, with nothing lost, if the browser refuses.
pub fn delete(song: Kept) -> Bool {
  if not library.remove(song) { return false }
  memory.forget(:kept(song))
  roster.dismiss(song.id)
  reread_songs()
  true
}
