// The piece that's being practiced, and what the player has set up and thrown for it.
import router
import storage
import widgets/toasts
import ./choir { Entry }
import ./concert
import ./curve { Note }
import ./dare
import ./flight { Aim }
import ./judging { Verdict }
import ./layout { Layout }
import ./library
import ./memory
import ./part { Part }
import ./piece { Piece }
import ./practice { Practice }
import ./roster
import ./solo { Solo, Spot, Throw }
import ./songbook { Kept, Refusal }
import ./songs
import ./stage

// The dare that the page was opened with, if any.
pub var linked = dare.read(router.query("dare") else "").map(it => Piece.dare(it, 1))

// That dare, and each song that went while this tab was on it.
pub var dares = [@linked].filter_map(it => it)

// These are recalled only as the page opens, so another tab never moves them.
pub var current =
  @linked else memory.recall_choice(remembered_pieces()) else Piece.song(:first_flight)

// Each piece keeps its own, so coming back to one carries on where it was left.
var set_aside = Map.of(remembered_pieces(), it => (it, memory.recall(it)))
var open = practice_of(@current)

pub var has_thrown = @set_aside.any((_, other) => other.last is not none)

// A drag works on a draft of the throw, which is only set up for good when it's let go.
var draft: Throw? = none

pub live phrase = @current.phrase()
pub live layout = @open.layout
pub live last = @open.last
pub live moment = @open.moment
pub live hint = @open.hint

// The throw that's set up.
pub live throw = @draft else @open.throw

// The solo that the throw which is set up would sing.
pub live rehearsal = Solo(@layout, @throw)

pub live is_flying = stage.show == :throw

pub live verdict: Verdict? = if @phrase is some(wanted) and @last is some(solo) {
  judging.judge(wanted.notes, solo.notes)
} else {
  none
}

// Whether the last throw's aim is still set up, with the listener somewhere else.
pub live has_moved_listener =
  @last is some(solo) and solo.throw.aim == @throw.aim and solo.throw.listener != @throw.listener

// As much of the last solo as has been sung so far.
pub live notes_sung = sung_so_far()

fn sung_so_far() -> List<Note> {
  solo = @last else return []
  if not @is_flying { return solo.notes }
  solo.notes[..solo.ticks_sung(stage.playhead)]
}

fn remembered_pieces() -> List<Piece> { piece.songs_in(library.book) + [Piece.workshop] }

fn practice_of(other: Piece) -> Practice { @set_aside.get(other) else Practice(other.layout()) }

pub fn choose(choice: Piece) {
  if choice == @current { return }
  stage.stop()

  // Its throw is read at its end when it comes back.
  @open.look_at(none)
  @set_aside[@current] = @open
  @open = practice_of(choice)
  @current = choice
  memory.remember_choice(choice)
}

pub fn look_at(tick: Size) { @open.look_at(tick) }

fn settle(choice: Throw) {
  catch_up()
  @open.set_up(choice)
  memory.remember(@current, @open)
}

live other_tabs = storage.watch(library.prefix, on.outside_change: reread_songs())

// A song's setup is recalled as the song appears, and never after that.
fn reread_songs() {
  known = copy library.book.kept
  library.reread()
  for song in library.book.kept {
    if not known.has(song) { @set_aside[:kept(song)] = memory.recall(:kept(song)) }
  }

  if @current is :kept(song) and not library.book.kept.has(song) { carry_on_as_dare(copy song) }
}

fn carry_on_as_dare(song: Kept) {
  successor = Piece.dare(song.as_dare(), @dares.size + 1)
  @dares.push(successor)
  @current = successor
  toasts.show("“{song.title}” is gone from your songs, and carries on here as a dare.")
}

// A tab may not have heard yet that its song was deleted, and mustn't store anything more for it.
fn catch_up() {
  if @current is :kept(_) { reread_songs() }
}

// Returns false, with nothing lost, if the browser refuses.
pub fn delete(song: Kept) -> Bool {
  if not library.remove(song) { return false }
  memory.forget(:kept(song))
  roster.dismiss(song.id)
  reread_songs()
  true
}

pub fn keep(title: Str, wanted: Solo) fails Refusal {
  // Another tab may have taken the title or the last place, unheard.
  reread_songs()
  song = library.store(title, wanted)
  reread_songs()
  choose(:kept(song))
}

// The last throw goes, even in mid-air.
pub fn rebuild(square: Layout) {
  if @current != :workshop or square == @layout { return }
  stage.stop()
  @open.rebuild(square)
  memory.remember(@current, @open)
}

// The choir has the square while it sings, and gives way as soon as the player wants it back.
pub fn set_up(choice: Throw) {
  concert.stop()
  if @draft is none { settle(choice) } else { @draft = choice }
}

pub fn begin_draft() { @draft = @throw }
pub fn drop_draft() { @draft = none }

pub fn keep_draft() {
  choice = @draft.take() else return
  if choice != @open.throw { settle(choice) }
}

pub fn set_aim(aim: Aim) { set_up(Throw { ..@throw, aim }) }
pub fn place_listener(listener: Spot) { set_up(Throw { ..@throw, listener }) }

pub fn next_hint() {
  concert.stop()
  @open.next_hint()
}

pub fn hear_phrase() {
  if @phrase is some(solo) { stage.perform(:phrase, [Part { solo }]) }
}

pub fn throw_dart() {
  catch_up()
  solo = @open.make_throw(copy @throw)
  roster.audition(@current.id().map(song => Entry { song, throw: solo.throw }))
  memory.remember(@current, @open)
  @has_thrown = true
  stage.perform(:throw, [Part { solo }])
}
