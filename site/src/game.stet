// The piece that's being practiced, and what the player has set up and thrown for it.
import router
import storage
import widgets/toasts
import ./choir { Entry }
import ./concert
import ./curve { Note }
import ./dare
import ./flight { Aim }
import ./judging { Verdict }
import ./layout { Layout, usual }
import ./library
import ./memory { Setup }
import ./moment
import ./part { Part }
import ./piece { Piece }
import ./roster
import ./solo { Solo, Spot, Throw }
import ./songbook { Kept, Refusal }
import ./songs
import ./stage

// How much of the model throw is given away. `offer` is the button that leads on from there.
pub table Hint  | offer: Str {
  nothing       | "Hint"
  path          | "Another hint"
  path_and_spot | "Hide hints"
}

// Each piece keeps its own, so coming back to one carries on where it was left.
data Practice { throw: Throw = songs.first_throw, last: Solo? = none, hint: Hint = :nothing }

// The dare that the page was opened with, if any.
pub var linked = dare.read(router.query("dare") else "").map(it => Piece.dare(it, 1))

// That dare, and each song that went while this tab was on it.
pub var dares = [@linked].filter_map(it => it)

// These are recalled only as the page opens, so another tab never moves them.
pub var current =
  @linked else memory.recall_choice(remembered_pieces()) else Piece.song(:first_flight)

var practices = recall_practices()

// The workshop's square.
pub var built = memory.recall_setup(:workshop)?.square else usual

pub var has_thrown = @practices.any((_, other) => other.last is not none)

// A drag works on a draft of the throw, which is only set up for good when it's let go.
var draft: Throw? = none

live practice = @practices.get(@current) else Practice {}

pub live phrase = @current.phrase()
pub live layout = if @current == :workshop { @built } else { @current.layout() }

// The throw that's set up, and the last one that was made.
pub live throw = @draft else @practice.throw
pub live last = @practice.last

pub live hint = @practice.hint

// The solo that the throw which is set up would sing.
pub live rehearsal = Solo(@layout, @throw)

pub live is_flying = stage.show == :throw

pub live verdict: Verdict? = if @phrase is some(wanted) and @last is some(solo) {
  judging.judge(wanted.notes, solo.notes)
} else {
  none
}

// Whether the last throw's aim is still set up, with the listener somewhere else.
pub live has_moved_listener =
  @last is some(solo) and solo.throw.aim == @throw.aim and solo.throw.listener != @throw.listener

// As much of the last solo as has been sung so far.
pub live sung = sung_so_far()

fn sung_so_far() -> List<Note> {
  solo = @last else return []
  if not @is_flying { return solo.notes }
  solo.notes[..solo.ticks_sung(stage.playhead)]
}

fn remembered_pieces() -> List<Piece> { piece.songs_in(library.book) + [Piece.workshop] }

fn recall_practices() -> Map<Piece, Practice> {
  Map.of(remembered_pieces(), it => (it, recall_practice(it) else Practice {}))
}

fn recall_practice(recalled: Piece) -> Practice? {
  setup = try memory.recall_setup(recalled)
  square = if recalled == :workshop { try setup.square } else { recalled.layout() }
  Practice { throw: setup.throw, last: setup.last.map(made => Solo(square, made)) }
}

// Every change to a setup comes through here. It's remembered, unless it's a dare's.
fn change_setup(choice: Throw, solo: Solo?) {
  catch_up()
  @practices[@current] = Practice { ..@practice, throw: choice, last: solo }
  square: Layout? = if @current == :workshop { @built } else { none }
  memory.remember_setup(@current, Setup { throw: choice, last: solo?.throw, square })

  // Another tab may have chosen a song since this one did.
  memory.remember_choice(@current)
}

pub fn choose(choice: Piece) {
  if choice == @current { return }
  stage.stop()
  moment.go_to_end()
  @current = choice
  memory.remember_choice(choice)
}

live other_tabs = storage.watch(library.prefix, on.outside_change: reread_songs())

// A song's setup is recalled as the song appears, and never after that.
fn reread_songs() {
  known = copy library.book.kept
  library.reread()
  for song in library.book.kept {
    if not known.has(song) {
      @practices[:kept(song)] = recall_practice(:kept(song)) else Practice {}
    }
  }

  if @current is :kept(song) and not library.book.kept.has(song) { carry_on_as_dare(copy song) }
}

fn carry_on_as_dare(song: Kept) {
  successor = Piece.dare(song.as_dare(), @dares.size + 1)
  @dares.push(successor)
  @practices[successor] = @practice
  @current = successor
  toasts.show("“{song.title}” is gone from your songs, and carries on here as a dare.")
}

// A tab may not have heard yet that its song was deleted, and mustn't store anything more for it.
fn catch_up() {
  if @current is :kept(_) { reread_songs() }
}

// Returns false, with nothing lost, if the browser refuses.
pub fn delete(song: Kept) -> Bool {
  if not library.remove(song) { return false }
  memory.forget(:kept(song))
  roster.dismiss(song.id)
  reread_songs()
  true
}

pub fn keep(title: Str, wanted: Solo) fails Refusal {
  // Another tab may have taken the title or the last place, unheard.
  reread_songs()
  song = library.store(title, wanted)
  reread_songs()
  choose(:kept(song))
}

// The last throw goes, even in mid-air, since it would fly another way now.
pub fn rebuild(square: Layout) {
  if @current != :workshop or square == @built { return }
  stage.stop()
  @built = square
  change_setup(@practice.throw, none)
}

// The choir has the square while it sings, and gives way as soon as the player wants it back.
pub fn set_up(choice: Throw) {
  concert.stop()
  if @draft is none { change_setup(choice, @last) } else { @draft = choice }
}

pub fn begin_draft() { @draft = @throw }
pub fn drop_draft() { @draft = none }

pub fn keep_draft() {
  choice = @draft.take() else return
  if choice != @practice.throw { change_setup(choice, @last) }
}

pub fn set_aim(aim: Aim) { set_up(Throw { ..@throw, aim }) }
pub fn place_listener(listener: Spot) { set_up(Throw { ..@throw, listener }) }

pub fn next_hint() {
  concert.stop()
  @practices[@current] = Practice { ..@practice, hint: Hint.all.get(Int(@hint) + 1) else :nothing }
}

pub fn hear_phrase() {
  if @phrase is some(solo) { stage.perform(:phrase, [Part { solo }]) }
}

pub fn throw_dart() {
  catch_up()
  solo = Solo(@layout, @throw)
  roster.audition(@current.id().map(song => Entry { song, throw: solo.throw }))
  moment.go_to_end()
  change_setup(@practice.throw, solo)
  @has_thrown = true
  stage.perform(:throw, [Part { solo }])
}
