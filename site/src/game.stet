// The piece that's being practiced, and what the player has set up and thrown for it.
import router
import ./choir { Entry }
import ./concert
import ./curve { Note }
import ./dare
import ./flight { Aim }
import ./judging
import ./memory { Setup }
import ./part { Part }
import ./piece { Piece }
import ./roster
import ./solo { Solo, Spot, Throw }
import ./songs { Song }
import ./stage

// How much of the model throw is given away. `offer` is the button that leads on from there.
pub table Hint  | offer: Str {
  nothing       | "Hint"
  path          | "Another hint"
  path_and_spot | "Hide hints"
}

// Each piece keeps its own, so coming back to one carries on where it was left.
data Practice { throw: Throw = songs.first_throw, last: Solo? = none, hint: Hint = :nothing }

// The dare that the page was opened with, if any.
pub var linked = dare.read(router.query("dare") else "").map(it => Piece.dare(it))

// These are recalled only as the page opens, so another tab never moves them.
pub var current = @linked else Piece.song(memory.recall_choice() else :first_flight)
var practices = recall_practices()

// A drag works on a draft of the throw, which is only set up for good when it's let go.
var draft: Throw? = none

live practice = @practices.get(@current) else Practice {}

pub live phrase = @current.phrase()
pub live setting = @phrase.setting

// The throw that's set up, and the last one that was made.
pub live throw = @draft else @practice.throw
pub live last = @practice.last

pub live hint = @practice.hint
pub live has_thrown = @practices.any((_, other) => other.last is not none)

// The solo that the throw which is set up would sing.
pub live rehearsal = Solo(@setting, @throw)

pub live is_flying = stage.show == :throw

pub live verdict = @last.map(solo => judging.judge(@phrase.notes, solo.notes))

// Whether the last throw's aim is still set up, with the listener somewhere else.
pub live has_moved_listener =
  @last is some(solo) and solo.throw.aim == @throw.aim and solo.throw.listener != @throw.listener

// As much of the last solo as has been sung so far.
pub live sung = sung_so_far()

fn sung_so_far() -> List<Note> {
  solo = @last else return []
  if not @is_flying { return solo.notes }
  solo.notes[..solo.ticks_sung(stage.playhead)]
}

fn recall_practices() -> Map<Piece, Practice> {
  var recalled = Map<Piece, Practice>()
  for song in Song.all {
    setup = memory.recall_setup(song) else continue
    solo = setup.last.map(made => Solo(song.setting(), made))
    recalled[:song(song)] = Practice { throw: setup.throw, last: solo }
  }

  recalled
}

// Every change to a setup comes through here. A song's is remembered, and a dare's isn't.
fn change_setup(choice: Throw, solo: Solo?) {
  @practices[@current] = Practice { ..@practice, throw: choice, last: solo }
  :song(song) = @current else return
  memory.remember_setup(song, Setup { throw: choice, last: solo?.throw })

  // Another tab may have chosen a song since this one did.
  memory.remember_choice(song)
}

pub fn choose(choice: Piece) {
  if choice == @current { return }
  stage.stop()
  @current = choice
  if choice is :song(song) { memory.remember_choice(song) }
}

// The choir has the square while it sings, and gives way as soon as the player wants it back.
pub fn set_up(choice: Throw) {
  concert.stop()
  if @draft is none { change_setup(choice, @last) } else { @draft = choice }
}

pub fn begin_draft() { @draft = @throw }
pub fn drop_draft() { @draft = none }

pub fn keep_draft() {
  choice = @draft.take() else return
  if choice != @practice.throw { change_setup(choice, @last) }
}

pub fn set_aim(aim: Aim) { set_up(Throw { ..@throw, aim }) }
pub fn place_listener(listener: Spot) { set_up(Throw { ..@throw, listener }) }

pub fn next_hint() {
  concert.stop()
  @practices[@current] = Practice { ..@practice, hint: Hint.all.get(Int(@hint) + 1) else :nothing }
}

pub fn hear_phrase() { stage.perform(:phrase, [Part { solo: @phrase }]) }

pub fn throw_dart() {
  solo = Solo(@setting, @throw)
  roster.audition(if @current is :song(song) { Entry { song, throw: @throw } } else { none })
  change_setup(@practice.throw, solo)
  stage.perform(:throw, [Part { solo }])
}
