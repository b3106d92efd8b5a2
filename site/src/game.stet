// The piece that's being practiced, and where the player has got to with it and with the others.
import router
import ./concert
import ./curve { Note }
import ./dare
import ./judging { Verdict }
import ./layout { Layout }
import ./library
import ./memory
import ./part { Part }
import ./piece { Piece }
import ./practice { Practice }
import ./solo { Solo, Throw }
import ./stage

// The dare that the page was opened with, if any.
pub var linked = dare.read(router.query("dare") else "").map(it => Piece.dare(it, 1))

// These are recalled only as the page opens, so another tab never moves them.
pub var current =
  @linked else memory.recall_choice(remembered_pieces()) else Piece.song(:first_flight)

var set_aside = Map.of(remembered_pieces(), it => (it, memory.recall(it)))
var open = practice_of(@current)

pub var has_thrown = @set_aside.any((_, other) => other.last is not none)

pub live phrase = @current.phrase()
pub live layout = @open.layout
pub live settled_throw = @open.throw
pub live last = @open.last
pub live moment = @open.moment
pub live hint = @open.hint

pub live is_flying = stage.show == :throw

pub live verdict: Verdict? = if @phrase is some(wanted) and @last is some(solo) {
  judging.judge(wanted.notes, solo.notes)
} else {
  none
}

// As much of the last solo as has been sung so far.
pub live notes_sung = sung_so_far()

fn sung_so_far() -> List<Note> {
  solo = @last else return []
  if not @is_flying { return solo.notes }
  solo.notes[..solo.ticks_sung(stage.playhead)]
}

fn remembered_pieces() -> List<Piece> { piece.songs_in(library.book) + [Piece.workshop] }

fn practice_of(other: Piece) -> Practice { @set_aside.get(other) else Practice(other.layout()) }

// Each piece carries on where it was left, but at the end of its last throw.
pub fn choose(choice: Piece) {
  if choice == @current { return }
  stage.stop()
  @open.look_at(none)
  @set_aside[@current] = @open
  @open = practice_of(choice)
  @current = choice
  memory.remember_choice(choice)
}

// This is for a song that has appeared since the page opened.
pub fn recall(song: Piece) { @set_aside[song] = memory.recall(song) }

// The practice goes on under another name, and nothing else changes.
pub fn carry_on_as(successor: Piece) { @current = successor }

pub fn settle_on(throw: Throw) {
  @open.set_up(throw)
  memory.remember(@current, @open)
}

pub fn make_throw(throw: Throw) -> Solo {
  solo = @open.make_throw(throw)
  @has_thrown = true
  memory.remember(@current, @open)
  solo
}

// The last throw goes, even in mid-air.
pub fn rebuild(square: Layout) {
  if @current != :workshop or square == @layout { return }
  stage.stop()
  @open.rebuild(square)
  memory.remember(@current, @open)
}

pub fn look_at(tick: Size) { @open.look_at(tick) }

pub fn next_hint() {
  concert.stop()
  @open.next_hint()
}

pub fn hear_phrase() {
  if @phrase is some(solo) { stage.perform(:phrase, [Part { solo }]) }
}
