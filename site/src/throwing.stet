// The throw that's being set up, by the sliders or by a drag, and making it.
import ./choir { Entry }
import ./concert
import ./flight { Aim }
import ./game
import ./part { Part }
import ./repertoire
import ./roster
import ./solo { Solo, Spot, Throw }
import ./stage

// A drag works on a draft of the throw, which is only settled on when it's let go.
var draft: Throw? = none

pub live throw = @draft else game.settled_throw

// The solo that it would sing.
pub live rehearsal = Solo(game.layout, @throw)

// Whether the last throw's aim is still set up, with the listener somewhere else.
pub live has_moved_listener = game.last is some(solo)
  and solo.throw.aim == @throw.aim
  and solo.throw.listener != @throw.listener

pub fn set_aim(aim: Aim) { set_up(Throw { ..@throw, aim }) }
pub fn place_listener(listener: Spot) { set_up(Throw { ..@throw, listener }) }

// The choir has the square while it sings, and gives way as soon as the player wants it back.
fn set_up(choice: Throw) {
  concert.stop()
  if @draft is none { settle_on(choice) } else { @draft = choice }
}

pub fn begin_draft() { @draft = @throw }
pub fn drop_draft() { @draft = none }

pub fn keep_draft() {
  choice = @draft.take() else return
  if choice != game.settled_throw { settle_on(choice) }
}

fn settle_on(choice: Throw) {
  repertoire.catch_up()
  game.settle_on(choice)
}

pub fn throw_dart() {
  repertoire.catch_up()
  roster.audition(game.current.id().map(song => Entry { song, throw: @throw }))
  solo = game.make_throw(@throw)
  stage.perform(:throw, [Part { solo }])
}
