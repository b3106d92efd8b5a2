// Moving an awning in the square itself, by a drag or a key.
import ./game
import ./grasp { Grasp }
import ./layout { Fault, Span }
import ./vector { Vector }

// Where a dragged awning would go, and why it can't. Nothing changes until it's let go.
pub data Proposal { index: Size, span: Span, fault: Fault? }

pub var proposal: Proposal? = none

// Why the last move was refused.
var refused: Fault? = none

pub live fault = if @proposal is some(it) { it.fault } else { @refused }

// `way` is from where it was taken hold of, in meters.
pub fn propose(held: Grasp, way: Vector) {
  span = held.handle.move(game.layout.spans[held.index], way)
  var found: Fault? = none
  _ = game.layout.with_span_at(held.index, span) catch it { found = it }
  @proposal = Proposal { index: held.index, span, fault: found }
}

pub fn settle() {
  move = @proposal.take() else return
  @refused = none
  game.rebuild(game.layout.with_span_at(move.index, move.span) catch it { return refuse(it) })
}

pub fn call_off() {
  @proposal = none
  @refused = none
}

action refuse(reason: Fault) {
  restart if running

  @refused = reason
  await sleep(8s)
  @refused = none
}
