// The square, with everyone in it.
import ./aiming
import ./awnings { Canopy }
import ./darts { Flier, FoamDart, Rings, Trail }
import ./figures { Listener, Thrower }
import ./game
import ./grip
import ./guides { Gusts, Hints, Instructions, WindSign }
import ./picture { line_through, point }
import ./scenery { Scenery }
import ./square
import ./stage

// How much of the coming flight is shown while aiming.
const previewed_ticks = 30

pub view Scene() {
  <div class="scene" class.held={grip.is_held} class.aiming={grip.is_aiming}>
    <svg
      viewBox="0 0 {picture.width} {picture.height}"
      role="img"
      aria-label="The square"
      on.pointerdown={grip.press(event)}
      on.pointermove={grip.drag(event)}
      on.pointerup={grip.release(event)}
      on.pointercancel={grip.lose(event)}
    >
      <Scenery/>
      for i, awning in square.awnings key i { <Canopy awning={awning} sag={sag_of(i)}/> }
      <Practice/>
    </svg>
    if game.song.wind != 0 { <WindSign wind={game.song.wind}/> }
    if not game.has_thrown { <Instructions/> }
  </div>
}

fn sag_of(awning: Int) -> F64 {
  solo = game.last else return 0.0
  if game.is_flying { solo.sag_at(awning, stage.playhead) } else { 0.0 }
}

view Practice() {
  live flying = if game.is_flying { game.last?.dart_at(stage.playhead) } else { none }

  if game.song.wind != 0 { <Gusts wind={game.song.wind}/> }
  <Hints/>
  if game.last is some(solo) {
    if game.is_flying {
      <Rings solo={solo} playhead={stage.playhead}/>
      <Trail solo={solo} tick={stage.playhead.to_int_clamped(0)}/>
    } else {
      <Trail solo={solo} tick={solo.path.size} opacity="0.75"/>
    }
  }
  <Listener
    position={game.throw.listener.position()}
    source={@flying?.position else game.song.perch.hand()}
  />
  if not game.is_flying or grip.is_aiming { <Arrow/> }
  <Thrower perch={game.song.perch}/>
  if game.is_flying and game.last is some(solo) { <Flier solo={solo} playhead={stage.playhead}/> }
}

// The aim, in the color of the register that the dart would leave the hand in.
view Arrow() {
  (dart, register) = (game.rehearsal.path[0], game.rehearsal.notes[0].register)
  tip = aiming.point_for(game.song.perch, game.throw.aim)
  preview = game.rehearsal.path[..min(previewed_ticks, game.rehearsal.path.size)]

  <g class="arrow in-{register.name}">
    <polyline class="preview" points={line_through(preview)}/>
    <path class="shaft" d="M {point(dart.position)} L {point(tip)}"/>
    <g class="tip" transform="translate({point(tip)}) rotate({-dart.velocity.degrees().round()})">
      <circle r="13"/>
      <path d="M -5 -6 L 7 0 L -5 6 L -2 0 Z"/>
    </g>
  </g>
  <FoamDart dart={dart} register={register}/>
}
