// The square, with everyone in it.
import math
import ./aiming
import ./awnings { Canopy, Rail }
import ./concert
import ./darts { Flier, FoamDart, Rings, Trail }
import ./figures { Listener, Thrower }
import ./game
import ./grip
import ./handles { Handles, Outline }
import ./hints { Hints }
import ./instructions { Instructions }
import ./layout { Span }
import ./markers { Markers }
import ./part { spans_at }
import ./picture { line_through, point }
import ./scenery { Scenery }
import ./square { Perch }
import ./stage
import ./throwing
import ./wind { Gusts, WindSign }

// How much of the coming flight is shown while aiming.
const previewed_ticks = 30

pub view Scene() {
  live spans: List<Span> = if concert.is_on {
    spans_at(stage.parts, stage.playhead)
  } else {
    game.layout.spans
  }

  <div
    class="scene"
    class.arranged={game.current == :workshop}
    class.held={grip.is_held}
    class.aiming={grip.is_aiming}
  >
    // All that lies over the picture is placed in this, which holds nothing else.
    <div class="picture">
      <svg
        viewBox="0 0 {picture.width} {picture.height}"
        role="img"
        aria-label="The square"
        on.pointerdown={grip.press(event)}
        on.pointermove={grip.drag(event)}
        on.pointerup={grip.release(event)}
        on.pointercancel={grip.lose(event)}
      >
        <Scenery/>
        for i, span in @spans key i { <Canopy span={span} sag={sag_of(span)}/> }
        if concert.is_on { <Concert/> } else { <Soloist/> }
        // These come last, so that a dart that only just misses one doesn't cut through it.
        for i, span in @spans key i { <Rail span={span}/> }
      </svg>
      <Markers/>
      if not concert.is_on {
        if game.current == :workshop { <Handles/> }
        if game.layout.wind != 0 { <WindSign wind={game.layout.wind}/> }
      }
    </div>
    if not concert.is_on and not game.has_thrown { <Instructions/> }
  </div>
}

fn sag_of(span: Span) -> F64 {
  sags = stage.fliers.filter_map(part => {
    index = try part.solo.layout.spans.find(span)
    part.solo.sag_at(index, part.progress(stage.playhead))
  })

  math.sum(sags).clamp(-0.6, 0.6)
}

view Concert() {
  for perch in Perch.all {
    if stage.parts.any(part => part.solo.layout.perch == perch) { <Thrower perch={perch}/> }
  }
  for i, part in stage.parts key i {
    dart = part.solo.dart_at(part.progress(stage.playhead))
    <Listener
      position={part.solo.throw.listener.position()}
      source={dart?.position else part.solo.layout.perch.hand()}
      size={if stage.parts.size > 4 { 0.55 } else { 0.8 }}
      opacity={if dart is none { 0.3 } else { 1.0 }}
    />
  }
  for i, part in stage.parts key i {
    <Trail solo={part.solo} playhead={part.progress(stage.playhead)} opacity="0.7"/>
  }
  for i, part in stage.parts key i {
    <Flier solo={part.solo} playhead={part.progress(stage.playhead)}/>
  }
}

view Soloist() {
  live flying = if game.is_flying { game.last?.dart_at(stage.playhead) } else { none }

  if game.layout.wind != 0 { <Gusts wind={game.layout.wind}/> }
  <Hints/>
  <Outline/>
  if game.last is some(solo) {
    if game.is_flying {
      <Rings solo={solo} playhead={stage.playhead}/>
      <Trail solo={solo} playhead={stage.playhead}/>
    } else {
      <Trail solo={solo} playhead={F64(solo.path.size)} opacity="0.75"/>
    }
  }
  <Listener
    position={throwing.throw.listener.position()}
    source={@flying?.position else game.layout.perch.hand()}
  />
  if not game.is_flying or grip.is_aiming { <Arrow/> }
  <Thrower perch={game.layout.perch}/>
  if game.is_flying and game.last is some(solo) { <Flier solo={solo} playhead={stage.playhead}/> }
}

// The aim, in the color of the register that the dart would leave the hand in.
view Arrow() {
  (dart, register) = (throwing.rehearsal.path[0], throwing.rehearsal.notes[0].register)
  tip = aiming.point_for(game.layout.perch, throwing.throw.aim)
  preview = throwing.rehearsal.path[..min(previewed_ticks, throwing.rehearsal.path.size)]

  <g class="arrow in-{register.name}">
    <polyline class="preview" points={line_through(preview)}/>
    <path class="shaft" d="M {point(dart.position)} L {point(tip)}"/>
    <g class="tip" transform="translate({point(tip)}) rotate({-dart.velocity.degrees().round()})">
      <circle r="13"/>
      <path d="M -5 -6 L 7 0 L -5 6 L -2 0 Z"/>
    </g>
  </g>
  <FoamDart dart={dart} register={register}/>
}
