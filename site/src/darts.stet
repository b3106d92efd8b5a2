// The dart, the trail that it leaves and the rings of sound that spread from it.
import ./curve
import ./flight { Dart }
import ./picture { line_through, point, x, y }
import ./register { Register }
import ./solo { Solo }

// Rings leave every few ticks, and spread only a little faster than a dart flies. So they can be
// seen to crowd ahead of it, which is why it sounds sharp there.
const ticks_between_rings = 3
const ring_ticks = 16
const ring_growth = 15.0

pub view FoamDart(dart: Dart, register: Register) {
  <g
    class="dart in-{register.name}"
    transform="translate({point(dart.position)}) rotate({-dart.velocity.degrees().round()}) translate(6 0)"
  >
    <path class="fins" d="M -8 0 L -22 -8 L -19 0 L -22 8 Z"/>
    <path class="body" d="M -12 0 Q -2 -9 8 -4.5 Q 14 0 8 4.5 Q -2 9 -12 0 Z"/>
    <path class="holes" d="M -1 0 h 0.1 M 4.5 0 h 0.1"/>
  </g>
}

// The solo's path up to `playhead`, colored by register, with a dot at each crack and a burst at
// each bounce.
pub view Trail(solo: Solo, playhead: F64, ...g) {
  live sung = solo.ticks_sung(playhead)

  <g class="trail" ...>
    for stretch in curve.stretches(solo.notes) key stretch.from {
      if stretch.from >= @sung { continue }
      start = solo.path[stretch.from].position

      // Each stretch runs on to the start of the next, so that there's no gap.
      end = min(stretch.to + 1, @sung)
      <g class="in-{stretch.register.name}">
        <polyline points={line_through(solo.path[stretch.from..end])}/>
        if stretch.from > 0 { <circle cx={x(start)} cy={y(start)} r="5"/> }
      </g>
    }
    for tick in curve.bounces(solo.notes) {
      if tick < @sung { <Burst solo={solo} tick={tick}/> }
    }
  </g>
}

// It's on the side that was hit. Without it, a glancing bounce would look like a near miss.
view Burst(solo: Solo, tick: Int) {
  hit = solo.hit_at(tick) else return
  away = hit.awning.normal() * hit.side

  <path
    class="burst"
    transform="translate({point(solo.path[tick].position)}) rotate({-away.degrees().round()})"
    d="M 8 0 H 26 M 7 5 L 20 15 M 7 -5 L 20 -15"
  />
}

// The dart in the air, if it is at `playhead`.
pub view Flier(solo: Solo, playhead: F64) {
  dart = solo.dart_at(playhead) else return

  <FoamDart dart={dart} register={solo.register_at(playhead)}/>
}

pub view Rings(solo: Solo, playhead: F64) {
  now = playhead.floor().to_int_clamped(0)

  for tick in max(now - ring_ticks + 1, 0)..min(now + 1, solo.path.size) {
    if tick % ticks_between_rings != 0 { continue }
    age = playhead - F64(tick)
    <circle
      class="ring in-{solo.notes[tick].register.name}"
      cx={x(solo.path[tick].position)}
      cy={y(solo.path[tick].position)}
      r={age * ring_growth}
      opacity={(1.0 - age / F64(ring_ticks)).powi(2) * 0.6}
    />
  }
}
