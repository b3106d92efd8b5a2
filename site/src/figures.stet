// The thrower and the listener.
import ./picture { per_meter, point }
import ./square { Perch }
import ./vector { Vector }

// Drawn with the throwing hand at the origin.
pub view Thrower(perch: Perch) {
  <g class="thrower" transform="translate({point(perch.hand())}) scale({perch.facing} 1)">
    <path class="legs" d="M -20 26 l -4 16 M -15 26 l 5 16"/>
    <path class="coat" d="M -27 29 l 4 -23 h 11 l 4 23 Z"/>
    <path class="arm" d="M -15 10 l 10 -2 L 0 1 M -21 10 l -8 9"/>
    <circle class="skin" cx="-17" cy="-2" r="8"/>
    <path class="cap" d="M -25.5 -3 a 8.5 8.5 0 0 1 16.5 -3 l 5 2 Z"/>
    <circle class="eye" cx="-13" cy="-1" r="1.1"/>
  </g>
}

// The listener rides a small balloon, with their head at `position` and their ear trumpet turned
// to `source`.
pub view Listener(position: Vector, source: Vector, size: F64 = 1.0, ...g) {
  <g class="listener" transform="translate({point(position)}) scale({size})" ...>
    <circle
      class="reach"
      cy={-picture.balloon_rise * per_meter}
      r={picture.balloon_reach * per_meter}
    />
    <path class="ropes" d="M -11 8 L -13 -28 M 11 8 L 13 -28"/>
    <path class="balloon" d="M -8 -22 C -42 -48 -26 -76 0 -76 S 42 -48 8 -22 Z"/>
    <path class="gore" d="M -3 -22 C -16 -48 -11 -76 0 -76 S 16 -48 3 -22 Z"/>
    <circle class="skin" r="8"/>
    <path
      class="hair"
      d="M -8 -1 a 8 8 0 0 1 16 0 q -8 -5 -16 0 M -4 -10 a 4 4 0 1 1 8 0 a 4 4 0 1 1 -8 0"
    />
    <path class="smile" d="M -3 3 q 3 3 6 0 M -3 0 h 0.1 M 3 0 h 0.1"/>
    <path class="basket" d="M -13 8 h 26 l -3 16 h -20 Z"/>
    <path
      class="trumpet"
      transform="rotate({-(source - position).degrees().round()})"
      d="M 7 -1 Q 22 -2 28 -9 V 9 Q 22 2 7 1 Z"
    />
  </g>
}
