// The awnings, and the stalls that hold them up.
import ./layout { Span }
import ./picture { point, x, y }
import ./square { Awning }
import ./vector { Vector }

// An awning that's higher than this is fixed to a wall, and has no stall.
const tallest_stall = 3.5

// The line that darts bounce on. They can miss it by a hair on either side, so it's thin, and it
// doesn't wobble.
pub view Rail(span: Span) {
  awning = span.awning()
  line = "M {point(awning.left)} L {point(awning.right)}"

  <g class="rail">
    <path d={line}/>
    <path class="red" d={line} pathLength="11"/>
  </g>
}

// The rest of an awning, which darts fly in front of. `sag` is how far the middle of its cloth is
// pressed in, in meters.
pub view Canopy(span: Span, sag: F64) {
  awning = span.awning()
  middle = (awning.left + awning.right) / 2.0 - awning.normal() * (2.0 * sag)
  cloth = "M {point(awning.left)} Q {point(middle)} {point(awning.right)}"

  <g class="awning">
    if max(awning.left.y, awning.right.y) <= tallest_stall {
      <Stall awning={awning}/>
    } else {
      <Brackets awning={awning}/>
    }
    // The cloth hangs below the rail. Both are eleven stripes long.
    <g transform="translate(0 3)">
      <path class="cloth" d={cloth}/>
      <path class="stripes" d={cloth} pathLength="11"/>
    </g>
    <g transform="translate(0 6)">
      <path class="scallops" d={cloth} pathLength="11"/>
      <path class="scallops red" d={cloth} pathLength="11"/>
    </g>
  </g>
}

view Stall(awning: Awning) {
  (left, right) = (x(awning.left) + 7.0, x(awning.right) - 7.0)
  counter = picture.ground - 32.0

  <path
    class="poles"
    d="M {left} {y(awning.left) + 6.0} V {picture.ground} M {right} {y(awning.right) + 6.0} V {picture.ground}"
  />
  <path class="fruit" d="M {left + 14.0} {counter - 3.0} H {right - 10.0}"/>
  <path class="fruit plums" d="M {left + 20.0} {counter - 9.0} H {right - 16.0}"/>
  <rect class="counter" x={left} y={counter} width={right - left} height="32"/>
}

view Brackets(awning: Awning) {
  foot = (awning.left + awning.right) / 2.0 - Vector { y: 1.3 }
  inset = (awning.right - awning.left) * 0.12

  <path
    class="poles"
    transform="translate(0 2)"
    d="M {point(awning.left + inset)} L {point(foot)} L {point(awning.right - inset)}"
  />
}
