// How the dart flies. Nothing here is random, so the same throw always gives the same flight.
import json { Json }
import ./bounds { Bounds }
import ./curve { ticks_per_second }
import ./square { Awning, Perch }
import ./vector { Vector }

// The whistle runs out of breath after six seconds.
const most_ticks = 6 * ticks_per_second

const tick = 1.0 / F64(ticks_per_second)

// Foam is floaty, so this is less than the real thing.
const gravity = Vector { y: -7.0 }
const drag = 0.012

// An awning gives back this share of the speed that hits it, and its top adds a kick in m/s.
const springiness = 0.85
const kick = 3.0

// In degrees above the level.
pub type Angle = Int where -80 <= it <= 85
pub const angles = Bounds { low: -80, high: 85 }
claim every number: Int { angles.has(number) == (Angle.of(number) is not none) }

// In tenths of a meter a second.
pub type Speed = Int where 30 <= it <= 180
pub const speeds = Bounds { low: 30, high: 180 }
claim every number: Int { speeds.has(number) == (Speed.of(number) is not none) }

pub data Aim is Json { angle: Angle, speed: Speed }

// The dart at one tick. `bounce` is the index of the awning that it has just hit, if any.
pub data Dart { position: Vector, velocity: Vector, bounce: Int? = none }

pub fn launch(perch: Perch, aim: Aim) -> Dart {
  forward = Vector.toward(F64(aim.angle)) * (F64(aim.speed) / 10.0)
  Dart { position: perch.hand(), velocity: Vector { x: forward.x * perch.facing, y: forward.y } }
}

// The dart's velocity through the air, which is what the whistle feels.
pub fn Dart.through_air(self, wind: Int) -> Vector { @velocity - Vector { x: F64(wind) } }

// The dart at each tick, until it lands, leaves the square or runs out of breath. The wind is in
// meters a second toward the right.
pub fn fly(perch: Perch, aim: Aim, wind: Int, awnings: [Awning]) -> List<Dart> {
  claim 1 <= result.size <= 6 * ticks_per_second

  // It starts at the thrower's hand, and no note is sung from under the ground or outside the
  // square.
  claim identical(result[0], launch(perch, aim))
  claim result[0].position.x == perch.x and result[0].position.y == perch.y
  claim every dart in result { dart.position.y > 0.0 and 0.0 <= dart.position.x <= 24.0 }

  // No step goes through an awning.
  claim every i in 1..result.size {
    is_clear(awnings, result[i - 1].position, result[i].position)
  }

  var dart = launch(perch, aim)
  var path: List<Dart> = [dart]
  while path.size < most_ticks {
    invariant identical(dart, path[path.size - 1])
    invariant every i in 1..path.size { is_clear(awnings, path[i - 1].position, path[i].position) }

    dart = dart.advanced(wind, awnings)
    if not dart.is_in_play() { break }
    path.push(dart)
  }

  path
}

fn Dart.is_in_play(self) -> Bool { @position.y > 0.0 and 0.0 <= @position.x <= square.width }

fn Dart.advanced(self, wind: Int, awnings: [Awning]) -> Dart {
  claim is_clear(awnings, @position, result.position)

  air = @through_air(wind)
  velocity = @velocity + (gravity - air * (drag * air.length())) * tick
  step = velocity * tick

  // Awnings are at least a meter apart, which is more than one step, so it can meet at most one.
  for index, awning in awnings {
    fraction = awning.crossing(@position, @position + step) else continue

    // Stopping just short keeps the dart on the side that it came from. If it's already so near
    // that rounding would carry it across, it stays where it is.
    stop = @position + step * (fraction * 0.9)
    return Dart {
      position: if is_clear(awnings, @position, stop) { stop } else { @position },
      velocity: rebound(velocity, awning),
      bounce: index,
    }
  }

  Dart { position: @position + step, velocity }
}

fn is_clear(awnings: [Awning], from: Vector, to: Vector) -> Bool {
  awnings.all(awning => awning.crossing(from, to) is none)
}

fn rebound(velocity: Vector, awning: Awning) -> Vector {
  normal = awning.normal()
  outward = velocity.dot(normal)
  push = if outward < 0.0 { kick } else { 0.0 }
  velocity + normal * (push - outward * (1.0 + springiness))
}
