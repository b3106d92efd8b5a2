// Aiming by pointing: the dart is thrown toward the point, and harder the further off that is.
import ./flight { Aim }
import ./square { Perch }
import ./vector { Vector }

// The point is where the dart would be after this many seconds, if nothing slowed or pulled it.
const lead = 0.5

pub fn aim_at(perch: Perch, point: Vector) -> Aim {
  offset = point - perch.hand()
  forward = Vector { x: offset.x * perch.facing, y: offset.y }
  Aim {
    angle: flight.angles.nearest(forward.degrees()),
    speed: flight.speeds.nearest(forward.length() / lead * 10.0),
  }
}

pub fn point_for(perch: Perch, aim: Aim) -> Vector {
  perch.hand() + flight.launch(perch, aim).velocity * lead
}
