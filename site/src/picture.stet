// The square's picture has its own units, with y pointing down. This converts meters to them, and
// a pointer's pixels back to meters.
import ./flight { Dart }
import ./square
import ./vector { Vector }

pub const per_meter = 40.0
pub const width = square.width * per_meter
pub const ground = square.height * per_meter
pub const height = ground + 20.0

// The balloon and its basket fit in a circle of this radius, which is this far above the listener.
// Both are in meters.
pub const balloon_reach = 1.3
pub const balloon_rise = 0.65

pub fn x(position: Vector) -> F64 { (position.x * per_meter).round_to(1) }
pub fn y(position: Vector) -> F64 { (ground - position.y * per_meter).round_to(1) }

pub fn point(position: Vector) -> Text { "{x(position)} {y(position)}" }

pub fn line_through(path: [Dart]) -> Text { path.map(dart => point(dart.position)).join(" ") }

// The event has to be the picture's own, which has the size that it's drawn at.
pub fn meters_per_pixel(event: PointerEvent) -> F64 { square.width / max(event.width, 1.0) }

pub fn position_of(event: PointerEvent) -> Vector {
  scale = meters_per_pixel(event)
  Vector { x: event.x * scale, y: square.height - event.y * scale }
}
