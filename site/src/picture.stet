// The square's picture has its own units, with y pointing down. This converts to and from them.
import ./flight { Dart }
import ./square
import ./vector { Vector }

pub const per_meter = 40.0
pub const width = square.width * per_meter
pub const ground = square.height * per_meter
pub const height = ground + 20.0

// The balloon and its basket fit in a circle of this radius, which is this far above the listener.
// Both are in meters.
pub const balloon_reach = 1.3
pub const balloon_rise = 0.65

pub fn x(position: Vector) -> F64 { (position.x * per_meter).round_to(1) }
pub fn y(position: Vector) -> F64 { (ground - position.y * per_meter).round_to(1) }

pub fn point(position: Vector) -> Text { "{x(position)} {y(position)}" }

pub fn line_through(path: [Dart]) -> Text { path.map(dart => point(dart.position)).join(" ") }
