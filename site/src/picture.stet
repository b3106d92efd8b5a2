// The square's picture has its own units, with y pointing down. This converts to and from them.
import ./square
import ./vector { Vector }

pub const per_meter = 40.0
pub const width = square.width * per_meter
pub const ground = square.height * per_meter
pub const height = ground + 20.0

pub fn x(position: Vector) -> F64 { (position.x * per_meter).round_to(1) }
pub fn y(position: Vector) -> F64 { (ground - position.y * per_meter).round_to(1) }

pub fn point(position: Vector) -> Text { "{x(position)} {y(position)}" }
