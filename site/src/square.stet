// The market square, seen from the side: its size, its awnings and the places to throw from.
import ./vector { Vector }

pub const width = 24.0
pub const height = 12.0

// An awning's rail, which is the line that darts bounce on, in meters.
pub data Awning { left: Vector, right: Vector }

pub fn Awning.length(self) -> F64 { (@right - @left).length() }

// The direction straight out from the top of the rail, with a length of 1.
pub fn Awning.normal(self) -> Vector { (@right - @left).turned() / @length() }

// How far above the rail a point is, or below it if that's negative.
pub fn Awning.clearance(self, point: Vector) -> F64 { (point - @left).dot(@normal()) }

// If the way from `from` to `to` meets the rail, this is how far along it does, from 0 to 1.
pub fn Awning.crossing(self, from: Vector, to: Vector) -> F64? {
  (before, after) = (@clearance(from), @clearance(to))
  if (before > 0.0) == (after > 0.0) { return none }
  fraction = before / (before - after)
  x = from.x + (to.x - from.x) * fraction
  if @left.x <= x <= @right.x { fraction } else { none }
}

// `x` and `y` are where the dart leaves the hand, and `facing` is 1 for right and -1 for left.
pub table Perch | label: Str    | x: F64 | y: F64 | facing: F64 {
  balcony       | "the balcony" | 1.9    | 6.6    | 1.0
  barrel        | "the barrel"  | 2.2    | 2.2    | 1.0
  tower         | "the tower"   | 22.0   | 9.4    | -1.0
}

pub fn Perch.hand(self) -> Vector { Vector { x: @x, y: @y } }
