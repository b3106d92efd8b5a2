// A throw, and the solo that it sings to its listener.
import json { Json }
import ./bounds { Bounds }
import ./curve { Loudness, Motion, Note }
import ./flight { Aim, Dart }
import ./layout { Layout }
import ./register { Airspeed, Register }
import ./square { Awning }
import ./vector { Vector }

// The listener is placed in tenths of a meter, and stays in sight.
pub type Across = Int where 10 <= it <= 230
pub const places_across = Bounds { low: 10, high: 230 }
claim every number: Int { places_across.has(number) == (Across.of(number) is not none) }

pub type Up = Int where 8 <= it <= 100
pub const places_up = Bounds { low: 8, high: 100 }
claim every number: Int { places_up.has(number) == (Up.of(number) is not none) }

pub data Spot is Json { across: Across, up: Up }

pub fn Spot.position(self) -> Vector { Vector { x: F64(@across), y: F64(@up) } / 10.0 }

pub fn Spot.nearest(point: Vector) -> Spot {
  Spot { across: places_across.nearest(point.x * 10.0), up: places_up.nearest(point.y * 10.0) }
}

// All that the player chooses.
pub data Throw is Json { aim: Aim, listener: Spot }

// A throw in a square, as it flies and sounds. `path` and `notes` both have an item for each tick.
pub type Solo {
  pub readonly layout: Layout,
  pub readonly throw: Throw,
  pub readonly path: List<Dart>,
  pub readonly notes: List<Note>,
}
  claim identical(@path, flight.fly(@layout.perch, @throw.aim, @layout.wind, @layout.awnings()))
  claim @notes.size == @path.size and @path.size >= 1
  // The dart's speed through the air chooses each register, starting from the lowest.
  claim every i, note in @notes {
    note.register == (if i == 0 { Register.hum } else { @notes[i - 1].register }).at(
      airspeed_of(@path[i], @layout.wind)
    )
  }
  // Its speed toward the listener bends the pitch, by a cent for each 5 cm/s.
  claim every i, note in @notes { note.bend() == closing_of(@path[i], @throw.listener) / 5 }
  claim every i, note in @notes { note.is_bounce == (@path[i].bounce is not none) }

// In centimeters a second. The wind is level.
pub spec fn airspeed_of(dart: Dart, wind: Int) -> Airspeed {
  air = dart.velocity - Vector { x: F64(wind), y: 0.0 }
  ((air.x * air.x + air.y * air.y).sqrt() * 100.0).round().to_int_clamped(0)
}

// In centimeters a second, toward a listener who's half a meter to one side of the dart's plane.
spec fn closing_of(dart: Dart, listener: Spot) -> Int {
  x = F64(listener.across) / 10.0 - dart.position.x
  y = F64(listener.up) / 10.0 - dart.position.y
  speed = (dart.velocity.x * x + dart.velocity.y * y) / (x * x + y * y).sqrt().hypot(0.5)
  (speed * 100.0).round().to_int_clamped(-100_000, 100_000)
}

pub fn Solo.new(layout: Layout, throw: Throw) -> Solo {
  claim identical(result.layout, layout) and result.throw == throw

  path = flight.fly(layout.perch, throw.aim, layout.wind, layout.awnings())
  listener = throw.listener.position()
  notes = curve.sing(path.map(dart => motion_of(dart, layout.wind, listener)))
  Solo { layout, throw, path, notes }
}

// Carrying the listener about can't spoil the registers that a player has got right.
pub proof fn listener_never_changes_register(first: Solo, second: Solo, tick: Size) {
  require first.layout.wind == second.layout.wind and identical(first.path, second.path)
  require tick < first.notes.size
  claim first.notes[tick].register == second.notes[tick].register

  if tick > 0 { listener_never_changes_register(first, second, tick - 1) }
}

// The very speed that chose that tick's register.
pub fn Solo.airspeed_at(self, tick: Size) -> Airspeed {
  motion_of(@path[tick], @layout.wind, @throw.listener.position()).airspeed
}

// How many of its notes have begun by `playhead`.
pub fn Solo.ticks_sung(self, playhead: F64) -> Int {
  (playhead.floor() + 1.0).to_int_clamped(0, @notes.size)
}

// The tick that's being sung at `playhead`, once the flight has begun.
pub fn Solo.tick_at(self, playhead: F64) -> Size { @ticks_sung(playhead) - 1 }

pub fn Solo.register_at(self, playhead: F64) -> Register { @notes[@tick_at(playhead)].register }

// The dart at `playhead`, which may be between two ticks. It's none before and after the flight.
pub fn Solo.dart_at(self, playhead: F64) -> Dart? {
  tick = try playhead.floor().to_int(0, @path.size - 1)
  next = @path.get(tick + 1) else return @path[tick]
  dart = @path[tick]
  Dart {
    ..dart,
    position: dart.position + (next.position - dart.position) * (playhead - F64(tick)),
  }
}

// `side` is 1 for the awning's top, and -1 for its underside.
pub data Hit { awning: Awning, side: F64 }

// What the dart has just bounced off at `tick`, if anything.
pub fn Solo.hit_at(self, tick: Size) -> Hit? {
  dart = @path[tick]
  awning = @layout.spans[try dart.bounce].awning()
  Hit { awning, side: if awning.clearance(dart.position) > 0.0 { 1.0 } else { -1.0 } }
}

// An awning wobbles for this many ticks after it's hit. That's only for show, and doesn't change
// the flight.
const wobble_ticks = 30

// How far the middle of an awning is pressed down at `playhead`, in meters. A hit from below
// presses it up.
pub fn Solo.sag_at(self, awning: Int, playhead: F64) -> F64 {
  now = playhead.floor().to_int_clamped(-1)
  for tick in reverse max(now - wobble_ticks + 1, 0)..min(now + 1, @path.size) {
    if @path[tick].bounce == awning and @hit_at(tick) is some(hit) {
      age = playhead - F64(tick)
      return 0.4 * hit.side * (1.0 - age / F64(wobble_ticks)).powi(2) * (age * 0.6).cos()
    }
  }

  0.0
}

// The listener has some size, in meters. So a dart that flies right through them slides quickly
// from sharp to flat, and nothing is divided by zero.
const ear_size = 0.5

fn motion_of(dart: Dart, wind: Int, listener: Vector) -> Motion {
  offset = listener - dart.position
  distance = offset.length().hypot(ear_size)
  airspeed = dart.through_air(wind).length()
  closing = dart.velocity.dot(offset) / distance
  Motion {
    airspeed: (airspeed * 100.0).round().to_int_clamped(0),
    closing: i32((closing * 100.0).round().to_int_clamped(-100_000, 100_000)),
    loudness: loudness_at(airspeed, distance),
    is_bounce: dart.bounce is not none,
  }
}

// Faster and nearer are louder, but the whole solo can always be heard.
fn loudness_at(airspeed: F64, distance: F64) -> Loudness {
  breath = min(0.55 + airspeed / 30.0, 1.0)
  nearness = 0.45 + 0.55 / (1.0 + distance / 5.0)
  (100.0 * breath * nearness).to_int_clamped(0, 100)
}
