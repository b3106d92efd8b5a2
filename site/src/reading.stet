// What the gauge says of a solo at one tick, and where its dart is then.
import ./register { Airspeed, Register }
import ./solo { Solo }
import ./vector { Vector }

// The next register up, and how much more airspeed would reach it.
pub data Shortfall { register: Register, airspeed: Airspeed }

pub data Reading {
  tick: Size,
  position: Vector,
  airspeed: Airspeed,
  register: Register,
  shortfall: Shortfall?,
}

pub fn Reading.new(sung: Solo, tick: Size) -> Reading {
  require tick < sung.notes.size
  claim result.tick == tick and identical(result.position, sung.path[tick].position)
  claim result.airspeed == solo.airspeed_of(sung.path[tick], sung.layout.wind)

  // It never disagrees with what's heard and drawn, or says that the dart is short of that.
  claim result.register == sung.notes[tick].register
  claim if result.shortfall is some(short) { short.airspeed > 0 }

  // That's the register for its speed, unless the whistle still holds one that it had reached.
  claim result.register == register_for(result.airspeed)
    or (tick > 0
      and result.register.is_above(register_for(result.airspeed))
      and not result.register.is_above(sung.notes[tick - 1].register)
      and result.airspeed >= result.register.holds_to)

  claim result.shortfall.map(short => (short.register, result.airspeed + short.airspeed))
    == next_crack(result.register)

  (airspeed, register) = (sung.airspeed_at(tick), sung.notes[tick].register)
  shortfall = Register.all.get(Int(register) + 1)
    .map(next => Shortfall { register: next, airspeed: next.jumps_at - airspeed })

  Reading { tick, position: sung.path[tick].position, airspeed, register, shortfall }
}

spec fn register_for(airspeed: Airspeed) -> Register {
  if airspeed >= 1450 { return :squeak }
  if airspeed >= 1050 { return :head }
  if airspeed >= 650 { :chest } else { :hum }
}

spec fn next_crack(register: Register) -> (Register, Int)? {
  match register {
    :hum => (Register.chest, 650)
    :chest => (Register.head, 1050)
    :head => (Register.squeak, 1450)
    :squeak => none
  }
}
