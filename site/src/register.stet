// The whistle's four registers, and the airspeeds at which it cracks from one to another.

// In centimeters a second.
pub type Airspeed = Int where it >= 0

// A pitch is in cents, of which a semitone has 100, and middle C is 6000. The four are near the
// second to fifth harmonics of one pipe, so together they make a chord of F major.
//
// The whistle cracks up into a register at `jumps_at`, and stays until it's slower than
// `holds_to`.
pub table Register | label: Str | note: Str | cents: Int | jumps_at: Int | holds_to: Int {
  hum              | "Hum"      | "F4"      | 6500       | 0             | 0
  chest            | "Chest"    | "C5"      | 7200       | 650           | 500
  head             | "Head"     | "F5"      | 7700       | 1050          | 900
  squeak           | "Squeak"   | "A5"      | 8100       | 1450          | 1300
}

// The whistle drops back at a lower speed than it jumped.
claim every register: Register { register == :hum or register.holds_to < register.jumps_at }

// There are four, and these are the speeds that the player is told.
claim Register.all.map(register => (register.jumps_at, register.holds_to))
  == [(0, 0), (650, 500), (1050, 900), (1450, 1300)]

// A higher register has a higher note, and takes more speed both to reach and to hold.
claim every low: Register {
  every high: Register {
    if high.is_above(low) { low.cents < high.cents and low.jumps_at < high.holds_to }
  }
}

pub fn Register.is_above(self, other: Register) -> Bool { Int(self) > Int(other) }

// The register that a whistle in this one goes to at `airspeed`. A hard bounce can skip one.
pub fn Register.at(self, airspeed: Airspeed) -> Register {
  // It reaches a higher register exactly when it's fast enough to jump there.
  claim every other: Register {
    if other.is_above(self) { other.is_above(result) == (airspeed < other.jumps_at) }
  }

  // It falls below a register that it had reached exactly when it's too slow to hold it.
  claim every other: Register {
    if not other.is_above(self) { other.is_above(result) == (airspeed < other.holds_to) }
  }

  if @can_sing(:squeak, airspeed) { return :squeak }
  if @can_sing(:head, airspeed) { return :head }
  if @can_sing(:chest, airspeed) { return :chest }
  :hum
}

fn Register.can_sing(self, other: Register, airspeed: Airspeed) -> Bool {
  airspeed >= (if other.is_above(self) { other.jumps_at } else { other.holds_to })
}

// A speed that wavers by less than 1.5 m/s can't make the whistle flutter: once it has cracked one
// way, it doesn't crack back.
pub proof fn never_flutters(before: Register, first: Airspeed, second: Airspeed) {
  require (first - second).abs() < 150

  spec cracked = before.at(first)
  claim if cracked.is_above(before) { not cracked.is_above(cracked.at(second)) }
  claim if before.is_above(cracked) { not cracked.at(second).is_above(cracked) }
}
