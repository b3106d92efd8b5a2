// The pitch curve that a listener hears. The sound, the chart and the score are all made from it.
import ./register { Airspeed, Register }

// A flight and its curve both advance in ticks.
pub const ticks_per_second = 50

// The judge's claims count in ticks, and eight of them have to be 0.16 s.
claim 8 * 1000 / ticks_per_second == 160

// The pitch bends by a cent for each 5 cm/s toward the listener. That's the Doppler shift in air
// where sound travels at about 87 m/s, which makes a toy's speed easy to hear.
const closing_per_cent = 5

pub type Loudness = Int where 0 <= it <= 100

// How the dart is moving during one tick. `closing` is its speed toward the listener, in
// centimeters a second, and is negative when it's moving away.
pub data Motion { airspeed: Airspeed, closing: i32, loudness: Loudness, is_bounce: Bool = false }

// What the listener hears during one tick.
pub data Note { register: Register, cents: i32, loudness: Loudness = 100, is_bounce: Bool = false }

// How far the note is above its register's own pitch, in cents.
pub fn Note.bend(self) -> Int { Int(@cents) - @register.cents }

pub fn seconds(ticks: Int) -> F64 { F64(ticks) / F64(ticks_per_second) }

pub fn sing(motions: [Motion]) -> List<Note> {
  claim result.size == motions.size

  // Airspeed alone chooses the register, starting from the lowest.
  claim every i, note in result {
    note.register
      == (if i == 0 { Register.hum } else { result[i - 1].register }).at(motions[i].airspeed)
  }

  // Motion toward or away from the listener alone bends the pitch, by 20 cents for each m/s.
  claim every i, note in result { note.bend() == Int(motions[i].closing) / 5 }

  claim every i, note in result {
    note.loudness == motions[i].loudness and note.is_bounce == motions[i].is_bounce
  }

  var notes = List<Note>(), register = Register.hum
  for motion in motions {
    register = register.at(motion.airspeed)
    cents = i32(register.cents + Int(motion.closing) / closing_per_cent)
    notes.push(Note { register, cents, loudness: motion.loudness, is_bounce: motion.is_bounce })
  }

  notes
}

// The registers that the notes go through, in order.
pub fn route(notes: [Note]) -> List<Register> {
  claim result == route_of(notes)

  var registers = List<Register>()
  for i, note in notes {
    // So far, this is the route of the notes that have been read.
    invariant registers == route_of(notes[..i])
    invariant registers.last() == notes[..i].last()?.register

    if registers.last() != note.register { registers.push(note.register) }
  }

  registers
}

// A route has the first note's register, and then one more for each change of register.
pub spec fn route_of(notes: [Note]) -> [Register] {
  last = notes.last() else return []
  earlier = notes[..notes.size - 1]
  if earlier.last()?.register == last.register {
    route_of(earlier)
  } else {
    route_of(earlier) + [last.register]
  }
}

// A run of notes in one register, from the tick `from` up to but not including `to`.
pub data Stretch { register: Register, from: Size, to: Size }

pub fn stretches(notes: [Note]) -> List<Stretch> {
  // They run end to end over all of the notes, so the chart leaves none out and draws none twice.
  claim every i, stretch in result {
    stretch.from == (if i == 0 { 0 } else { result[i - 1].to })
      and stretch.from < stretch.to <= notes.size
  }

  claim (result.last()?.to else 0) == notes.size

  // Each has its notes' register, and a new one starts only at a crack.
  claim every stretch in result {
    every tick in stretch.from..stretch.to { notes[tick].register == stretch.register }
  }

  claim every i in 1..result.size { result[i].register != result[i - 1].register }

  var found = List<Stretch>()
  for tick, note in notes {
    if found.last()?.register == note.register {
      found[found.size - 1].to = tick + 1
    } else {
      found.push(Stretch { register: note.register, from: tick, to: tick + 1 })
    }
  }

  found
}

// The ticks at which the dart has just bounced.
pub fn bounces(notes: [Note]) -> List<Int> {
  var ticks = List<Int>()
  for tick, note in notes {
    if note.is_bounce { ticks.push(tick) }
  }

  ticks
}
