// The whistle's sound, worked out sample by sample from its pitch curve. There's no vibrato or
// detuning, so the pitch that's heard is the pitch that's scored.
import math { tau }
import ./curve { Note, ticks_per_second }
import ./register { Register }

pub const sample_rate = 24_000
pub const samples_per_tick = sample_rate / ticks_per_second

// The strength of the second and third harmonics, and of the breath. The low registers are reedy,
// and the high ones are thin and airy.
data Timbre { second: F64, third: F64, breath: F64 }

table timbre_of(register: Register) -> Timbre {
  :hum    => Timbre { second: 0.4, third: 0.2, breath: 0.6 }
  :chest  => Timbre { second: 0.25, third: 0.12, breath: 0.8 }
  :head   => Timbre { second: 0.12, third: 0.03, breath: 1.1 }
  :squeak => Timbre { second: 0.03, third: 0.06, breath: 1.5 }
}

// This leaves room for the harmonics, the breath and a thump on top of the loudest note.
const volume = 0.34
const thump_hertz = 95.0

// The A above middle C is 6900 cents, and 440 Hz.
fn hertz(cents: Int) -> F64 { 440.0 * (F64(cents - 6900) / 1200.0).exp2() }

// What carries over from one sample to the next. The phases are in turns. `crack` and `thump` are
// set to 1 by a change of register and by a bounce, and die away.
type Voice {
  phase: F64 = 0.0,
  level: F64 = 0.0,
  crack: F64 = 0.0,
  thump: F64 = 0.0,
  thump_phase: F64 = 0.0,
  flutter: F64 = 0.0,
  seed: Int = 1,
}

pub fn render(notes: [Note]) -> List<F32> {
  // At the rate that it's played at, the sound lasts exactly as long as the curve.
  claim result.size * ticks_per_second == notes.size * sample_rate

  var voice = Voice {}, samples = List<F32>()
  for tick, note in notes {
    if tick > 0 and notes[tick - 1].register != note.register { voice.crack = 1.0 }
    if note.is_bounce { voice.thump = 1.0 }
    samples.append(voice.sing(note, notes.get(tick + 1)))
  }

  samples
}

// The pitch slides from one note to the next, but it jumps at a crack or a bounce.
fn glides(note: Note, next: Note) -> Bool { next.register == note.register and not next.is_bounce }

// One tick of sound. The last one fades out, so as not to click.
fn Voice.sing(edit self, note: Note, next: Note?) -> List<F32> {
  claim result.size == samples_per_tick

  from = hertz(note.cents)
  to = if next is some(after) and glides(note, after) { hertz(after.cents) } else { from }
  (timbre, level) = (timbre_of(note.register), F64(note.loudness) / 100.0)

  var samples = List<F32>()
  for i in 0..samples_per_tick {
    along = F64(i) / F64(samples_per_tick)
    fade = if next is none { 1.0 - along } else { 1.0 }
    sound = @whistle(from + (to - from) * along, level, timbre) + @drum()
    samples.push(F32(sound * fade * volume))
  }

  samples
}

fn Voice.whistle(edit self, frequency: F64, level: F64, timbre: Timbre) -> F64 {
  @phase = (@phase + frequency / F64(sample_rate)).floor_mod(1.0)
  @level += (level - @level) * 0.004
  @crack *= 0.998
  hiss = @noise()
  @flutter += (hiss - @flutter) * 0.02

  // The cosines of twice and three times an angle are polynomials in its own.
  wave = (@phase * tau).cos()
  tone = wave * (1.0 + @flutter * timbre.breath)
    + timbre.second * (2.0 * wave * wave - 1.0)
    + timbre.third * wave * (4.0 * wave * wave - 3.0)

  // At a crack, the tone gives way to a puff of air for a moment.
  @level * (tone * (1.0 - 0.5 * @crack) + hiss * (0.012 * timbre.breath + 0.25 * @crack))
}

fn Voice.drum(edit self) -> F64 {
  if @thump < 0.001 {
    @thump_phase = 0.0
    return 0.0
  }

  @thump *= 0.9993
  @thump_phase += thump_hertz * (1.0 + @thump) / F64(sample_rate)
  0.8 * @thump * (@thump_phase * tau).sin()
}

// White noise from -1 to 1, by Park and Miller's generator.
fn Voice.noise(edit self) -> F64 {
  @seed = @seed * 16_807 % 2_147_483_647
  F64(@seed) / 1_073_741_824.0 - 1.0
}
