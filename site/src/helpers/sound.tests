// Notes to sing, a speaker to play them on, and measuring their pitch.
import math { tau }
import ../curve { Note }
import ../register { Register }
import ../speaker { Speaker, Track }

// A steady note that lasts for `ticks`.
pub fn held(register: Register, ticks: Size, bend: Int = 0) -> List<Note> {
  List.filled(ticks, Note { register, cents: i32(register.cents + bend) })
}

// This keeps the tracks that would be playing, and their gain.
pub data FakeSpeaker { playing: List<Track> = [], gain: F64 = 0.0 }

pub FakeSpeaker is Speaker {
  fn play(edit self, tracks: [Track], gain: F64) {
    @playing.extend(tracks)
    @gain = gain
  }

  fn hush(edit self) { @playing.clear() }
}

// The pitch in cents of the 20 ms around the middle of `tick`. It finds the frequency that the
// samples resonate with most, and so knows nothing of how they were made.
pub fn pitch_at(samples: [F32], tick: Int) -> Int {
  window = samples[tick * 480..(tick + 1) * 480]
  coarse = strongest(window, 6000, 8800, 25)
  strongest(window, coarse - 25, coarse + 25, 1)
}

fn strongest(window: [F32], low: Int, high: Int, step: Int) -> Int {
  candidates = List.filled_by((high - low) / step + 1, i => low + i * step)
  candidates.max_by(cents => resonance(window, cents).ordered_bits()) else low
}

fn resonance(window: [F32], cents: Int) -> F64 {
  radians = tau * 261.6256 * (F64(cents - 6000) / 1200.0).exp2() / 24_000.0
  var real = 0.0, imaginary = 0.0
  for i, sample in window {
    tapered = F64(sample) * (1.0 - (tau * F64(i) / F64(window.size)).cos())
    real += tapered * (radians * F64(i)).cos()
    imaginary += tapered * (radians * F64(i)).sin()
  }

  real.hypot(imaginary)
}
