// How loud each voice of a performance is played.
import ./speaker { Track }
import ./synth

// Voices that aren't in step add up by their power, so this keeps a choir about as loud as a solo.
pub fn usual_gain(tracks: [Track]) -> F64 { 1.0 / F64(max(tracks.size, 1)).sqrt() }

// Kept songs can all be alike, and then they add up in full, which is too much for the speaker's
// limiter. This keeps them within full scale, and leaves it just their echoes.
pub fn safe_gain(tracks: [Track]) -> F64 {
  min(usual_gain(tracks), 1.0 / max(peak_of(tracks), 1.0))
}

// The most that they could add up to at any moment, however they're panned.
fn peak_of(tracks: [Track]) -> F64 {
  var sums = List<F64>(), peak = 0.0
  for track in tracks {
    start = (track.delay * F64(synth.sample_rate)).round().to_int_clamped(0)
    sums.grow_by(max(start + track.samples.size - sums.size, 0), 0.0)
    for i, sample in track.samples {
      sums[start + i] += F64(sample).abs()
      peak = max(peak, sums[start + i])
    }
  }

  peak
}
