import ./helpers/sound { held, pitch_at }
import ./solo { Solo, Throw }
import ./songs { Song }

test "a steady note sounds at its pitch, in each register" {
  (register, bend) = (each(Register.all), each(-200, 0, 230))
  samples = render(held(register, 6, bend: bend))
  expect (pitch_at(samples, 3) - register.cents - bend).abs() <= 5
}

test "each phrase's sound follows its curve, to within 10 cents" {
  notes = each(Song.all).phrase().notes
  samples = render(notes)
  for tick in 1..notes.size - 1 by 3 {
    (note, next) = (notes[tick], notes[tick + 1])

    // The pitch is measured halfway to the next note, unless it's about to jump.
    jumps = next.register != note.register or next.is_bounce
    expected = if jumps { note.cents } else { (note.cents + next.cents) / 2 }
    expect (pitch_at(samples, tick) - expected).abs() <= 10
  }
}

test "a crack jumps to its new pitch without sliding" {
  samples = render(held(:chest, 5) + held(:squeak, 5))
  expect (pitch_at(samples, 4) - 7200).abs() <= 10 and (pitch_at(samples, 5) - 8100).abs() <= 10
}

test "a solo can be heard, never clips, and starts and ends in silence" (song: Song, throw: Throw) {
  samples = render(Solo(song.layout(), throw).notes)
  expect samples.all(sample => sample.abs() < 1.0) and samples.any(sample => sample.abs() > 0.08)
  expect samples[0].abs() < 0.01 and samples[samples.size - 1].abs() < 0.01
}

fn loudest(samples: [F32], tick: Int) -> F64 {
  F64(samples[tick * 480..(tick + 1) * 480].max_by(it => F64(it).abs().ordered_bits()) else 0.0)
    .abs()
}

test "a note that's half as loud has half the amplitude" {
  full = held(:head, 9)
  half = full.map(note => Note { ..note, loudness: 50 })
  expect (loudest(render(half), 6) / loudest(render(full), 6)).is_near(0.5, 0.01)
}

test "a bounce thumps at its own tick" {
  var notes = held(:hum, 9).map(note => Note { ..note, loudness: 0 })
  notes[4].is_bounce = true
  expect loudest(render(notes), 3) == 0.0 and loudest(render(notes), 4) > 0.2
}
