import ./helpers/squares { Sketch, build }
import ./solo { Throw }
import ./songs { Song }

fn read(sung: Solo, tick: Size) -> (Int, Register, Shortfall?) {
  reading = Reading(sung, tick)
  (reading.airspeed, reading.register, reading.shortfall)
}

fn short_of(register: Register, airspeed: Airspeed) -> Shortfall? {
  Shortfall { register, airspeed }
}

test "a dart is short of a register until the very tick that it cracks" {
  sung = Solo(Song.first_flight.layout(), songs.first_throw)
  expect read(sung, 62) == (641, Register.hum, short_of(:chest, 9))
  expect read(sung, 63) == (650, Register.chest, short_of(:head, 400))
}

test "a wind from behind takes away from the airspeed" {
  expect read(Song.there_and_back.phrase(), 0) == (531, Register.hum, short_of(:chest, 119))
}

test "a slowing dart is read in the register that it still holds" {
  sung = Song.first_flight.phrase()
  expect read(sung, 20) == (1380, Register.squeak, none)
  expect read(sung, 27) == (1300, Register.squeak, none)
  expect read(sung, 28) == (1289, Register.head, short_of(:squeak, 161))
  expect read(sung, 70) == (1013, Register.head, short_of(:squeak, 437))
}

test "the airspeed is how fast the dart has just moved through the air" (
  sketch: Sketch,
  throw: Throw,
) {
  sung = Solo(build(sketch), throw)
  for tick in 1..sung.path.size {
    if sung.notes[tick].is_bounce { continue }
    step = sung.path[tick].position - sung.path[tick - 1].position
    meters = (step.x - F64(sketch.wind) * 0.02).hypot(step.y)
    expect F64(Reading(sung, tick).airspeed).is_near(100.0 * meters / 0.02, 0.501)
  }
}
