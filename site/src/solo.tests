import ./songs { Song }
import ./square { Perch }

const balcony = Layout { ..layout.usual(), perch: :balcony }
const level = Aim { angle: 0, speed: 120 }

fn heard_from(across: Across, up: Up) -> Solo {
  Solo(balcony, Throw { aim: level, listener: Spot { across, up } })
}

test "12 m/s straight at the listener is 240 cents sharp" {
  note = heard_from(230, 66).notes[0]
  expect note.register == :head and note.cents == 7700 + 240
}

test "a dart that passes the listener slides from sharp to flat" {
  notes = heard_from(60, 50).notes
  expect notes[0].bend() > 200 and notes[40].bend() < -180
}

test "a dart that crosses the listener's line of sight isn't bent" {
  expect heard_from(19, 10).notes[0].bend() == 0
}

test "a headwind raises the register, and doesn't bend the pitch" {
  throw = Throw { aim: level, listener: Spot { across: 230, up: 66 } }
  note = Solo(Layout { ..balcony, wind: -3 }, throw).notes[0]
  expect note.register == :squeak and note.bend() == 240
}

test "a listener at the thrower's hand hears a plain note" {
  expect heard_from(19, 66).notes[0].bend() == 0
}

test "moving the listener never changes the registers" (perch: Perch, throw: Throw, other: Spot) {
  first = Solo(Layout { ..balcony, perch }, throw)
  second = Solo(Layout { ..balcony, perch }, Throw { ..throw, listener: other })
  expect first.notes.map(note => note.register) == second.notes.map(note => note.register)
}

test "a point outside the square puts the listener at its edge" {
  expect Spot.nearest(Vector { x: -5.0, y: 40.0 }) == Spot { across: 10, up: 100 }
  expect Spot.nearest(Vector { x: 12.26, y: 3.01 }) == Spot { across: 123, up: 30 }
}

test "between ticks the dart is between its places, and it's nowhere before or after its flight" {
  solo = heard_from(100, 50)
  halfway = (solo.path[3].position + solo.path[4].position) / 2.0
  expect ((solo.dart_at(3.5)?.position else Vector {}) - halfway).length() < 0.001
  expect solo.dart_at(-0.5) is none and solo.dart_at(F64(solo.path.size)) is none
  expect [-0.5, 0.0, 3.5, 999.0].map(at => solo.ticks_sung(at)) == [0, 1, 4, solo.notes.size]
}

// These two go by where the dart is drawn from tick to tick, and not by the velocity that it holds.
test "the pitch bends by how fast the dart is seen to near the listener" (
  song: Song,
  throw: Throw,
) {
  solo = Solo(song.layout(), throw)
  distances = solo.path.map(dart => (throw.listener.position() - dart.position).length())
  for tick in 1..solo.path.size {
    // A bounce cuts a step short, and close by, the listener's size softens the bend.
    if solo.notes[tick].is_bounce or distances[tick] < 5.0 { continue }
    nearing = (distances[tick - 1] - distances[tick]) * 50.0

    // The step's direction from the listener turns a little as it's taken, which is worth 16 cents
    // at the most.
    expect F64(solo.notes[tick].bend()).is_near(20.0 * nearing, 20.0)
  }
}

test "a register is only sung at speeds that it can be seen to fly at" (song: Song, throw: Throw) {
  solo = Solo(song.layout(), throw)
  for tick in 1..solo.path.size {
    if solo.notes[tick].is_bounce { continue }
    step = (solo.path[tick].position - solo.path[tick - 1].position) * 50.0
    (slowest, fastest) = match solo.notes[tick].register {
      :hum => (0.0, 6.5)
      :chest => (5.0, 10.5)
      :head => (9.0, 14.5)
      :squeak => (13.0, 99.0)
    }

    expect slowest - 0.01 <= (step.x - F64(song.wind)).hypot(step.y) <= fastest
  }
}

test "a nearer listener hears it louder" {
  expect heard_from(30, 66).notes[0].loudness > heard_from(230, 66).notes[0].loudness + 20
}

test "an awning that's hit from below bulges upward" {
  solo = Song.headwind.phrase()
  tick = solo.path.find_where(dart => dart.bounce == 3) else panic("it hits the high awning")
  expect solo.path[tick].position.y < 6.2 + 0.7 and solo.path[tick - 1].velocity.y > 0.0
  expect solo.sag_at(3, F64(tick)) < 0.0
}

test "an awning gives way in the direction that the dart was going" (song: Song, throw: Throw) {
  solo = Solo(song.layout(), throw)
  for tick, dart in solo.path {
    index = dart.bounce else continue

    // The rail gives the dart a push, and the cloth is pushed the other way.
    pushed_up = dart.velocity.dot(layout.usual().awnings()[index].normal()) > 0.0
    expect (solo.sag_at(index, F64(tick)) > 0.0) == pushed_up
  }
}
