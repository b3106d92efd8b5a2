fn moving(airspeed: Airspeed, closing: i32 = 0) -> Motion {
  Motion { airspeed, closing, loudness: 50 }
}

test "the same airspeed sings lower on the way up than on the way down" {
  notes = sing([moving(600), moving(700), moving(600), moving(400)])
  expect notes.map(note => note.register) == [:hum, :chest, :chest, :hum]
}

test "coming closer is sharp, and going away is flat" {
  notes = sing([moving(1100, closing: 1000), moving(1100), moving(1100, closing: -500)])
  expect notes.map(note => note.cents) == [7900, 7700, 7600]
}

test "a route lists each stretch once, including a return to an earlier register" {
  notes = sing([moving(1100), moving(1000), moving(800), moving(800), moving(1500), moving(950)])
  expect route(notes) == [:head, :chest, :squeak, :head]
}

test "silence has no route" { expect route([]).is_empty() }

test "the stretches follow the route, and cover each note once" (notes: List<Note>) {
  expect stretches(notes).map(stretch => stretch.register) == route(notes)
  covered =
    stretches(notes).flat_map(stretch => List.filled(stretch.to - stretch.from, stretch.register))
  expect covered == notes.map(note => note.register)
}
