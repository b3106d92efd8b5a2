import ./helpers/squares { Sketch, build }
import ./layout { Layout, Span }

const usual = layout.usual().awnings()

type Wind = Int where -6 <= it <= 6

test "the dart leaves the hand at the angle and speed of the aim, the way the thrower faces" {
  aim = Aim { angle: 30, speed: 100 }
  rightward = launch(:balcony, aim).velocity
  expect rightward.x.is_near(8.66, 0.01) and rightward.y.is_near(5.0, 0.01)
  leftward = launch(:tower, aim).velocity
  expect leftward.x.is_near(-8.66, 0.01) and leftward.y.is_near(5.0, 0.01)
}

test "a level toss lands about when and where a falling thing would" {
  // With no air, it would fall 2.2 m in 0.79 s, and go 2.4 m along.
  path = fly(:barrel, Aim { angle: 0, speed: 30 }, 0, usual)
  expect path.size == 40
  expect path[39].position.x.is_near(2.2 + 2.3, 0.05)
}

test "a headwind adds to the airspeed, and shortens the throw" {
  aim = Aim { angle: 0, speed: 50 }
  expect launch(:barrel, aim).through_air(-3).length() == 8.0
  calm = fly(:barrel, aim, 0, usual)
  windy = fly(:barrel, aim, -3, usual)
  expect windy[30].position.x < calm[30].position.x - 0.05
}

test "the top of an awning adds a kick, and its underside doesn't" {
  level = usual[1]
  expect rebound(Vector { x: 2.0, y: -10.0 }, level) == Vector { x: 2.0, y: 11.5 }
  expect rebound(Vector { x: 2.0, y: 10.0 }, level) == Vector { x: 2.0, y: -8.5 }
}

test "a dart that falls on an awning bounces off that one" {
  path = fly(:balcony, Aim { angle: 0, speed: 90 }, 0, usual)
  expect path.filter_map(dart => dart.bounce).first() == 1
}

// This takes the sides from cross products, so that it shares nothing with Awning.crossing.
fn side(from: Vector, to: Vector, point: Vector) -> F64 {
  (to.x - from.x) * (point.y - from.y) - (to.y - from.y) * (point.x - from.x)
}

fn goes_through(awning: Awning, from: Vector, to: Vector) -> Bool {
  side(awning.left, awning.right, from) * side(awning.left, awning.right, to) < 0.0
    and side(from, to, awning.left) * side(from, to, awning.right) < 0.0
}

test "no dart goes through an awning or the ground" (perch: Perch, wind: Wind, aim: Aim) {
  path = fly(perch, aim, wind, usual)
  for i in 1..path.size {
    (from, to) = (path[i - 1].position, path[i].position)
    expect to.y > 0.0 and (to - from).length() < 0.5
    expect not usual.any(awning => goes_through(awning, from, to))
  }
}

test "a dart meets only its own square's awnings" {
  aim = Aim { angle: 0, speed: 90 }
  expect fly(:balcony, aim, 0, []).all(dart => dart.bounce is none)
  alone = fly(:balcony, aim, 0, [usual[1]])
  expect alone.filter_map(dart => dart.bounce) == [0]
}

// A step is shorter than the least gap between two awnings, which is what `advanced` relies on.
fn expect_no_way_through(built: Layout, aim: Aim) {
  awnings = built.awnings()
  path = fly(built.perch, aim, built.wind, awnings)
  for i in 1..path.size {
    (from, to) = (path[i - 1].position, path[i].position)
    expect (to - from).length() < 0.6
    expect not awnings.any(awning => goes_through(awning, from, to))
  }
}

test "no dart goes through an awning in a square that's built at random" (
  sketch: Sketch,
  aims: List<Aim>,
) {
  for aim in aims { expect_no_way_through(build(sketch), aim) }
}

test "no dart goes through an awning where they're as close as they can be" {
  set_time_limit(120s)
  shelves = List.filled_by(6, i => Span(35, 10 + 10 * i, 85, 10 + 10 * i))
  ramps = List.filled_by(6, i => Span(35 + 15 * i, 10, 85 + 15 * i, 60))
  chutes = List.filled_by(6, i => Span(35 + 15 * i, 65, 85 + 15 * i, 15))
  funnel: List<Span> = [Span(130, 80, 180, 30), Span(190, 30, 235, 75), Span(160, 20, 210, 20)]
  tunnel =
    List.filled_by(6, i => Span(35 + i / 2 * 60, 17 + i % 2 * 10, 85 + i / 2 * 60, 17 + i % 2 * 10))
  spans = each(shelves, ramps, chutes, funnel, tunnel)
  built = Layout { perch: each(Perch.all), wind: each(-4, 4), spans }
  for angle in -80..=85 by 3 {
    for speed in 30..=180 by 10 { expect_no_way_through(built, Aim { angle, speed }) }
  }
}

test "a dart that's a hair above an awning isn't rounded through it" {
  awning = Span(60, 20, 100, 43).awning()
  var tried = 0
  for i in 1..1000 {
    position = awning.left + (awning.right - awning.left) * (F64(i) / 1000.0)
    if awning.clearance(position) <= 0.0 { continue }
    tried += 1
    dart = Dart { position, velocity: Vector { x: 3.0, y: -8.0 } }
    expect awning.clearance(dart.advanced(0, [awning]).advanced(0, [awning]).position) > 0.0
  }

  expect tried > 100
}
