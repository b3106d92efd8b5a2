import test_tabs { BrowserTab, css, open_tab, wait }
import ./dare { Dare }
import ./flight { Aim }
import ./helpers/sound { FakeSpeaker }
import ./helpers/squares { Sketch, build }
import ./helpers/steps { choose_song, set_up, throw_and_land }
import ./solo { Spot, Throw }
import ./speaker { Speaker }
import ./vector { Vector }

with test_tabs, Speaker = FakeSpeaker {}

// Where each burst is, in meters, and the way that it points.
fn bursts(tab: BrowserTab) -> List<(Vector, Vector)> {
  List.filled_by(tab.count(css(".burst")), i => {
    transform = tab.attribute(css(":nth-child({i + 1} of .burst)"), "transform") else ""
    words = transform.replace("(", " ").replace(")", " ").split(' ').list()
    [across, down, turn] = words.filter_map(word => word.to_float()) else panic("it's placed")
    (Vector { x: across / 40.0, y: 12.0 - down / 40.0 }, Vector.toward(-turn))
  })
}

test "the first throw has no burst, and one that hits the awning's underside has one there" {
  tab = open_tab("/")
  throw_and_land(tab)
  expect tab.count(css(".trail")) == 1 and bursts(tab).is_empty()
  set_up(tab, 25, 100, 185, 80)
  throw_and_land(tab)
  [(place, way)] = bursts(tab) else panic("it bounces once")
  expect (place.x.round_to(1), place.y.round_to(1)) == (5.3, 3.2) and way.y < -0.9
}

test "Boing's burst is on top of the awning, and comes as the dart gets there" {
  tab = open_tab("/")
  choose_song(tab, "Boing")
  set_up(tab, -26, 91, 130, 40)
  tab.click("Throw")
  wait(630ms)
  expect bursts(tab).is_empty()
  wait(29ms)
  [(place, way)] = bursts(tab) else panic("it bounces once")
  expect (place.x.round_to(1), place.y.round_to(1)) == (6.8, 2.8) and way.y > 0.9
}

test "in any square, there's a burst just where the dart is knocked, pointing the same way" {
  set_time_limit(120s)
  var seen = 0
  for seed in 0..12 {
    square = build(Sketch { perch: :barrel, wind: 0, seed: u32(seed), tries: 60 })
    throw = Throw {
      aim: Aim { angle: 5 * seed, speed: 140 },
      listener: Spot { across: 99, up: 99 },
    }

    sent = Dare.in_layout(square, throw)
    tab = open_tab("/?dare={dare.write(sent)}")
    set_up(tab, throw.aim.angle, 140, 99, 99)
    throw_and_land(tab)

    (path, drawn) = (sent.phrase().path, bursts(tab))
    ticks = List.filled_by(path.size, i => i).filter(i => path[i].bounce is not none)
    expect drawn.size == ticks.size
    for i, tick in ticks {
      knock = path[tick].velocity - path[tick - 1].velocity
      expect (drawn[i].0 - path[tick].position).length() < 0.01
      expect drawn[i].1.dot(knock) > 0.9 * knock.length()
    }

    seen += drawn.size
    tab.close()
  }

  expect seen >= 12
}
