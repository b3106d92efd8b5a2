import test_tabs { BrowserTab, css, open_tab, role, wait }
import ./flight { Aim }
import ./helpers/shown { gauge_at, place_of }
import ./helpers/sound { FakeSpeaker }
import ./helpers/squares { two_stalls, two_stalls_link }
import ./helpers/steps {
  choose_song, keep_as, open_with_boing_sung, set_up, throw_and_land, throw_and_wait,
}
import ./speaker { Speaker }

with test_tabs, Speaker = FakeSpeaker {}

// How far across the square the marker points, in meters.
fn marked_across(tab: BrowserTab) -> F64 { place_of(tab, css(".marker .pointer")).0 }

// Whether the marker's height is big enough to read, and wholly in the picture at its top.
fn is_legible(tab: BrowserTab) -> Bool {
  frame = tab.bounding_box(role(:img, "The square"))
  label = tab.bounding_box(css(".marker .height"))
  frame.x <= label.x
    and label.x + label.width <= frame.x + frame.width
    and frame.y <= label.y <= frame.y + 12.0
    and label.height >= 16.0
    and not tab.overflows_horizontally(css(".marker .height"))
}

test "a dart has a marker just while it's above the picture" {
  tab = open_tab("/")
  set_up(tab, 70, 170, 185, 80)
  tab.click("Throw")
  wait(500ms)
  expect tab.count(css(".marker")) == 0
  wait(500ms)
  expect tab.texts(css(".in-chest .height")) == ["13 m"] and marked_across(tab).is_near(7.5, 0.15)
  wait(1s)
  expect tab.texts(css(".in-hum .height")) == ["17 m"] and marked_across(tab).is_near(12.3, 0.15)
  wait(1500ms)
  expect tab.count(css(".marker")) == 0 and tab.is_visible("Listening…")
  wait(3s)
  expect tab.count(css(".marker")) == 0
}

test "the end of Downstairs is marked for a throw and for the choir, but never for the phrase" {
  set_time_limit(120s)
  tab = open_tab("/")
  tab.resize(each(320, 1280), 700)
  choose_song(tab, "Downstairs")
  tab.click("Hear the phrase")
  always(() => tab.count(css(".marker")) == 0, () => wait(4s))

  set_up(tab, 13, 117, 135, 90)
  for button in ["Throw", "Together"] {
    tab.click(button)
    wait(3s)
    expect tab.texts(css(".in-hum .height")) == ["12 m"] and marked_across(tab).is_near(23.7, 0.15)
    expect is_legible(tab)
    wait(200ms)
    expect tab.count(css(".marker")) == 0
  }
}

test "in a round, each dart's marker waits its turn" {
  tab = open_tab("/")
  choose_song(tab, "Downstairs")
  for across in [135, 136] {
    set_up(tab, 13, 117, across, 90)
    throw_and_wait(tab)
  }

  // This throw's last moment has a marker of its own, which would come back as the choir stops.
  expect tab.texts(css(".in-hum .height")) == ["12 m"]
  tab.type("Moment", "0")
  tab.click("Together")
  wait(3s)
  expect tab.count(css(".marker")) == 2
  tab.click("In a round")
  wait(3s)
  expect tab.count(css(".marker")) == 1
  wait(600ms)
  expect tab.count(css(".marker")) == 1
  tab.click("Stop the choir")
  expect tab.count(css(".marker")) == 0
}

test "on a phone, a marker can be read from side to side, and is clear of the wind's sign" {
  set_time_limit(120s)
  tab = open_tab("/")
  tab.resize(320, 568)
  choose_song(tab, "There and Back")
  set_up(tab, 60, 180, 185, 80)
  tab.click("Throw")
  wait(300ms)
  var places = List<F64>()
  while tab.count(css(".marker")) == 1 {
    expect is_legible(tab)
    expect not tab.bounding_box(css(".height")).overlaps(tab.bounding_box(css(".wind")))
    places.push(marked_across(tab))
    wait(100ms)
  }

  expect places[0] > 19.0 and places[places.size - 1] < 1.0
}

// Where the middle of the dot is, in meters across and up.
fn dotted(tab: BrowserTab) -> (F64, F64) {
  (across, up) = place_of(tab, css(".moment-dot"))
  (across.round_to(1), up.round_to(1))
}

test "a dot marks the moment that's looked back at, and is on the awning at a bounce" {
  tab = open_with_boing_sung()
  tab.resize(each(390, 1280), 720)
  set_up(tab, 60, 150, 60, 90)

  // Boing ends at the square's very edge.
  (frame, dot) = (tab.bounding_box(css(".scene")), tab.bounding_box(css(".moment-dot")))
  expect (dot.x + dot.width).is_near(frame.x + frame.width, 0.1)
  tab.type("Moment", "0")
  expect dotted(tab) == (1.9, 6.6) and tab.count(css(".moment-dot.in-chest")) == 1

  // The first awning falls from (4.8, 3.3) to (8.2, 2.5).
  tab.type("Moment", "32")
  expect dotted(tab) == (6.8, 2.8) and tab.count(css(".moment-dot.in-head")) == 1
  expect tab.count(css(".marker")) == 0
}

// A page that Back restores hears late of a song that was kept and thrown in meanwhile, and so has
// both that throw and the first instructions. A test's Back reloads, so this copies the song in.
fn open_with_instructions_after(angle: Int, speed: Int) -> BrowserTab {
  meanwhile = open_tab(two_stalls_link, browser: "meanwhile")
  keep_as(meanwhile, "Mine")
  set_up(meanwhile, angle, speed, 120, 60)
  throw_and_land(meanwhile)
  tab = open_tab("/")
  for key in meanwhile.stored_keys(:local).sorted_by(key => key.starts_with("kept/")) {
    tab.store(:local, key, meanwhile.stored(:local, key))
  }

  choose_song(tab, "Mine")
  expect tab.is_visible(css(".instructions"))
  tab
}

test "on a phone, the dot is on the trail while the first instructions are showing" {
  set_time_limit(120s)
  tab = open_with_instructions_after(0, 50)
  tab.resize(390, 844)
  tab.type("Moment", "58")
  expect dotted(tab) == (7.5, 2.0)
}

test "in any window, with the instructions or without, each moment is marked where the dart was" {
  set_time_limit(240s)
  aim = Aim { angle: 65, speed: 125 }
  path = flight.fly(two_stalls.perch, aim, two_stalls.wind, two_stalls.awnings())
  tab = open_with_instructions_after(aim.angle, aim.speed)
  if each(false, true) { throw_and_land(tab) }
  var markers = 0
  for (width, height) in [(320, 568), (667, 331), (800, 900), (861, 700), (1280, 720)] {
    tab.resize(width, height)

    // The dot stops 7 px short of the top, so that it's whole.
    highest = 12.0 - 7.0 * 24.0 / tab.bounding_box(role(:img, "The square")).width
    for tick in 0..path.size by 30 {
      tab.type("Moment", "{tick}")
      place = path[tick].position
      if place.y > 12.0 {
        expect marked_across(tab).is_near(place.x, 0.05) and is_legible(tab)
        label = tab.bounding_box(css(".height"))
        expect not tab.bounding_boxes(css(".instructions, .wind")).any(box => box.overlaps(label))
        markers += 1
      } else {
        (across, up) = dotted(tab)
        expect across.is_near(place.x, 0.06) and up.is_near(min(place.y, highest), 0.06)
      }
    }
  }

  expect markers >= 5
}

test "on a phone, a moment above the picture has a marker in place of the dot" {
  tab = open_tab("/")
  tab.resize(390, 800)
  set_up(tab, 85, 180, 185, 80)
  throw_and_wait(tab)
  expect gauge_at(tab, 2.0) == "2.00 s, 1.86 m/s, Hum, 4.64 m/s short of Chest"
  expect tab.texts(css(".in-hum .height")) == ["20 m"] and marked_across(tab).is_near(4.9, 0.05)
  expect is_legible(tab) and tab.count(css(".moment-dot")) == 0
  expect not tab.overflows_horizontally(css("html"))
  tab.click("Hear the phrase")
  expect tab.count(css(".marker")) == 0
}
