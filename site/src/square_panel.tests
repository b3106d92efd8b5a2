import test_tabs { css, open_tab, wait }
import ./helpers/shown { chosen, drawn_awnings, readings, refusals, score, untouched, voices }
import ./helpers/sound { FakeSpeaker }
import ./helpers/squares { on_balcony, two_stalls, two_stalls_drawn, two_stalls_throw, usual_drawn }
import ./helpers/steps {
  choose_song, move_awning, open_with_one_stall, open_with_two_stalls, open_workshop, set_up,
  throw_and_wait,
}
import ./solo { Solo }
import ./speaker { Speaker }

with test_tabs, Speaker = FakeSpeaker {}

test "the workshop starts in the usual square, with no phrase, score or hint" {
  tab = open_tab("/")
  expect tab.is_visible("Hint")
    and tab.is_visible("Hear the phrase")
    and not tab.is_visible("Perch")
  tab.click("Write a song")
  expect drawn_awnings(tab) == usual_drawn and readings(tab) == untouched
  expect tab.value("Perch") == "barrel" and tab.value("Wind") == "0"
  expect not tab.is_visible("Hint") and tab.count(css(".phrase, .wanted")) == 0
  tab.press("h")
  expect Speaker.playing.is_empty()

  // In First Flight, this is a full match.
  set_up(tab, 41, 166, 90, 70)
  throw_and_wait(tab)
  expect tab.texts(css(".sung .chip")) == ["Squeak", "Head"]
  expect tab.count(css(".trail")) == 1 and tab.count(css("g.solo polyline")) == 2
  expect score(tab) is none and voices(tab) == "0 voices"
}

test "the keyboard can get back to the songs from the workshop" {
  tab = open_workshop()
  tab.press_in("Write a song", "shift+tab")
  tab.press("enter")
  expect chosen(tab) == "First Flight"
}

test "changing the square clears the last throw, even in mid-air, and leaves the songs alone" {
  tab = open_workshop()
  tab.click("Throw")
  wait(each(200ms, 6s))
  if each(true, false) {
    tab.type("Perch", "the tower")
  } else {
    tab.type("Wind", "4 m/s to the left")
  }

  expect tab.count(css(".trail, g.solo polyline, .playhead")) == 0 and Speaker.playing.is_empty()
  tab.reload()
  expect chosen(tab) == "The workshop" and tab.count(css(".trail")) == 0
  choose_song(tab, "Boing")
  expect tab.attribute(css(".thrower"), "transform") == on_balcony and tab.count(css(".wind")) == 0
}

test "a button brings back the usual square, and keeps a throw that was made in that" {
  tab = open_workshop()
  tab.type("Perch", "the balcony")
  tab.type("Wind", "2 m/s to the right")
  tab.type("Angle", "10")
  tab.click("The usual square")
  expect tab.value("Perch") == "barrel" and tab.value("Wind") == "0" and readings(tab)[0] == "10°"
  throw_and_wait(tab)
  tab.click("The usual square")
  expect tab.count(css(".trail")) == 1
}

test "another tab's workshop leaves this one alone, and a reload shows the later change whole" {
  (first, second) = (open_workshop(), open_workshop())
  first.type("Perch", "the tower")
  throw_and_wait(first)
  second.type("Wind", "1 m/s to the left")
  wait(1s)
  expect first.value("Perch") == "tower" and first.value("Wind") == "0"
  first.reload()
  expect first.value("Perch") == "barrel" and first.value("Wind") == "-1"
  expect first.count(css(".trail")) == 0
}

test "a workshop whose square can't be read starts as new" {
  tab = open_workshop()
  tab.type("Perch", "the tower")
  tab.type("Angle", "10")
  throw_and_wait(tab)
  text = tab.stored(:local, "setup/workshop") else panic("the workshop has a setup")
  (sound, damaged) = each((`"up":69`, `"up":90`), ("square", "squire"), (`"wind":0,`, ""))
  tab.store(:local, "setup/workshop", text.replace(sound, damaged))
  tab.reload()
  expect drawn_awnings(tab) == usual_drawn and tab.value("Perch") == "barrel"
  expect readings(tab) == untouched and tab.count(css(".trail")) == 0
}

test "a throw bounces off the writer's own awnings, and a reload brings it all back" {
  set_time_limit(120s)
  path = Solo(two_stalls, two_stalls_throw).path
  ticks = [0, 1].filter_map(awning => path.find_where(dart => dart.bounce == awning))
  expect ticks.map(tick => (F64(tick) / 50.0).to_fixed(1)) == ["1.2", "3.6"] and path.size == 300

  tab = open_with_two_stalls()
  trail = tab.attribute(css(".trail .in-head polyline"), "points")
  if each(false, true) { tab.reload() }
  expect tab.texts(css(".sung .chip")) == ["Hum", "Chest", "Hum", "Chest", "Head", "Chest"]
  expect score(tab) is none and voices(tab) == "0 voices"
  expect drawn_awnings(tab) == two_stalls_drawn and tab.value("Wind") == "2"
  expect tab.texts(css(".ends")) == ["(6.0, 2.0) to (10.0, 2.0)", "(18.0, 3.0) to (22.0, 5.0)"]
  expect readings(tab) == ["0°", "5.0 m/s", "12.0 m", "6.0 m"]
  expect tab.attribute(css(".trail .in-head polyline"), "points") == trail
  tab.click("Dare a friend")
  expect (tab.copied() else "").ends_with("=balcony_2_60-20-100-20_180-30-220-50.0.50.120.60")
  tab.type("Wind", "3 m/s to the right")
  expect tab.count(css(".sung .chip")) == 0 and tab.is_disabled("Keep as a song")
  throw_and_wait(tab)
  expect tab.is_enabled("Keep as a song")
}

test "an awning may be put just at a limit" {
  tab = open_with_one_stall()
  tab.click("Add an awning")
  (left, right, drawn) = each(
    ((6.0, 3.0), (10.0, 3.0), "6.0 3.0 10.0 3.0"),
    ((10.6, 2.8), (14.0, 2.8), "10.6 2.8 14.0 2.8"),
    ((12.0, 2.0), (14.0, 4.0), "12.0 2.0 14.0 4.0"),
  )

  move_awning(tab, 2, left, right)
  expect drawn_awnings(tab) == ["6.0 2.0 10.0 2.0", drawn] and refusals(tab) == []
}

test "an awning that breaks a limit is refused with the reason, and the last throw stays" {
  set_time_limit(120s)
  tab = open_with_one_stall()
  tab.click("Add an awning")
  throw_and_wait(tab)
  before = drawn_awnings(tab)
  (left, right, reason) = each(
    ((6.0, 2.9), (10.0, 2.9), "That's too close. Awnings have to be 1.0 m apart."),
    ((10.5, 2.8), (14.0, 2.8), "That's too close. Awnings have to be 1.0 m apart."),
    ((7.0, 1.0), (10.0, 4.0), "That crosses another awning."),
    ((12.0, 2.0), (14.0, 4.1), "That's too steep. An awning slopes 45° at most."),
    ((12.0, 2.0), (13.9, 2.0), "That's too short. An awning spans at least 2.0 m across."),
    ((12.0, 2.0), (1e30, 2.0), "An awning's ends have to be 3.5 to 23.5 m across."),
  )

  move_awning(tab, 2, left, right)
  expect refusals(tab) == [reason]
  tab.click("Cancel")
  expect drawn_awnings(tab) == before and tab.count(css(".trail")) == 1
}

test "there may be six awnings, or none" {
  tab = open_workshop()
  tab.click("Add an awning")
  expect drawn_awnings(tab).size == 6 and refusals(tab) == []
  tab.click("Add an awning")
  expect drawn_awnings(tab).size == 6
  expect refusals(tab) == ["A square has room for six awnings at most."]
  for _ in 0..6 { tab.click("Remove awning 1") }
  expect refusals(tab) == []
  tab.reload()
  expect drawn_awnings(tab) == []
  tab.click("The usual square")
  expect drawn_awnings(tab) == usual_drawn
}
