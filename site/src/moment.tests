import test_tabs { BrowserTab, css, open_blank_tab, open_tab, wait }
import ./helpers/shown { boing_end, boing_start, chosen, gauge, gauge_at, score, voices }
import ./helpers/sound { FakeSpeaker }
import ./helpers/steps {
  choose_song, open_with_boing_sung, open_with_kept_song, open_with_two_stalls, set_up,
  throw_and_land, throw_and_wait,
}
import ./helpers/stored { key_of, storage_of }
import ./speaker { Speaker }

with test_tabs, Speaker = FakeSpeaker {}

// Whether there's a slider. The line and the dot have to come and go with it.
fn can_look_back(tab: BrowserTab) -> Bool {
  sliders = tab.count(css("[aria-label=Moment]"))
  expect tab.count(css(".moment-line")) == sliders and tab.count(css(".moment-dot")) == sliders
  sliders == 1
}

test "Boing can be looked back at, from the hand to either side of its bounce" {
  tab = open_with_boing_sung()
  expect score(tab) == "100% match" and gauge(tab) == boing_end
  expect gauge_at(tab, 0.0) == boing_start and tab.count(css(".gauge.in-chest")) == 1
  expect tab.attribute("Moment", "aria-valuetext") == boing_start
  expect gauge_at(tab, 0.62) == "0.62 s, 10.95 m/s, Head, 3.55 m/s short of Squeak"
  tab.press_in("Moment", "right")
  expect gauge(tab) == "0.64 s, 12.30 m/s, Head, 2.20 m/s short of Squeak"
}

test "a crack is seen to a hair, and Squeak is short of nothing" {
  tab = open_tab("/")
  throw_and_wait(tab)
  expect score(tab) == "No match"
  expect gauge_at(tab, 1.24) == "1.24 s, 6.41 m/s, Hum, 0.09 m/s short of Chest"
  expect gauge_at(tab, 1.26) == "1.26 s, 6.50 m/s, Chest, 4.00 m/s short of Head"
  set_up(tab, 41, 166, 185, 80)
  throw_and_wait(tab)
  expect gauge_at(tab, 0.0) == "0.00 s, 16.60 m/s, Squeak"
}

test "with the wind behind it, the dart's airspeed is less than it was thrown at" {
  tab = open_tab("/")
  choose_song(tab, "There and Back")
  set_up(tab, -17, 90, 115, 80)
  throw_and_wait(tab)
  expect gauge_at(tab, 0.0) == "0.00 s, 5.31 m/s, Hum, 1.19 m/s short of Chest"
  expect gauge_at(tab, 1.0) == "1.00 s, 10.01 m/s, Chest, 0.49 m/s short of Head"
}

test "looking back reads the throw that was made, and plays and stores nothing" {
  tab = open_with_boing_sung()
  set_up(tab, -26, 150, 60, 90)
  (stored, plays) = (storage_of(tab), Speaker.play.calls.size)
  expect gauge_at(tab, 0.0) == boing_start
  expect storage_of(tab) == stored and Speaker.play.calls.size == plays
  expect score(tab) == "100% match" and voices(tab) == "1 voice"

  tab.click(each("Hear the phrase", "Together"))
  expect gauge(tab) is none and not can_look_back(tab)
  wait(3s)
  expect gauge(tab) == boing_start and tab.value("Moment") == "0"
  tab.reload()
  expect gauge(tab) == boing_end and score(tab) == "100% match" and voices(tab) == "1 voice"
}

test "in the workshop, there's no looking back once the square has changed" {
  tab = open_with_two_stalls()
  expect gauge(tab) == "5.98 s, 8.83 m/s, Chest, 1.67 m/s short of Head"
  expect gauge_at(tab, 1.16) == "1.16 s, 10.02 m/s, Chest, 0.48 m/s short of Head"
  expect can_look_back(tab)
  tab.type("Wind", "3 m/s to the right")
  expect gauge(tab) is none and not can_look_back(tab)
}

test "the slider comes once the flight is over or stopped, at the last moment of even the same throw" {
  tab = open_with_boing_sung()
  expect gauge_at(tab, 0.0) == boing_start
  tab.click("Throw")
  wait(1s)
  expect not can_look_back(tab)
  if each(true, false) { tab.press("escape") } else { wait(2s) }
  expect can_look_back(tab) and gauge(tab) == boing_end
}

// A browser holds a slider's value within its ends, so the order in which they change matters.
test "a change of song puts the slider at that song's last moment, sooner or later" {
  tab = open_tab("/")
  throw_and_land(tab)
  choose_song(tab, "Boing")
  expect not can_look_back(tab)
  set_up(tab, -26, 91, 130, 40)
  throw_and_land(tab)
  expect tab.value("Moment") == "120"
  track = tab.bounding_box("Moment")
  tab.point_at("Moment", track.width / 2.0, track.height / 2.0)
  tab.pointer_down()
  tab.pointer_up()
  choose_song(tab, "Boing")
  expect tab.value("Moment") == "60" and tab.texts(css(".gauge .time")) == ["1.20 s"]
  choose_song(tab, "First Flight")
  expect tab.value("Moment") == "74" and tab.texts(css(".gauge .time")) == ["1.48 s"]
  choose_song(tab, "Boing")
  expect tab.value("Moment") == "120" and gauge(tab) == boing_end
}

test "a finger can drag the slider" {
  tab = open_blank_tab()
  tab.add_touch_screen()
  tab.resize(390, 800)
  tab.visit("/")
  throw_and_land(tab)
  track = tab.bounding_box("Moment")
  tab.finger_down("Moment", track.width - 8.0, track.height / 2.0)
  tab.finger_move("Moment", track.width / 2.0, track.height / 2.0)
  tab.finger_up()
  expect tab.texts(css(".gauge .time")) == ["0.74 s"]
}

test "the keyboard keeps its place when the slider goes and comes back" {
  tab = open_with_boing_sung()
  tab.press_in("Moment", "home")
  expect gauge(tab) == boing_start
  tab.press("h")
  wait(3s)
  tab.press("tab")
  expect tab.is_focused("Moment")
  tab.press("end")
  expect gauge(tab) == boing_end
}

test "a kept song that another tab deletes carries on as a dare, at the same moment" {
  tab = open_with_kept_song()
  before = gauge_at(tab, 1.16)
  tab.store(:local, key_of(tab, "Two Stalls"), none)
  expect chosen(tab) == "A Dare" and gauge(tab) == before
  expect before == "1.16 s, 10.02 m/s, Chest, 0.48 m/s short of Head"
}

test "two tabs each look back at their own throw" {
  first = open_with_boing_sung()
  expect gauge_at(first, 0.0) == boing_start
  second = open_tab("/")
  expect gauge(second) == boing_end
  set_up(second, -80, 180, 130, 40)
  throw_and_wait(second)
  expect gauge(first) == boing_start and gauge_at(first, 2.4) == boing_end
}
