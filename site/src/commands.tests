import test_tabs { css, open_tab, role, wait }
import ./helpers/shown { readings, score, untouched }
import ./helpers/sound { FakeSpeaker }
import ./helpers/steps { keep_as, open_workshop, point_to, set_up, throw_and_land, throw_and_wait }
import ./speaker { Speaker }

with test_tabs, Speaker = FakeSpeaker {}

test "a song can be heard, thrown and replayed from the keyboard, even from a slider" {
  tab = open_tab("/")
  tab.press("h")
  expect Speaker.playing.size == 1 and tab.count(css(".trail")) == 0
  set_up(tab, 41, 166, 90, 70)
  tab.press_in("Speed", "t")
  wait(3s)
  expect score(tab) == "100% match"
  tab.press("c")
  expect tab.is_enabled("Stop the choir")
  tab.press("escape")
  expect tab.is_disabled("Stop the choir") and Speaker.playing.is_empty()
  tab.press("m")
  expect tab.is_visible("Unmute")
}

test "holding T down throws once" {
  tab = open_tab("/")
  tab.key_down("t")
  tab.key_repeat("t")
  expect Speaker.play.calls.size == 1
}

test "Escape calls off a drag, and letting go then throws nothing" {
  tab = open_tab("/")
  before = readings(tab)
  point_to(tab, 9.0, 9.0)
  tab.pointer_down()
  expect readings(tab) != before
  tab.press("escape")
  point_to(tab, 8.0, 9.0)
  tab.pointer_up()
  expect readings(tab) == before and tab.count(css(".trail")) == 0
}

test "the help gives each register's speeds, and keeps its keys from the game" {
  tab = open_tab("/")
  tab.click("How to play")
  expect tab.texts(css(".speeds")) == [
    "Jumps at 14.5 m/s, drops below 13",
    "Jumps at 10.5 m/s, drops below 9",
    "Jumps at 6.5 m/s, drops below 5",
    "The slowest",
  ]

  tab.press("t")
  tab.press("escape")
  expect tab.count(role(:dialog)) == 0 and tab.count(css(".trail")) == 0
  tab.press("?")
  expect tab.count(role(:dialog)) == 1
}

test "changing songs during a drag leaves both as they were" {
  tab = open_tab("/")
  set_up(tab, 41, 166, 200, 20)
  point_to(tab, 9.0, 9.0)
  tab.pointer_down()
  tab.press_in(css("[role=tab]", text: "First Flight"), "right")
  tab.pointer_up()
  expect readings(tab) == untouched and tab.count(css(".trail")) == 0
  tab.press_in(css("[role=tab]", text: "Boing"), "left")
  expect readings(tab) == ["41°", "16.6 m/s", "20.0 m", "2.0 m"]
}

test "the choir's key calls off a drag" {
  tab = open_tab("/")
  set_up(tab, 41, 166, 90, 70)
  throw_and_wait(tab)
  point_to(tab, 6.2, 5.2)
  tab.pointer_down()
  expect readings(tab)[..2] == ["37°", "10.0 m/s"]
  tab.press("c")
  expect tab.is_enabled("Stop the choir") and readings(tab)[..2] == ["41°", "16.6 m/s"]
  plays = Speaker.play.calls.size
  tab.pointer_up()
  expect tab.is_enabled("Stop the choir") and Speaker.play.calls.size == plays
}

test "the help's key calls off a drag" {
  tab = open_tab("/")
  point_to(tab, 6.2, 5.2)
  tab.pointer_down()
  expect readings(tab)[..2] == ["37°", "10.0 m/s"]
  tab.press("?")
  expect tab.count(role(:dialog)) == 1 and readings(tab) == untouched
  tab.pointer_up()
  expect tab.count(css(".trail")) == 0 and tab.stored_keys(:local).is_empty()
}

test "asking to keep or delete a song, or moving an awning by a key, calls off a drag" {
  (target, key) =
    each(("Keep as a song", "enter"), ("Delete this song", "enter"), ("Awning 2", "up"))
  tab = open_workshop()
  throw_and_land(tab)
  if target == "Delete this song" { keep_as(tab, "Lob") }
  point_to(tab, 6.2, 5.2)
  tab.pointer_down()
  expect readings(tab) != untouched
  tab.press_in(target, key)
  expect readings(tab) == untouched
  tab.pointer_up()
  expect Speaker.play.calls.size == 1
}
