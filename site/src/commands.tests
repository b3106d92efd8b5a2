import test_tabs { css, open_tab, role, wait }
import ./helpers { FakeSpeaker, point_to, readings, set_up }
import ./speaker { Speaker }

with test_tabs, Speaker = FakeSpeaker {}

test "a song can be heard, thrown and replayed from the keyboard, even from a slider" {
  tab = open_tab("/")
  tab.press("h")
  expect Speaker.playing.size == 1 and tab.count(css(".trail")) == 0
  set_up(tab, 41, 166, 90, 70)
  tab.press_in("Speed", "t")
  wait(3s)
  expect tab.texts(css(".score strong")) == ["100% match"]
  tab.press("c")
  expect tab.is_enabled("Stop the choir")
  tab.press("escape")
  expect tab.is_disabled("Stop the choir") and Speaker.playing.is_empty()
  tab.press("m")
  expect tab.is_visible("Unmute")
}

test "holding T down throws once" {
  tab = open_tab("/")
  tab.key_down("t")
  tab.key_repeat("t")
  expect Speaker.play.calls.size == 1
}

test "Escape calls off a drag, and letting go then throws nothing" {
  tab = open_tab("/")
  before = readings(tab)
  point_to(tab, 9.0, 9.0)
  tab.pointer_down()
  expect readings(tab) != before
  tab.press("escape")
  point_to(tab, 8.0, 9.0)
  tab.pointer_up()
  expect readings(tab) == before and tab.count(css(".trail")) == 0
}

test "the help gives each register's speeds, and keeps its keys from the game" {
  tab = open_tab("/")
  tab.click("How to play")
  expect tab.texts(css(".speeds")) == [
    "Jumps at 14.5 m/s, drops below 13",
    "Jumps at 10.5 m/s, drops below 9",
    "Jumps at 6.5 m/s, drops below 5",
    "The slowest",
  ]

  tab.press("t")
  tab.press("escape")
  expect tab.count(role(:dialog)) == 0 and tab.count(css(".trail")) == 0
  tab.press("?")
  expect tab.count(role(:dialog)) == 1
}

test "changing songs during a drag leaves both as they were" {
  tab = open_tab("/")
  set_up(tab, 41, 166, 200, 20)
  point_to(tab, 9.0, 9.0)
  tab.pointer_down()
  tab.press_in(css("[role=tab]", text: "First Flight"), "right")
  tab.pointer_up()
  expect readings(tab) == ["40°", "6.0 m/s", "18.5 m", "8.0 m"] and tab.count(css(".trail")) == 0
  tab.press_in(css("[role=tab]", text: "Boing"), "left")
  expect readings(tab) == ["41°", "16.6 m/s", "20.0 m", "2.0 m"]
}
