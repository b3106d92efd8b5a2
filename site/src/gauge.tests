import test_tabs { css, open_tab, wait }
import ./helpers {
  FakeSpeaker, boing_end, choose_song, gauge, open_with_boing_sung, set_up, throw_and_land,
  two_stalls_link,
}
import ./speaker { Speaker }

with test_tabs, Speaker = FakeSpeaker {}

test "there's no gauge without a last throw, and then it reads that throw's end" {
  tab = open_with_boing_sung()
  expect gauge(tab) == boing_end and tab.count(css(".gauge.in-head")) == 1
  choose_song(tab, "Hiccup")
  expect gauge(tab) is none
}

test "the gauge follows the dart, in the dart's own register" {
  tab = open_tab("/")
  set_up(tab, 41, 166, 90, 70)
  tab.click("Throw")
  expect gauge(tab) == "0.00 s, 16.60 m/s, Squeak"

  // The latest frame is at most 17 ms old, so it's in the tick that began 19 ms ago.
  wait(419ms)
  expect gauge(tab) == "0.40 s, 13.80 m/s, Squeak" and tab.count(css(".dart.in-squeak")) == 1
  wait(1s)
  expect gauge(tab) == "1.40 s, 10.13 m/s, Head, 4.37 m/s short of Squeak"
  expect tab.count(css(".gauge.in-head, .dart.in-head")) == 2

  // The awnings are still settling.
  wait(800ms)
  expect tab.texts(css(".gauge .time")) == ["2.02 s"] and tab.is_visible("Listening…")
}

test "there's no gauge while the phrase or the choir is playing" {
  tab = open_with_boing_sung()
  tab.click(each("Hear the phrase", "Together", "In a round"))
  always(() => gauge(tab) is none, () => wait(2500ms))
  wait(500ms)
  expect gauge(tab) == boing_end
}

test "on a dare, the gauge reads a stopped throw's end, in the dare's own wind" {
  tab = open_tab(two_stalls_link)
  expect gauge(tab) is none
  set_up(tab, 0, 50, 120, 60)
  throw_and_land(tab)
  expect gauge(tab) == "5.98 s, 8.83 m/s, Chest, 1.67 m/s short of Head"
}
