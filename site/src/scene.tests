import test_tabs { BrowserTab, css, open_tab, role, wait }
import ./helpers/shown { readings, untouched }
import ./helpers/sound { FakeSpeaker }
import ./helpers/steps { choose_song, point_to, set_up, throw_and_wait }
import ./speaker { Speaker }

with test_tabs, Speaker = FakeSpeaker {}

test "a drag aims, and letting go throws" {
  tab = open_tab("/")
  point_to(tab, 5.0, 5.0)
  tab.pointer_down()

  // That's 4 m along and 3 m up from the hand, so 5 m away.
  point_to(tab, 6.2, 5.2)
  expect readings(tab) == ["37°", "10.0 m/s", "18.5 m", "8.0 m"]
  expect tab.count(css(".trail")) == 0
  tab.pointer_up()
  expect tab.count(css(".trail")) == 1
}

test "dragging the balloon carries the listener, and throws nothing" {
  tab = open_tab("/")
  point_to(tab, 18.5, 9.0)
  tab.pointer_down()
  point_to(tab, 10.0, 6.0)
  tab.pointer_up()
  expect readings(tab) == ["40°", "6.0 m/s", "10.0 m", "5.0 m"]
  expect tab.attribute(css(".listener"), "transform") == "translate(400 280) scale(1)"
  expect tab.count(css(".trail")) == 0
}

test "a touch that's interrupted puts the aim back, and throws nothing" {
  tab = open_tab("/")
  tab.finger_down(role(:img, "The square"), 300.0, 100.0)
  expect readings(tab) != untouched
  tab.cancel_touch()
  expect readings(tab) == untouched and tab.count(css(".trail")) == 0
}

test "a second finger neither moves the aim nor throws" {
  tab = open_tab("/")
  tab.finger_down(role(:img, "The square"), 300.0, 100.0)
  aimed = readings(tab)
  tab.finger_down(role(:img, "The square"), 200.0, 300.0, finger: 2)
  tab.finger_move(role(:img, "The square"), 220.0, 300.0, finger: 2)
  tab.finger_up(finger: 2)
  expect readings(tab) == aimed and tab.count(css(".trail")) == 0
  tab.finger_up()
  expect tab.count(css(".trail")) == 1
}

test "the trail grows behind the dart, in the colors of its registers" {
  tab = open_tab("/")
  set_up(tab, 41, 166, 90, 70)
  expect tab.texts(css(".start")) == ["Starts in Squeak"]
  tab.click("Throw")
  wait(300ms)
  expect tab.count(css(".trail .in-squeak")) == 1 and tab.count(css(".trail .in-head")) == 0
  expect tab.count(css(".dart.in-squeak")) == 1
  wait(700ms)
  expect tab.count(css(".trail .in-head")) == 1 and tab.count(css(".dart.in-head")) == 1
}

test "each song keeps its own setup and its own last throw" {
  tab = open_tab("/")
  set_up(tab, 41, 166, 90, 70)
  throw_and_wait(tab)
  choose_song(tab, "Boing")
  expect readings(tab) == untouched and tab.count(css(".trail")) == 0
  choose_song(tab, "First Flight")
  expect readings(tab) == ["41°", "16.6 m/s", "9.0 m", "7.0 m"] and tab.count(css(".trail")) == 1
}

test "only the awning that's hit wobbles, and hearing the phrase doesn't give it away" {
  tab = open_tab("/")
  choose_song(tab, "Boing")
  at_rest = cloths(tab)
  tab.click("Hear the phrase")
  wait(700ms)
  expect cloths(tab) == at_rest

  // This hits the first awning after about 0.64 s.
  set_up(tab, -26, 91, 130, 40)
  tab.click("Throw")
  wait(700ms)
  expect cloths(tab)[0] != at_rest[0] and cloths(tab)[1..] == at_rest[1..]
  wait(1s)
  expect cloths(tab) == at_rest
}

fn cloths(tab: BrowserTab) -> List<Text> {
  List.filled_by(5, i => tab.attribute(css(":nth-child({i + 1} of .awning) .cloth"), "d") else "")
}

test "the dart is drawn at the end of its trail, which starts at the hand" {
  tab = open_tab("/")
  set_up(tab, 0, 100, 90, 70)
  expect (tab.attribute(css(".dart"), "transform") else "").starts_with("translate(88 392) ")
  tab.click("Throw")
  wait(500ms)

  // Half a second at nearly 10 m/s takes it about 4.8 m, or 190 units.
  trail = (tab.attribute(css(".trail polyline"), "points") else "").split(' ').list()
  expect trail[..2] == ["88", "392"]
  expect (trail[trail.size - 2].to_float() else 0.0).is_near(88.0 + 190.0, 12.0)
  (x, _) = (tab.attribute(css(".dart"), "transform") else "").replace("translate(", "").cut(' ')
  expect (x.to_float() else 0.0).is_near(88.0 + 190.0, 12.0)
}

test "a drag aims from the song's own perch, the way its thrower faces" {
  tab = open_tab("/")
  choose_song(tab, "Hiccup")

  // That's 4 m to the left of the tower and 3 m down.
  point_to(tab, 18.0, 6.4)
  tab.pointer_down()
  expect readings(tab) == ["-37°", "10.0 m/s", "18.5 m", "8.0 m"]
}

test "a right click neither aims nor throws" {
  tab = open_tab("/")
  tab.right_click(role(:img, "The square"))
  expect readings(tab) == untouched and tab.count(css(".trail")) == 0
}

test "leaving the window calls off a drag" {
  tab = open_tab("/")
  point_to(tab, 9.0, 9.0)
  tab.pointer_down()
  expect readings(tab) != untouched
  tab.hide()
  tab.show()
  expect readings(tab) == untouched
}

test "the sliders reach every throw that a drag or a dare can make, and no other" {
  tab = open_tab("/")
  ends = ["Angle", "Speed", "Listener across", "Listener up"].map(
    label => ["min", "max"].filter_map(end => tab.attribute(label, end)).join(" to ")
  )

  expect ends == ["-80 to 85", "30 to 180", "10 to 230", "8 to 100"]
  set_up(tab, -80, 30, 10, 8)
  expect readings(tab) == ["-80°", "3.0 m/s", "1.0 m", "0.8 m"]
  set_up(tab, 85, 180, 230, 100)
  expect readings(tab) == ["85°", "18.0 m/s", "23.0 m", "10.0 m"]
}
