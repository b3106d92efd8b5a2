import test_tabs { BrowserTab, css, open_tab, wait }
import ./helpers/sound { FakeSpeaker }
import ./helpers/steps { choose_song, open_with_boing_sung, set_up, throw_and_wait }
import ./speaker { Speaker }

with test_tabs, Speaker = FakeSpeaker {}

fn points(tab: BrowserTab, line: Str) -> Text {
  tab.attribute(css(".plot {line}"), "points") else panic("there's no such line")
}

test "the model throw is drawn exactly over the phrase" {
  tab = open_tab("/")
  expect tab.count(css("g.solo polyline")) == 0
  set_up(tab, 41, 166, 90, 70)
  throw_and_wait(tab)
  expect points(tab, ".solo .in-squeak") == points(tab, ".phrase .in-squeak")
  expect points(tab, ".solo .in-head") == points(tab, ".phrase .in-head")
}

test "the solo is drawn at the pitch that the listener hears" {
  tab = open_tab("/")

  // 12.5 m/s straight at the listener is Head and 250 cents, or 7950. The chart runs from 8550
  // down to 7300, so that's 48% from the top.
  set_up(tab, 0, 125, 230, 22)
  throw_and_wait(tab)
  expect points(tab, ".solo .in-head").starts_with("0,48 ")
}

test "moving the listener previews the same flight, and leaves the solo and its score alone" {
  tab = open_tab("/")
  set_up(tab, 41, 166, 200, 20)
  throw_and_wait(tab)
  (solo, scored) = (points(tab, ".solo .in-head"), tab.texts(css(".score")))
  expect tab.count(css(".plot .preview")) == 0

  set_up(tab, 41, 166, 90, 70)
  expect points(tab, ".preview .in-head") == points(tab, ".phrase .in-head")
  expect points(tab, ".solo .in-head") == solo and tab.texts(css(".score")) == scored

  // A new aim has to be thrown to be heard.
  tab.type("Angle", "42")
  expect tab.count(css(".plot .preview")) == 0
}

test "the legend and the dare's button show just what there is" {
  tab = open_tab("/")
  expect tab.texts(css(".legend li")) == ["The phrase"] and not tab.is_visible("Dare a friend")
  set_up(tab, 41, 166, 90, 70)
  throw_and_wait(tab)
  expect tab.texts(css(".legend li")) == ["The phrase", "Your solo"]
  expect tab.is_visible("Dare a friend")
  tab.type("Listener up", "20")
  expect tab.texts(css(".legend li")) == ["The phrase", "Your solo", "Heard from the new spot"]
  tab.click("Together")
  expect tab.texts(css(".legend li")) == ["The choir"]
  tab.click("Write a song")
  expect tab.texts(css(".legend li")) == ["Your solo"] and not tab.is_visible("Dare a friend")
}

test "the chart marks each bounce, and grows to fit a long solo" {
  tab = open_tab("/")
  choose_song(tab, "Boing")
  expect tab.count(css(".bounce.of-phrase")) == 1
  expect tab.texts(css(".second")).last() == "2 s"
  set_up(tab, 82, 163, 90, 70)
  throw_and_wait(tab)
  expect tab.count(css(".bounce.of-solo")) == 0
  expect tab.texts(css(".second")).last() == "4 s"
}

// How far across the chart's three seconds an element is, as a time.
fn seconds_at(tab: BrowserTab, target: Str) -> F64 {
  (box, whole) = (tab.bounding_box(css(target)), tab.bounding_box(css(".plot")))
  3.0 * (box.x + box.width / 2.0 - whole.x) / whole.width
}

test "the playhead, the labels and a bounce are at their times" {
  tab = open_tab("/")
  choose_song(tab, "Boing")
  tab.click("Hear the phrase")
  wait(1500ms)
  expect seconds_at(tab, ".playhead").is_near(1.5, 0.05)
  expect seconds_at(tab, ":nth-child(3 of .second)").is_near(2.0, 0.01)

  // The dart falls 3.8 m to the awning, starting at 4 m/s, which takes about 0.63 s.
  expect seconds_at(tab, ".bounce.of-phrase").is_near(0.63, 0.03)
}

test "a line marks the moment that's looked back at" {
  tab = open_with_boing_sung()
  expect seconds_at(tab, ".moment-line").is_near(2.4, 0.005)
  tab.type("Moment", "32")
  expect seconds_at(tab, ".moment-line").is_near(0.64, 0.005)
}

test "each register's line is at its own pitch" {
  tab = open_tab("/")
  whole = tab.bounding_box(css(".plot"))
  downs =
    tab.bounding_boxes(css(".level")).map(box => ((box.y - whole.y) / whole.height).round_to(2))

  // From 8550 cents down to 7300, Head's 7700 is 68% of the way, and Squeak's 8100 is 36%.
  expect tab.texts(css(".level")) == ["Head F5", "Squeak A5"] and downs == [0.68, 0.36]
}

test "a solo's bounce is marked once it has been sung" {
  tab = open_tab("/")
  choose_song(tab, "Boing")
  set_up(tab, -26, 91, 130, 40)
  tab.click("Throw")
  wait(400ms)
  expect tab.count(css(".bounce.of-solo")) == 0
  wait(400ms)
  expect tab.count(css(".bounce.of-solo")) == 1
}
