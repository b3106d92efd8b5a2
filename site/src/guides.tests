import test_tabs { css, open_tab }
import ./helpers { FakeSpeaker, choose_song, throw_and_wait }
import ./speaker { Speaker }

with test_tabs, Speaker = FakeSpeaker {}

test "the hints show the path and then the listener's spot, for that song alone" {
  tab = open_tab("/")
  expect tab.count(css(".hinted-path")) == 0
  tab.click("Hint")
  path = tab.attribute(css(".hinted-path"), "points") else ""
  expect path.starts_with("88 392 ") and tab.count(css(".hinted-spot")) == 0
  tab.click("Another hint")
  expect tab.attribute(css(".hinted-spot"), "transform") == "translate(360 200)"
  choose_song(tab, "Boing")
  expect tab.count(css(".hinted-path")) == 0
  choose_song(tab, "First Flight")
  tab.click("Hide hints")
  expect tab.count(css(".hinted-path")) == 0 and tab.count(css(".hinted-spot")) == 0
}

test "the wind is shown only where it blows, and the way that it does" {
  tab = open_tab("/")
  expect tab.count(css(".wind")) == 0
  choose_song(tab, "Headwind")
  expect tab.texts(css(".wind")) == ["Wind 4 m/s to the left"] and tab.count(css(".leftward")) == 1
  choose_song(tab, "Encore")
  expect tab.texts(css(".wind")) == ["Wind 4 m/s to the right"] and tab.count(css(".leftward")) == 0
}

test "the instructions go after the first throw" {
  tab = open_tab("/")
  expect tab.count(css(".instructions")) == 1
  throw_and_wait(tab)
  choose_song(tab, "Boing")
  expect tab.count(css(".instructions")) == 0
}
