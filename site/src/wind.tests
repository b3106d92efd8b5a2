import test_tabs { css, open_tab }
import ./helpers/sound { FakeSpeaker }
import ./helpers/steps { choose_song }
import ./speaker { Speaker }

with test_tabs, Speaker = FakeSpeaker {}

test "the wind is shown only where it blows, and the way that it does" {
  tab = open_tab("/")
  expect tab.count(css(".wind")) == 0
  choose_song(tab, "Headwind")
  expect tab.texts(css(".wind")) == ["Wind 4 m/s to the left"] and tab.count(css(".leftward")) == 1
  choose_song(tab, "Encore")
  expect tab.texts(css(".wind")) == ["Wind 4 m/s to the right"] and tab.count(css(".leftward")) == 0
}
