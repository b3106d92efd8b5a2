import test_tabs { css, open_tab }
import ./helpers/sound { FakeSpeaker }
import ./helpers/steps { choose_song, throw_and_wait }
import ./speaker { Speaker }

with test_tabs, Speaker = FakeSpeaker {}

test "the instructions go after the first throw" {
  tab = open_tab("/")
  expect tab.count(css(".instructions")) == 1
  throw_and_wait(tab)
  choose_song(tab, "Boing")
  expect tab.count(css(".instructions")) == 0
}
