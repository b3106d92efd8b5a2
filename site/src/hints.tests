import test_tabs { css, open_tab }
import ./helpers/sound { FakeSpeaker }
import ./helpers/steps { choose_song }
import ./speaker { Speaker }

with test_tabs, Speaker = FakeSpeaker {}

test "the hints show the path and then the listener's spot, for that song alone" {
  tab = open_tab("/")
  expect tab.count(css(".hinted-path")) == 0
  tab.click("Hint")
  path = tab.attribute(css(".hinted-path"), "points") else ""
  expect path.starts_with("88 392 ") and tab.count(css(".hinted-spot")) == 0
  tab.click("Another hint")
  expect tab.attribute(css(".hinted-spot"), "transform") == "translate(360 200)"
  choose_song(tab, "Boing")
  expect tab.count(css(".hinted-path")) == 0
  choose_song(tab, "First Flight")
  tab.click("Hide hints")
  expect tab.count(css(".hinted-path")) == 0 and tab.count(css(".hinted-spot")) == 0
}
