import test_tabs { css, open_tab, wait }
import ./helpers/shown { chosen, score }
import ./helpers/sound { FakeSpeaker }
import ./helpers/steps { choose_song, set_up, throw_and_wait }
import ./speaker { Speaker }

with test_tabs, Speaker = FakeSpeaker {}

test "the model throw gets full marks, once it has landed" {
  tab = open_tab("/")
  expect tab.texts(css(".wanted .chip")) == ["Squeak", "Head"]
  set_up(tab, 41, 166, 90, 70)
  tab.click("Throw")
  wait(300ms)
  expect tab.texts(css(".sung .chip")) == ["Squeak"] and tab.count(css(".score")) == 0
  wait(3s)
  expect tab.texts(css(".sung .chip")) == ["Squeak", "Head"]
  expect score(tab) == "100% match"
  expect tab.attribute(css(".score .stars"), "aria-label") == "3 stars"
  expect tab.count(css(".score .earned")) == 3
}

test "the wrong registers are no match, and are listed" {
  tab = open_tab("/")
  set_up(tab, 56, 79, 90, 70)
  throw_and_wait(tab)
  expect tab.texts(css(".sung .chip")) == ["Chest", "Hum", "Chest"]
  expect score(tab) == "No match" and tab.count(css(".score .earned")) == 0
}

test "the coach speaks about the throw that was made, and not the one that's being set up" {
  tab = open_tab("/")
  throw_and_wait(tab)
  tab.type("Speed", "180")
  expect tab.texts(css(".outcome p")) == ["The phrase starts in Squeak, so throw harder."]
}

test "a good throw offers the next song, except after the last" {
  tab = open_tab("/")
  throw_and_wait(tab)
  expect not tab.is_visible("Next song")
  set_up(tab, 41, 166, 90, 70)
  throw_and_wait(tab)
  tab.click("Next song")
  expect chosen(tab) == "Boing"
  choose_song(tab, "Encore")
  set_up(tab, -73, 58, 75, 75)
  throw_and_wait(tab)
  expect score(tab) == "100% match" and not tab.is_visible("Next song")
}

test "the coach doesn't ask for more speed when a bounce gave too much" {
  tab = open_tab("/")
  choose_song(tab, "Encore")
  set_up(tab, -80, 50, 75, 75)
  throw_and_wait(tab)
  expect tab.texts(css(".sung .chip"))[..2] == ["Chest", "Squeak"]
  expect tab.texts(css(".outcome p"))
    == ["After Chest it has to go to Head, but a bounce skipped to Squeak. Try a softer one."]
}

test "the coach doesn't move a listener who's already in the best place" {
  tab = open_tab("/")
  choose_song(tab, "There and Back")

  // With this aim, the timing alone costs 8%.
  set_up(tab, -8, 80, 115, 80)
  throw_and_wait(tab)
  expect score(tab) == "92% match"
  expect tab.has_text(css(".outcome p"), "Adjust your aim a little.")
}

test "the coach doesn't ask for a gentler throw than the gentlest" {
  tab = open_tab("/?dare=headwind.85.30.70.45")
  set_up(tab, 0, 30, 70, 45)
  throw_and_wait(tab)
  expect tab.texts(css(".outcome p"))
    == ["The phrase starts in Hum, so in this wind throw more steeply."]
}

test "the first song is won just as README.md shows" {
  tab = open_tab("/")
  tab.click("Hear the phrase")
  throw_and_wait(tab)
  expect score(tab) == "No match"
  expect tab.texts(css(".outcome p")) == ["The phrase starts in Squeak, so throw harder."]
  tab.type("Angle", "41")
  tab.type("Speed", "166")
  throw_and_wait(tab)
  expect score(tab) == "52% match"
  tab.type("Listener across", "90")
  tab.type("Listener up", "70")
  throw_and_wait(tab)
  expect score(tab) == "100% match" and tab.count(css(".score .earned")) == 3
  expect tab.is_visible("In the choir")
  tab.click("Next song")
  expect chosen(tab) == "Boing"
}
