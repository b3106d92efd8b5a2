import test_tabs { css, open_tab, wait }
import ./helpers {
  FakeSpeaker, choose_song, chosen, drawn_awnings, on_balcony, open_workshop, readings, score,
  set_up, throw_and_wait, untouched, usual_drawn, voices,
}
import ./speaker { Speaker }

with test_tabs, Speaker = FakeSpeaker {}

test "the workshop starts in the usual square, with no phrase, score or hint" {
  tab = open_tab("/")
  expect tab.is_visible("Hint")
    and tab.is_visible("Hear the phrase")
    and not tab.is_visible("Perch")
  tab.click("Write a song")
  expect drawn_awnings(tab) == usual_drawn and readings(tab) == untouched
  expect tab.value("Perch") == "barrel" and tab.value("Wind") == "0"
  expect not tab.is_visible("Hint") and tab.count(css(".phrase, .wanted")) == 0
  tab.press("h")
  expect Speaker.playing.is_empty()

  // In First Flight, this is a full match.
  set_up(tab, 41, 166, 90, 70)
  throw_and_wait(tab)
  expect tab.texts(css(".sung .chip")) == ["Squeak", "Head"]
  expect tab.count(css(".trail")) == 1 and tab.count(css("g.solo polyline")) == 2
  expect score(tab) is none and voices(tab) == "0 voices"
}

test "the keyboard can get back to the songs from the workshop" {
  tab = open_workshop()
  tab.press_in("Write a song", "shift+tab")
  tab.press("enter")
  expect chosen(tab) == "First Flight"
}

test "changing the square clears the last throw, even in mid-air, and leaves the songs alone" {
  tab = open_workshop()
  tab.click("Throw")
  wait(each(200ms, 6s))
  if each(true, false) {
    tab.type("Perch", "the tower")
  } else {
    tab.type("Wind", "4 m/s to the left")
  }

  expect tab.count(css(".trail, g.solo polyline, .playhead")) == 0 and Speaker.playing.is_empty()
  tab.reload()
  expect chosen(tab) == "The workshop" and tab.count(css(".trail")) == 0
  choose_song(tab, "Boing")
  expect tab.attribute(css(".thrower"), "transform") == on_balcony and tab.count(css(".wind")) == 0
}

test "a button brings back the usual square, and keeps a throw that was made in that" {
  tab = open_workshop()
  tab.type("Perch", "the balcony")
  tab.type("Wind", "2 m/s to the right")
  tab.type("Angle", "10")
  tab.click("The usual square")
  expect tab.value("Perch") == "barrel" and tab.value("Wind") == "0" and readings(tab)[0] == "10°"
  throw_and_wait(tab)
  tab.click("The usual square")
  expect tab.count(css(".trail")) == 1
}

test "another tab's workshop leaves this one alone, and a reload shows the later change whole" {
  (first, second) = (open_workshop(), open_workshop())
  first.type("Perch", "the tower")
  throw_and_wait(first)
  second.type("Wind", "1 m/s to the left")
  wait(1s)
  expect first.value("Perch") == "tower" and first.value("Wind") == "0"
  first.reload()
  expect first.value("Perch") == "barrel" and first.value("Wind") == "-1"
  expect first.count(css(".trail")) == 0
}

test "a workshop whose square can't be read starts as new" {
  tab = open_workshop()
  tab.type("Perch", "the tower")
  tab.type("Angle", "10")
  throw_and_wait(tab)
  text = tab.stored(:local, "setup/workshop") else panic("the workshop has a setup")
  (sound, damaged) = each((`"up":69`, `"up":90`), ("square", "squire"), (`"wind":0,`, ""))
  tab.store(:local, "setup/workshop", text.replace(sound, damaged))
  tab.reload()
  expect drawn_awnings(tab) == usual_drawn and tab.value("Perch") == "barrel"
  expect readings(tab) == untouched and tab.count(css(".trail")) == 0
}
