import test_tabs { BrowserTab, css, open_tab, wait }
import ./helpers/shown {
  chosen, drawn_awnings, kept_titles, readings, refusals, score, stars_on, untouched, voices,
}
import ./helpers/sound { FakeSpeaker }
import ./helpers/squares { two_stalls_drawn, two_stalls_link, usual_drawn }
import ./helpers/steps {
  choose_song, keep_as, open_with_kept_song, open_with_two_stalls, open_workshop, set_up,
  throw_and_land,
}
import ./speaker { Speaker }

with test_tabs, Speaker = FakeSpeaker {}

fn score_of(tab: BrowserTab, angle: Int, speed: Int, across: Int, up: Int) -> Text? {
  set_up(tab, angle, speed, across, up)
  throw_and_land(tab)
  score(tab)
}

test "a kept song is scored and sung in its own square, whatever becomes of the workshop's" {
  set_time_limit(120s)
  tab = open_with_two_stalls()
  keep_as(tab, "  Two Stalls ")
  expect kept_titles(tab) == ["Two Stalls"] and chosen(tab) == "Two Stalls"
  expect readings(tab) == untouched and stars_on(tab, "Two Stalls") == "0 stars"
  expect tab.is_focused("Hear the phrase") and score(tab) is none and voices(tab) == "0 voices"
  expect tab.count(css(".handle")) == 0 and not tab.is_visible("Perch")
  expect score_of(tab, 40, 60, 185, 80) == "No match"
  expect [160, 140, 120].filter_map(across => score_of(tab, 0, 50, across, 60))
    == ["68% match", "90% match", "100% match"]

  tab.click("Write a song")
  for _ in 0..2 { tab.click("Remove awning 1") }
  tab.reload()
  expect stars_on(tab, "Two Stalls") == "3 stars" and tab.texts(css(".scores")) == ["100% · 90%"]
  expect drawn_awnings(tab) == []
  tab.click("Together")
  expect drawn_awnings(tab) == two_stalls_drawn and Speaker.playing.size == 2
  at_rest = tab.attribute(css(":nth-child(1 of .awning) .cloth"), "d")
  wait(1250ms)
  expect tab.attribute(css(":nth-child(1 of .awning) .cloth"), "d") != at_rest
  choose_song(tab, "Two Stalls")
  expect drawn_awnings(tab) == two_stalls_drawn and score(tab) == "100% match"
}

test "a kept song has hints, advice and a remembered setup, and follows Encore" {
  tab = open_with_kept_song()
  tab.type("Angle", "5")
  tab.reload()
  expect chosen(tab) == "Two Stalls" and readings(tab) == ["5°", "5.0 m/s", "12.0 m", "6.0 m"]
  expect tab.has_text(css(".outcome"), "Bravo!") and tab.is_visible("In the choir")
  expect not tab.is_visible("Next song")
  tab.click("Hint")
  tab.click("Another hint")
  expect tab.attribute(css(".hinted-spot"), "transform") == "translate(480 240)"
  choose_song(tab, "Encore")
  expect score_of(tab, -73, 58, 75, 75) == "100% match"
  tab.click("Next song")
  expect chosen(tab) == "Two Stalls"
}

test "in the choir, each square is drawn while its own darts are in the air" {
  tab = open_with_kept_song()
  choose_song(tab, "Boing")
  expect score_of(tab, -26, 91, 130, 40) == "100% match"

  // Boing lasts 2.42 s, and then the two from Two Stalls have come in.
  tab.click("In a round")
  wait(300ms)
  expect drawn_awnings(tab) == usual_drawn
  wait(600ms)
  expect drawn_awnings(tab) == usual_drawn + two_stalls_drawn
  wait(1800ms)
  expect drawn_awnings(tab) == two_stalls_drawn
  tab.click("Two Stalls sings")
  expect voices(tab) == "1 voice" and drawn_awnings(tab) == usual_drawn
}

test "a solo that's too brief or has one register is refused" {
  tab = open_workshop()
  (angle, speed, reason) = each(
    (20, 90, "The solo has to change register."),
    (-60, 50, "The solo has to last a second or more."),
  )

  set_up(tab, angle, speed, 185, 80)
  throw_and_land(tab)
  keep_as(tab, "Lob")
  expect refusals(tab) == [reason]
  tab.click("Cancel")
  expect kept_titles(tab) == [] and tab.count(css(".trail")) == 1
}

test "a refused title gives its reason and loses nothing" {
  tab = open_workshop()
  throw_and_land(tab)

  // It's the throw that's kept, and not what's on the sliders.
  tab.type("Angle", "-60")
  tab.click("Keep as a song")
  for (title, reason) in [
    ("bOING", "Another song already has that title."),
    ("   ", "Give the song a title."),
    ("abcdefghijklmnopqrstuvwxy", "A title can have 24 characters at most."),
  ] {
    tab.type("Title", title)
    tab.press("enter")
    expect refusals(tab) == [reason] and tab.value("Title") == title
  }

  tab.type("Title", "Lob")
  tab.press("enter")
  expect kept_titles(tab) == ["Lob"] and tab.texts(css(".wanted .chip")) == ["Hum", "Chest"]
  expect score_of(tab, 40, 60, 185, 80) == "100% match"
}

test "a song that can't be stored says so, and can be kept once there's room" {
  tab = open_workshop()
  throw_and_land(tab)
  tab.set_storage_full(true)
  keep_as(tab, "Lob")
  expect refusals(tab) == ["The song couldn't be stored. This browser's storage may be full."]
  expect kept_titles(tab) == []
  tab.set_storage_full(false)
  tab.click("Keep")
  expect kept_titles(tab) == ["Lob"]
}

test "a kept song's dare can be kept in another browser, with the dare's phrase" {
  mine = open_with_kept_song()
  mine.click("Dare a friend")
  expect (mine.copied() else "").ends_with(two_stalls_link)

  theirs = open_tab(two_stalls_link, browser: "friend")
  expect kept_titles(theirs) == []
  expect score_of(theirs, 0, 50, 140, 60) == "90% match" and voices(theirs) == "0 voices"
  keep_as(theirs, "From Afar")
  expect chosen(theirs) == "From Afar" and readings(theirs) == untouched
  expect score_of(theirs, 0, 50, 120, 60) == "100% match" and voices(theirs) == "1 voice"
}

test "a song that's kept from a dare at Boing has stars of its own, and a link with its square" {
  tab = open_tab("/?dare=boing.-26.91.130.40")
  keep_as(tab, "Again")
  expect chosen(tab) == "Again" and score_of(tab, -26, 91, 110, 50) == "97% match"
  expect stars_on(tab, "Again") == "3 stars" and stars_on(tab, "Boing") == "0 stars"
  tab.click("Dare a friend")
  awnings = "48-33-82-25_102-24-138-24_158-25-192-33_124-69-154-62_206-39-234-57"
  expect (tab.copied() else "").ends_with("?dare=balcony_0_{awnings}.-26.91.110.50")
}
