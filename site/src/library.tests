import test_tabs { BrowserTab, css, open_tab, wait }
import ./helpers {
  FakeSpeaker, choose_song, chosen, keep_as, kept_titles, open_with_kept_song, open_workshop,
  readings, refusals, score, stars_on, throw_and_land, untouched, voices,
}
import ./speaker { Speaker }

with test_tabs, Speaker = FakeSpeaker {}

// The key of the first song that was kept.
fn first_key(tab: BrowserTab) -> Text {
  tab.stored_keys(:local).filter(key => key.starts_with("kept/")).min() else panic("none is kept")
}

fn keep_lob(tab: BrowserTab, title: Str) {
  tab.click("Write a song")
  throw_and_land(tab)
  keep_as(tab, title)
}

test "two tabs that both keep songs list them all in order, and neither's choice moves" {
  (first, second) = (open_workshop(), open_workshop())
  for tab in [first, second] {
    throw_and_land(tab)
    tab.click("Keep as a song")
    tab.type("Title", "Zither")
  }

  first.click("Keep")
  second.click("Keep")
  expect refusals(second) == ["Another song already has that title."]
  second.type("Title", "Alto")
  second.click("Keep")
  choose_song(second, "Zither")
  second.type("Angle", "10")
  keep_lob(second, "Mezzo")
  wait(1s)
  for tab in [first, second, open_tab("/")] {
    expect kept_titles(tab) == ["Zither", "Alto", "Mezzo"]
  }

  expect chosen(first) == "Zither" and readings(first) == untouched
}

test "a song that can't be read is reported, costs no other, and comes back with its singers" {
  set_time_limit(120s)
  tab = open_with_kept_song()
  keep_lob(tab, "Lob")
  key = first_key(tab)
  sound = tab.stored(:local, key) else panic("it's stored")
  damaged = each(sound[..40], sound.replace(`"up":50`, `"up":90`), sound.replace("Two Stalls", ""))
  tab.store(:local, key, damaged)
  tab.reload()
  expect tab.texts(css(".unread")) == ["1 kept song couldn't be read."]
  expect kept_titles(tab) == ["Lob"] and chosen(tab) == "Lob" and voices(tab) == "0 voices"
  throw_and_land(tab)
  keep_lob(tab, "Later")
  expect tab.stored(:local, key) == damaged

  tab.store(:local, key, sound)
  if each(true, false) { tab.reload() }
  expect kept_titles(tab) == ["Two Stalls", "Lob", "Later"] and tab.count(css(".unread")) == 0
  expect tab.texts(css(".scores")) == ["100% · 90%", "100%"] and stars_on(tab, "Lob") == "3 stars"
  choose_song(tab, "Two Stalls")
  expect score(tab) == "100% match"
}
