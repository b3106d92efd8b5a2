import test_tabs { BrowserTab, css, open_tab, wait }
import ./helpers/shown {
  chosen, drawn_awnings, kept_titles, readings, refusals, score, stars_on, untouched, voices,
}
import ./helpers/sound { FakeSpeaker }
import ./helpers/squares { two_stalls_drawn, two_stalls_link }
import ./helpers/steps {
  choose_song, keep_as, open_with_kept_song, open_workshop, set_up, throw_and_land,
}
import ./helpers/stored { boing_singer, key_of, save_of, storage_of }
import ./speaker { Speaker }

with test_tabs, Speaker = FakeSpeaker {}

fn keep_lob(tab: BrowserTab, title: Str) {
  tab.click("Write a song")
  throw_and_land(tab)
  keep_as(tab, title)
}

test "two tabs that both keep songs list them all in order, and neither's choice moves" {
  (first, second) = (open_workshop(), open_workshop())
  for tab in [first, second] {
    throw_and_land(tab)
    tab.click("Keep as a song")
    tab.type("Title", "Zither")
  }

  first.click("Keep")
  second.click("Keep")
  expect refusals(second) == ["Another song already has that title."]
  second.type("Title", "Alto")
  second.click("Keep")
  choose_song(second, "Zither")
  second.type("Angle", "10")
  keep_lob(second, "Mezzo")
  wait(1s)
  for tab in [first, second, open_tab("/")] {
    expect kept_titles(tab) == ["Zither", "Alto", "Mezzo"]
  }

  expect chosen(first) == "Zither" and readings(first) == untouched
}

test "a song that can't be read is reported, costs no other, and comes back with its singers" {
  set_time_limit(120s)
  tab = open_with_kept_song()
  keep_lob(tab, "Lob")
  key = key_of(tab, "Two Stalls")
  sound = tab.stored(:local, key) else panic("it's stored")
  damaged = each(sound[..40], sound.replace(`"up":50`, `"up":90`), sound.replace("Two Stalls", ""))
  tab.store(:local, key, damaged)
  tab.reload()
  expect tab.texts(css(".unread")) == ["1 kept song couldn't be read."]
  expect kept_titles(tab) == ["Lob"] and chosen(tab) == "Lob" and voices(tab) == "0 voices"
  throw_and_land(tab)
  keep_lob(tab, "Later")
  expect tab.stored(:local, key) == damaged

  tab.store(:local, key, sound)
  if each(true, false) { tab.reload() }
  expect kept_titles(tab) == ["Two Stalls", "Lob", "Later"] and tab.count(css(".unread")) == 0
  expect tab.texts(css(".scores")) == ["100% · 90%", "100%"] and stars_on(tab, "Lob") == "3 stars"
  choose_song(tab, "Two Stalls")
  expect score(tab) == "100% match"
}

fn delete_song(tab: BrowserTab, title: Str) {
  choose_song(tab, title)
  tab.click("Delete this song")
  tab.click("Delete")
}

test "a deleted song takes its singers, and carries on as a dare in each tab that's on it" {
  first = open_with_kept_song()
  choose_song(first, "Boing")
  set_up(first, -26, 91, 110, 50)
  throw_and_land(first)
  expect score(first) == "97% match" and voices(first) == "3 voices"
  second = open_tab("/")
  choose_song(second, "Two Stalls")
  second.type("Angle", "10")
  phrase = second.attribute(css(".phrase .in-head"), "points")

  delete_song(first, "Two Stalls")
  for tab in [first, second] {
    expect voices(tab) == "1 voice" and chosen(tab) == "A Dare" and kept_titles(tab) == []
    expect tab.attribute(css(".phrase .in-head"), "points") == phrase
    expect drawn_awnings(tab) == two_stalls_drawn and tab.count(css(".unread")) == 0
  }

  expect readings(first)[0] == "0°" and readings(second) == ["10°", "5.0 m/s", "12.0 m", "6.0 m"]
  second.type("Angle", "0")
  throw_and_land(second)
  expect score(second) == "100% match" and voices(second) == "1 voice"
  keep_as(second, "Two Stalls")
  expect chosen(second) == "Two Stalls" and readings(second) == untouched
  expect stars_on(second, "Two Stalls") == "0 stars" and voices(second) == "1 voice"
}

test "deleting needs a yes, and leaves storage as it was before the song was kept" {
  tab = open_tab("/")
  set_up(tab, 41, 166, 90, 70)
  throw_and_land(tab)
  keep_lob(tab, "Lob")
  throw_and_land(tab)
  without = storage_of(tab).filter((key, _) => key != "song")
  keep_lob(tab, "Twin")
  throw_and_land(tab)
  stored = storage_of(tab)
  expect voices(tab) == "3 voices"

  tab.click("Delete this song")
  if each(true, false) { tab.click("Cancel") } else { tab.press("escape") }
  expect storage_of(tab) == stored and chosen(tab) == "Twin"
  delete_song(tab, "Twin")
  expect storage_of(tab) == without and tab.is_focused("Hear the phrase")
  tab.reload()
  expect chosen(tab) == "First Flight" and kept_titles(tab) == ["Lob"]
}

test "a ninth song is refused until one is deleted" {
  tab = open_tab("/")
  for i in 1..=9 { keep_lob(tab, "Lob {i}") }
  expect refusals(tab) == ["You can keep eight songs at most. Delete one first."]
  delete_song(open_tab("/"), "Lob 3")
  expect refusals(tab) == []
  tab.click("Keep")
  expect kept_titles(tab) == [1, 2, 4, 5, 6, 7, 8, 9].map(i => "Lob {i}")
}

test "a tab that missed a deletion stores nothing more for that song" {
  tab = open_tab("/")
  keep_lob(tab, "Lob")
  tab.store(:local, key_of(tab, "Lob"), none, is_heard: false)
  stored = storage_of(tab)
  if each(true, false) { throw_and_land(tab) } else { tab.type("Angle", "10") }
  expect chosen(tab) == "A Dare" and storage_of(tab) == stored
}

test "a deleted song's dare doesn't replace the link's" {
  tab = open_tab("/?dare=boing.-26.91.130.40")
  tab.type("Angle", "10")
  keep_lob(tab, "Lob")
  delete_song(tab, "Lob")
  expect tab.texts(css("[role=tab]"))[..3] == ["A Dare", "A Dare (2)", "First Flight"]
  choose_song(tab, "A Dare")
  expect readings(tab)[0] == "10°" and tab.texts(css(".wanted .chip")) == ["Chest", "Head"]
}

test "deleting a song leaves the dare that it was kept from as it was" {
  tab = open_tab(two_stalls_link)
  set_up(tab, 0, 50, 125, 60)
  throw_and_land(tab)
  keep_as(tab, "Mine")
  is_sung = each(false, true)
  if is_sung {
    set_up(tab, 0, 50, 120, 60)
    throw_and_land(tab)
  }

  delete_song(tab, "Mine")
  expect tab.texts(css("[role=tab]"))[..3] == ["A Dare", "A Dare (2)", "First Flight"]
  expect tab.texts(css("[aria-selected=true]")) == ["A Dare (2)"] and chosen(tab) == "A Dare (2)"
  if is_sung {
    expect readings(tab) == ["0°", "5.0 m/s", "12.0 m", "6.0 m"] and score(tab) == "100% match"
  } else {
    expect readings(tab) == untouched and score(tab) is none
  }

  choose_song(tab, "A Dare")
  expect readings(tab) == ["0°", "5.0 m/s", "12.5 m", "6.0 m"] and score(tab) == "99% match"
  expect voices(tab) == "0 voices"
}

// All that a player has done at the chosen piece, and its phrase.
fn practice_in(tab: BrowserTab) -> (List<Text>, Text?, Int, Text?) {
  hints = tab.count(css(".hinted-path, .hinted-spot"))
  (readings(tab), score(tab), hints, tab.attribute(css(".phrase > :first-child"), "points"))
}

fn practice_at(tab: BrowserTab, title: Str) -> (List<Text>, Text?, Int, Text?) {
  choose_song(tab, title)
  practice_in(tab)
}

// Leaves the chosen piece as no other number would.
fn practice(tab: BrowserTab, number: Int) {
  set_up(tab, 0, 50, 120 + 5 * number, 60)
  throw_and_land(tab)
  for hint in ["Hint", "Another hint"][..number % 3] { tab.click(hint) }
}

type Loss = deleted_here | deleted_elsewhere | damaged

test "however a song goes, it's added as a dare, and all that was listed stays as it was" {
  set_time_limit(120s)
  tab = open_tab(each("/", two_stalls_link, "/?dare=boing.-26.91.130.40"))
  loss = each(Loss.all)
  practice(tab, 1)

  // The first two have one phrase, which is the link's if there is one.
  songs = ["One", "Twin", "Lob"]
  for i, title in songs {
    if title != "Lob" and tab.address() != "/" {
      choose_song(tab, "A Dare")
      keep_as(tab, title)
    } else {
      keep_lob(tab, title)
    }

    practice(tab, 2 + i)
  }

  for title in songs {
    listed = tab.texts(css("[role=tab]"))
    dares = listed.filter(it => it.starts_with("A Dare"))
    others = dares + ["First Flight"] + kept_titles(tab).filter(it => it != title)
    before = others.map(it => practice_at(tab, it))
    own = practice_at(tab, title)
    match loss {
      :deleted_here => delete_song(tab, title)
      :deleted_elsewhere => delete_song(open_tab("/"), title)
      :damaged => tab.store(:local, key_of(tab, title), "?")
    }

    expect tab.count(css("[role=tab]")) == listed.size and practice_in(tab) == own
    expect tab.texts(css("[role=tab]"))[dares.size] == chosen(tab)

    // Nor is what's done at the new dare shared with another.
    tab.type("Angle", "{10 + dares.size}")
    expect others.map(it => practice_at(tab, it)) == before
  }
}

test "a song that's deleted while a dart is in the air leaves the choir at once" {
  first = open_with_kept_song()
  second = open_tab("/")
  choose_song(second, each("Boing", "Two Stalls"))
  second.click("Throw")
  delete_song(first, "Two Stalls")
  expect second.is_visible("Listening…") and voices(second) == "0 voices"
  expect second.is_disabled("Together")
}

test "a song can be deleted when storage is full" {
  tab = open_with_kept_song()
  tab.set_storage_full(true)
  delete_song(tab, "Two Stalls")
  expect kept_titles(tab) == [] and voices(tab) == "0 voices" and tab.count(css(".unread")) == 0
}

test "a song that can't be read gives up its title and its place, and comes back as a ninth" {
  set_time_limit(120s)
  tab = open_tab("/")
  titles = List.filled_by(8, i => "Lob {i + 1}")
  for title in titles { keep_lob(tab, title) }
  key = key_of(tab, "Lob 1")
  sound = tab.stored(:local, key)
  tab.store(:local, key, "?")
  tab.reload()
  keep_lob(tab, "Lob 1")
  expect kept_titles(tab) == titles[1..] + ["Lob 1"]

  tab.store(:local, key, sound)
  tab.reload()
  expect kept_titles(tab) == titles + ["Lob 1"] and tab.count(css(".unread")) == 0
  keep_lob(tab, "Lob 10")
  expect refusals(tab) == ["You can keep eight songs at most. Delete one first."]
}

test "deleting a song takes its damaged singer, and leaves another song's" {
  tab = open_tab(two_stalls_link)
  keep_as(tab, "Mine")
  set_up(tab, 0, 50, 120, 60)
  throw_and_land(tab)
  lullaby = boing_singer.replace("boing", "lullaby")
  sound = tab.stored(:local, "choir") else panic("it has a singer")
  tab.store(:local, "choir", sound.replace(`"angle":0`, `"angle":900`).replace("]", ",{lullaby}]"))
  tab.visit("/")
  expect tab.texts(css(".unread")) == ["2 saved singers couldn't be read."]
  delete_song(tab, "Mine")
  expect tab.texts(css(".unread")) == ["1 saved singer couldn't be read."]
  expect tab.stored(:local, "choir") == save_of([lullaby])
}

test "deleting a song leaves a save that can't be read as it is" {
  tab = open_tab(two_stalls_link)
  keep_as(tab, "Mine")
  tab.store(:local, "choir", "?")
  tab.visit("/")
  delete_song(tab, "Mine")
  expect kept_titles(tab) == [] and tab.stored(:local, "choir") == "?"
  expect tab.texts(css(".unread")) == ["Your saved choir couldn't be read."]
}
