import test_tabs { BrowserTab, css, open_tab, wait }
import ./helpers/shown { chosen, readings, score, stars_on, untouched, voices }
import ./helpers/sound { FakeSpeaker }
import ./helpers/steps { choose_song, open_with_boing_sung, point_to, set_up, throw_and_wait }
import ./speaker { Speaker }
import ./songs { Song }

with test_tabs, Speaker = FakeSpeaker {}

const boing_sliders: List<Text> = ["-20°", "9.1 m/s", "11.0 m", "5.0 m"]

// The throw is 97%, and then the angle is moved.
fn open_with_boing_reaimed() -> BrowserTab {
  tab = open_with_boing_sung(across: 110, up: 50)
  tab.type("Angle", "-20")
  tab
}

test "a reload brings back the chosen song, its sliders and its last throw, in silence" {
  tab = open_with_boing_reaimed()
  lines = [css(".trail .in-head polyline"), css("g.solo polyline.in-head")]
  (screen, drawn) = (tab.screen(), lines.map(line => tab.attribute(line, "points")))
  tab.click("Hint")
  tab.reload()
  expect chosen(tab) == "Boing" and readings(tab) == boing_sliders and score(tab) == "97% match"
  expect tab.screen() == screen and lines.map(line => tab.attribute(line, "points")) == drawn
  expect tab.count(css(".hinted-path")) == 0 and tab.count(css(".playhead")) == 0
  expect Speaker.play.calls.size == 1 and voices(tab) == "1 voice"
  choose_song(tab, "Hiccup")
  expect readings(tab) == untouched and score(tab) is none
  tab.reload()
  expect chosen(tab) == "Hiccup"
}

test "every song comes back with its own perch and wind, even if its dart hadn't landed" {
  tab = open_tab("/")
  for song in Song.all {
    choose_song(tab, song.title)
    (aim, spot) = (song.model.aim, song.model.listener)
    set_up(tab, aim.angle, aim.speed, spot.across, spot.up)
    tab.click("Throw")
  }

  tab.reload()
  for song in Song.all {
    choose_song(tab, song.title)
    expect readings(tab)[0] == "{song.model.aim.angle}°" and score(tab) == "100% match"
  }
}

test "nothing that's done at a dare is remembered" {
  tab = open_with_boing_reaimed()
  tab.visit("/?dare=boing.-25.90.125.40")
  expect chosen(tab) == "A Dare" and readings(tab) == untouched
  set_up(tab, -25, 90, 125, 40)
  throw_and_wait(tab)
  expect score(tab) == "100% match"
  tab.reload()
  expect chosen(tab) == "A Dare" and readings(tab) == untouched and score(tab) is none
  tab.visit("/")
  expect chosen(tab) == "Boing" and readings(tab) == boing_sliders and score(tab) == "97% match"
  expect voices(tab) == "1 voice"
}

test "two tabs leave each other alone, and a third has the changes of both" {
  (first, second) = (open_tab("/"), open_tab("/"))
  choose_song(first, "Boing")
  first.type("Angle", "10")
  choose_song(second, "Hiccup")
  second.type("Angle", "20")
  wait(1s)
  expect chosen(first) == "Boing" and readings(first)[0] == "10°"

  third = open_tab("/")
  expect chosen(third) == "Hiccup" and readings(third)[0] == "20°"
  choose_song(third, "Boing")
  expect readings(third)[0] == "10°"
  choose_song(first, "Hiccup")
  expect readings(first) == untouched
}

test "a setup that can't be read starts as new, with no notice, and costs nothing else" {
  tab = open_with_boing_reaimed()
  choose_song(tab, "Hiccup")
  tab.type("Angle", "20")
  text = tab.stored(:local, "setup/boing") else panic("Boing has a setup")
  tab.store(:local, "setup/boing", none)
  tab.reload()
  as_new = tab.screen()
  damaged =
    each(text.replace("-20", "999"), text.replace("-26", "999"), text.replace("}", ""), `{}`)
  tab.store(:local, "setup/boing", damaged)
  tab.reload()
  expect readings(tab)[0] == "20°" and tab.screen() == as_new
  choose_song(tab, "Boing")
  expect readings(tab) == untouched and score(tab) is none
  expect stars_on(tab, "Boing") == "3 stars" and voices(tab) == "1 voice"
}

test "a chosen song that this page doesn't have gives way to the first" {
  tab = open_tab("/")
  tab.store(:local, "song", "lullaby")
  tab.reload()
  expect chosen(tab) == "First Flight"
}

test "a drag is remembered when it's let go, and not when it's called off" {
  tab = open_with_boing_reaimed()
  point_to(tab, 11.0, 6.0)
  tab.pointer_down()
  point_to(tab, 13.0, 5.0)
  tab.pointer_up()
  point_to(tab, 6.0, 9.0)
  tab.pointer_down()

  // A throw by the keyboard stands, even though its drag doesn't.
  is_thrown = each(false, true)
  if is_thrown { tab.press("t") }
  tab.press("escape")
  tab.pointer_up()
  tab.reload()
  expect readings(tab) == ["-20°", "9.1 m/s", "13.0 m", "4.0 m"]
  expect score(tab) == (if is_thrown { "No match" } else { "97% match" })
}

test "a drag that changes nothing doesn't undo another tab's change" {
  tab = open_tab("/")
  elsewhere = json.encode(Setup { throw: Song.first_flight.model })
  tab.store(:local, "setup/first_flight", elsewhere)
  point_to(tab, 18.5, 9.0)
  tab.pointer_down()
  if each(false, true) {
    point_to(tab, 9.0, 9.0)
    tab.press("escape")
  }

  tab.pointer_up()
  tab.reload()
  expect readings(tab) == ["41°", "16.6 m/s", "9.0 m", "7.0 m"]
}

test "with no room to store anything, the game plays without a word and keeps its singers" {
  (tab, roomy) = (open_tab("/"), open_tab("/", browser: "roomy"))
  tab.set_storage_full(true)
  for either in [tab, roomy] { set_up(either, 41, 166, 90, 70) }
  expect tab.screen() == roomy.screen()
  throw_and_wait(tab)

  // This singer isn't in the save, so reading that again would lose it.
  tab.set_storage_full(each(true, false))
  tab.type("Angle", "10")
  open_tab("/").type("Angle", "20")
  wait(1s)
  expect readings(tab)[0] == "10°" and score(tab) == "100% match" and voices(tab) == "1 voice"
}

test "a good throw that comes back seats nobody, and doesn't blame singers who aren't there" {
  tab = open_with_boing_reaimed()
  tab.store(:local, "choir", none)
  tab.reload()
  tab.type("Angle", "-26")
  expect score(tab) == "97% match" and voices(tab) == "0 voices"
  expect stars_on(tab, "Boing") == "0 stars" and tab.stored(:local, "choir") is none
  expect tab.texts(css(".outcome footer > span")) == ["Not in the choir"]
  throw_and_wait(tab)
  expect tab.texts(css(".outcome footer > span")) == ["In the choir"]
}
