import test_tabs { css, open_tab, wait }
import ./helpers/shown { score, stars_on, voices }
import ./helpers/sound { FakeSpeaker }
import ./helpers/steps { choose_song, set_up, throw_and_wait }
import ./helpers/stored { boing_singer, save_of }
import ./speaker { Speaker }

with test_tabs, Speaker = FakeSpeaker {}

test "a song's stars appear when the dart lands, and outlast a worse throw and a reload" {
  tab = open_tab("/")
  set_up(tab, 41, 166, 90, 70)
  tab.click("Throw")
  wait(1s)
  expect stars_on(tab, "First Flight") == "0 stars"
  wait(2s)
  expect stars_on(tab, "First Flight") == "3 stars" and tab.is_visible("In the choir")
  tab.type("Speed", "50")
  throw_and_wait(tab)
  expect not tab.is_visible("In the choir")
  tab.reload()
  expect stars_on(tab, "First Flight") == "3 stars" and stars_on(tab, "Boing") == "0 stars"
}

test "a good throw counts for its own song, even if the player leaves while it's in the air" {
  tab = open_tab("/")
  set_up(tab, 41, 166, 90, 70)
  tab.click("Throw")
  choose_song(tab, "Boing")
  expect stars_on(tab, "First Flight") == "3 stars" and stars_on(tab, "Boing") == "0 stars"
}

test "two tabs that throw at the same time both keep their singers" {
  (first, second) = (open_tab("/"), open_tab("/"))
  set_up(first, 41, 166, 90, 70)
  choose_song(second, "Boing")
  set_up(second, -26, 91, 130, 40)
  first.click("Throw")
  second.click("Throw")
  wait(4s)
  expect stars_on(first, "First Flight") == "3 stars" and stars_on(first, "Boing") == "3 stars"
}

test "a save that's damaged doesn't stop the game" {
  tab = open_tab("/")
  tab.store(:local, "choir", `{"entries":[{"song":"boing","throw":{"aim":{"angle":900}}}]}`)
  tab.reload()
  set_up(tab, 41, 166, 90, 70)
  throw_and_wait(tab)
  expect stars_on(tab, "First Flight") == "3 stars"
}

test "a singer that can't be read is reported, and neither it nor a good one is lost" {
  tab = open_tab("/")
  stranger = boing_singer.replace("boing", "lullaby")
  tab.store(:local, "choir", save_of([stranger, boing_singer]))
  tab.reload()
  expect voices(tab) == "1 voice" and stars_on(tab, "Boing") == "3 stars"
  expect tab.texts(css(".unread")) == ["1 saved singer couldn't be read."]

  set_up(tab, 41, 166, 90, 70)
  throw_and_wait(tab)
  tab.reload()
  expect voices(tab) == "2 voices"
  expect stars_on(tab, "First Flight") == "3 stars" and stars_on(tab, "Boing") == "3 stars"
  expect (tab.stored(:local, "choir") else "").contains(stranger)
}

test "a save that can't be read at all is reported, and set aside by the next throw" {
  tab = open_tab("/")
  expect tab.count(css(".unread")) == 0
  cut_short = "\{\"entries\":[{boing_singer}"
  tab.store(:local, "choir", cut_short)
  tab.reload()
  expect tab.texts(css(".unread")) == ["Your saved choir couldn't be read."]

  set_up(tab, 41, 166, 90, 70)
  throw_and_wait(tab)
  expect voices(tab) == "1 voice" and tab.count(css(".unread")) == 0
  expect tab.stored(:local, "choir.unread") == cut_short
}

test "with no room to save, a throw still flies and is scored" {
  tab = open_tab("/")
  tab.set_storage_full(true)
  set_up(tab, 41, 166, 90, 70)
  throw_and_wait(tab)
  expect score(tab) == "100% match"
  expect stars_on(tab, "First Flight") == "3 stars"
}

test "a fourth throw that ties is told so, and only the first three are saved" {
  tab = open_tab("/")
  choose_song(tab, "Boing")
  var rewards = List<Text>()
  for across in [131, 129, 132, 130] {
    set_up(tab, -26, 91, across, 40)
    tab.click("Throw")
    wait(3s)
    expect score(tab) == "100% match"
    rewards.extend(tab.texts(css(".outcome footer > span")))
  }

  expect rewards == ["In the choir", "In the choir", "In the choir", "The choir has three as good"]
  seated = ["131", "129", "132"].map(across => boing_singer.replace("130", across))
  expect tab.stored(:local, "choir") == save_of(seated)

  // It's still about the throw that was made, when one of the singers is set up again.
  tab.type("Listener across", "131")
  expect tab.is_visible("The choir has three as good")
}

test "the singers stay in sight while another throw, or one at a dare, is in the air" {
  tab = open_tab(each("/", "/?dare=hiccup.10.100.50.50"))
  tab.store(:local, "choir", save_of([boing_singer]))
  tab.click("Throw")
  wait(100ms)
  expect tab.is_visible("Listening…")
  expect voices(tab) == "1 voice" and stars_on(tab, "Boing") == "3 stars"
}

test "a saved singer who earns no seat on this page is reported, and outlasts a throw" {
  tab = open_tab("/")

  // A page with another Boing could have written this, and so could one lost minus sign.
  stranger = boing_singer.replace("-26", "26")
  tab.store(:local, "choir", save_of([stranger]))
  tab.click("Throw")
  tab.reload()
  expect (tab.stored(:local, "choir") else "").contains(stranger)
  expect tab.texts(css(".unread")) == ["1 saved singer no longer earns a seat."]
}

test "a save whose list of entries has gone isn't taken for an empty choir" {
  tab = open_tab("/")
  tab.store(:local, "choir", "\{\"entrees\":[{boing_singer}]}")
  expect tab.texts(css(".unread")) == ["Your saved choir couldn't be read."]
}
