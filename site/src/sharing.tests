import tasks
import test_tabs { css, open_tab, wait }
import ./copier { Copier }
import ./flight { Angle }
import ./helpers/shown { chosen, drawn_awnings, score, voices }
import ./helpers/sound { FakeSpeaker }
import ./helpers/squares { on_balcony, two_stalls_drawn, two_stalls_link }
import ./helpers/steps { choose_song, open_workshop, set_up, throw_and_wait }
import ./speaker { Speaker }

with test_tabs, Speaker = FakeSpeaker {}

test "a dare's link makes the throw that was made into a friend's phrase" {
  mine = open_tab("/")
  choose_song(mine, "Headwind")
  expect not mine.is_visible("Dare a friend")
  set_up(mine, 22, 36, 60, 50)
  throw_and_wait(mine)
  mine.type("Angle", "70")
  mine.click("Dare a friend")
  link = mine.copied() else ""
  expect link.starts_with("http") and link.ends_with("/?dare=headwind.22.36.60.50")

  theirs = open_tab("/?dare=headwind.22.36.60.50", browser: "friend")
  expect chosen(theirs) == "A Dare"
  expect theirs.texts(css(".wanted .chip")) == mine.texts(css(".sung .chip"))
  expect theirs.texts(css(".wind")) == ["Wind 4 m/s to the left"]
  set_up(theirs, 22, 36, 60, 50)
  throw_and_wait(theirs)
  expect score(theirs) == "100% match"
}

test "a dare is practiced apart from its song, and seats nobody in the choir" {
  tab = open_tab("/?dare=boing.-26.91.130.40")
  set_up(tab, -26, 91, 130, 40)
  throw_and_wait(tab)
  expect voices(tab) == "0 voices" and tab.count(css(".outcome footer")) == 0
  choose_song(tab, "Boing")
  expect tab.count(css(".score")) == 0
  choose_song(tab, "A Dare")
  expect score(tab) == "100% match"
}

test "a broken dare says so, and opens the first song" {
  tab = open_tab("/?dare=boing.-26")
  expect tab.is_visible("The dare in this link couldn't be read. Ask for it again.")
  expect chosen(tab) == "First Flight" and tab.count(css("[role=tab]")) == 8
}

test "a dare that's sent back keeps its perch and its wind" {
  tab = open_tab("/?dare=headwind.22.36.60.50")
  throw_and_wait(tab)
  tab.click("Dare a friend")
  expect (tab.copied() else "").ends_with("/?dare=headwind.40.60.185.80")
}

test "a link brings its own square to a new browser, stores nothing, and is sent back with it" {
  tab = open_tab(two_stalls_link)
  expect chosen(tab) == "A Dare" and tab.count(css("[role=tab]")) == 9
  expect drawn_awnings(tab) == two_stalls_drawn
  expect tab.attribute(css(".thrower"), "transform") == on_balcony
  expect tab.texts(css(".wind")) == ["Wind 2 m/s to the right"]
  set_up(tab, 0, 50, 140, 60)
  throw_and_wait(tab)
  expect score(tab) == "90% match" and voices(tab) == "0 voices"
  tab.click("Dare a friend")
  expect (tab.copied() else "").ends_with(two_stalls_link.replace(".120.", ".140."))
  expect tab.stored_keys(:local).is_empty()
}

test "a link with an awning's end 9.0 m up is reported as unreadable" {
  tab = open_tab(two_stalls_link.replace("220-50", "220-90"))
  expect tab.is_visible("The dare in this link couldn't be read. Ask for it again.")
  expect chosen(tab) == "First Flight"
}

// `text` is what's on the clipboard.
data FakeCopier { is_allowed: Bool = false, delay: Duration = 0s, text: Text = "" }

FakeCopier is Copier {
  fn write(edit self, text: Str) -> Copier.write {
    if @delay > 0s { _ = tasks.sleep(@delay) }
    if not @is_allowed { return :refused }
    @text = text
    :copied
  }
}

const field = "Link to your dare"

// A page test can't see what's selected, so test/clipboard.py checks that.
test "a link that can't be copied is shown once, in a field with the focus"
    with Copier = FakeCopier {} {
  tab = open_tab("/")
  choose_song(tab, "There and Back")
  set_up(tab, -17, 90, 115, 80)
  throw_and_wait(tab)
  tab.press_in("Dare a friend", "enter")
  tab.press_in("Dare a friend", "enter")
  expect tab.texts(css(".toast")) == []
  expect tab.count(field) == 1 and tab.is_focused(field)
  link = tab.value(field)
  expect link.starts_with("http") and link.ends_with("/?dare=there_and_back.-17.90.115.80")
}

test "the link can be closed, which gives the focus back, and shown again"
    with Copier = FakeCopier {} {
  tab = open_tab("/")
  throw_and_wait(tab)
  tab.click("Dare a friend")
  if each(true, false) { tab.press("escape") } else { tab.click("Close the link") }
  expect tab.count(field) == 0 and tab.is_focused("Dare a friend")
  tab.press("enter")
  expect tab.is_focused(field)
}

test "a press that comes while the browser is deciding on the last is the one that's shown"
    with Copier = FakeCopier { delay: 2s } {
  tab = open_tab("/")
  for angle in ["10", "20"] {
    tab.type("Angle", angle)
    tab.click("Throw")
    tab.click("Dare a friend")
  }

  wait(5s)
  expect tab.value(field).ends_with("/?dare=first_flight.20.60.185.80")
}

const success = "Link copied. Whoever opens it has to match your solo. ×"

data Press { angle: Angle, is_allowed: Bool }
type Presses = List<Press> where it.size <= 4

test "each press either copies its link and says so, or shows it" (presses: Presses)
    with Copier = FakeCopier {} {
  set_time_limit(120s)
  tab = open_tab("/")
  tab.set_frame_rate(1)
  tab.click("Mute")
  for press in presses {
    tab.type("Angle", "{press.angle}")

    // This outlasts the notice of an earlier press.
    throw_and_wait(tab)
    Copier.is_allowed = press.is_allowed
    tab.click("Dare a friend")
    ending = "/?dare=first_flight.{press.angle}.60.185.80"
    if press.is_allowed {
      expect Copier.text.ends_with(ending)
      expect tab.texts(css(".toast")) == [success] and tab.count(field) == 0
    } else {
      expect tab.texts(css(".toast")) == [] and tab.count(field) == 1
      expect tab.value(field).ends_with(ending) and tab.is_focused(field)
    }
  }
}

test "a square with no awnings can be sent as a dare, and sung in another browser" {
  mine = open_workshop()
  expect mine.texts(css(".instructions li"))[0] == "Drag the awnings"
  for _ in 0..5 { mine.click("Remove awning 1") }
  throw_and_wait(mine)
  mine.click("Dare a friend")
  expect (mine.copied() else "").ends_with("?dare=barrel_0.40.60.185.80")

  theirs = open_tab("/?dare=barrel_0.40.60.185.80", browser: "friend")
  expect drawn_awnings(theirs) == [] and theirs.texts(css(".wanted .chip")) == ["Hum", "Chest"]
  throw_and_wait(theirs)
  expect score(theirs) == "100% match"
}
