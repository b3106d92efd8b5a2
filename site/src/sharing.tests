import test_tabs { css, open_tab, wait }
import ./copier { Copier }
import ./flight { Angle }
import ./helpers { FakeSpeaker, choose_song, set_up, throw_and_wait }
import ./speaker { Speaker }

with test_tabs, Speaker = FakeSpeaker {}

test "a dare's link makes the throw that was made into a friend's phrase" {
  mine = open_tab("/")
  choose_song(mine, "Headwind")
  expect not mine.is_visible("Dare a friend")
  set_up(mine, 22, 36, 60, 50)
  throw_and_wait(mine)
  mine.type("Angle", "70")
  mine.click("Dare a friend")
  link = mine.copied() else ""
  expect link.starts_with("http") and link.ends_with("/?dare=headwind.22.36.60.50")

  theirs = open_tab("/?dare=headwind.22.36.60.50", browser: "friend")
  expect theirs.texts(css("h2")).first() == "A Dare"
  expect theirs.texts(css(".wanted .chip")) == mine.texts(css(".sung .chip"))
  expect theirs.texts(css(".wind")) == ["Wind 4 m/s to the left"]
  set_up(theirs, 22, 36, 60, 50)
  throw_and_wait(theirs)
  expect theirs.texts(css(".score strong")) == ["100% match"]
}

test "a dare is practiced apart from its song, and seats nobody in the choir" {
  tab = open_tab("/?dare=boing.-26.91.130.40")
  set_up(tab, -26, 91, 130, 40)
  throw_and_wait(tab)
  expect tab.texts(css(".voices")) == ["0 voices"] and tab.count(css(".outcome footer")) == 0
  choose_song(tab, "Boing")
  expect tab.count(css(".score")) == 0
  choose_song(tab, "A Dare")
  expect tab.texts(css(".score strong")) == ["100% match"]
}

test "a broken dare says so, and opens the first song" {
  tab = open_tab("/?dare=boing.-26")
  expect tab.is_visible("The dare in this link couldn't be read. Ask for it again.")
  expect tab.texts(css("h2")).first() == "First Flight" and tab.count(css("[role=tab]")) == 8
}

test "a dare that's sent back keeps its perch and its wind" {
  tab = open_tab("/?dare=headwind.22.36.60.50")
  throw_and_wait(tab)
  tab.click("Dare a friend")
  expect (tab.copied() else "").ends_with("/?dare=headwind.40.60.185.80")
}

// `text` is what's on the clipboard.
data FakeCopier { is_allowed: Bool = false, text: Text = "" }

FakeCopier is Copier {
  fn write(edit self, text: Str) -> Copier.write {
    if not @is_allowed { return :refused }
    @text = text
    :copied
  }
}

const field = "Link to your dare"

test "a link that can't be copied is shown once, with the focus and all selected"
    with Copier = FakeCopier {} {
  tab = open_tab("/")
  choose_song(tab, "There and Back")
  set_up(tab, -17, 90, 115, 80)
  throw_and_wait(tab)
  tab.press_in("Dare a friend", "enter")
  tab.press_in("Dare a friend", "enter")
  expect tab.texts(css(".toast")) == []
  expect tab.count(field) == 1 and tab.is_focused(field)
  link = tab.value(field)
  expect link.starts_with("http") and link.ends_with("/?dare=there_and_back.-17.90.115.80")

  // The keyboard copies whatever is selected.
  tab.press("ctrl+c")
  expect tab.copied() == link
}

const success = "Link copied. Whoever opens it has to match your solo. ×"

data Press { angle: Angle, is_allowed: Bool }
type Presses = List<Press> where it.size <= 4

test "each press either copies its link and says so, or shows it" (presses: Presses)
    with Copier = FakeCopier {} {
  set_time_limit(120s)
  tab = open_tab("/")
  tab.set_frame_rate(1)
  for press in presses {
    tab.type("Angle", "{press.angle}")

    // This outlasts the notice of an earlier press.
    throw_and_wait(tab)
    Copier.is_allowed = press.is_allowed
    tab.click("Dare a friend")
    ending = "/?dare=first_flight.{press.angle}.60.185.80"
    if press.is_allowed {
      expect Copier.text.ends_with(ending)
      expect tab.texts(css(".toast")) == [success] and tab.count(field) == 0
    } else {
      expect tab.texts(css(".toast")) == [] and tab.count(field) == 1
      expect tab.value(field).ends_with(ending) and tab.is_focused(field)
    }
  }
}
