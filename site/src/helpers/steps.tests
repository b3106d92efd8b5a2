// What a player does on the page, and then pages on which some of that has been done.
import test_tabs { BrowserTab, css, open_tab, role, wait }
import ./squares { two_stalls_link }

pub fn choose_song(tab: BrowserTab, title: Str) { tab.click(css("[role=tab]", text: title)) }

pub fn set_up(tab: BrowserTab, angle: Int, speed: Int, across: Int, up: Int) {
  tab.type("Angle", "{angle}")
  tab.type("Speed", "{speed}")
  tab.type("Listener across", "{across}")
  tab.type("Listener up", "{up}")
}

// Throws, and waits until any dart would have landed.
pub fn throw_and_wait(tab: BrowserTab) {
  tab.click("Throw")
  wait(6500ms)
}

// Throws, and cuts the flight short.
pub fn throw_and_land(tab: BrowserTab) {
  tab.click("Throw")
  tab.press("escape")
}

// Moves the pointer to a point that's given in meters.
pub fn point_to(tab: BrowserTab, x: F64, y: F64) {
  tab.point_at(role(:img, "The square"), x * 40.0, (12.0 - y) * 40.0)
}

// Types an awning's ends, in meters, and leaves the dialog open if they're refused.
pub fn move_awning(tab: BrowserTab, number: Int, left: (F64, F64), right: (F64, F64)) {
  tab.click("Move awning {number}")
  tab.type("Left end across", "{left.0}")
  tab.type("Left end up", "{left.1}")
  tab.type("Right end across", "{right.0}")
  tab.type("Right end up", "{right.1}")
  tab.click("Move")
}

// This leaves the dialog open if the song is refused.
pub fn keep_as(tab: BrowserTab, title: Str) {
  tab.click("Keep as a song")
  tab.type("Title", title)
  tab.click("Keep")
}

// On Boing, after a throw with its own aim. From the phrase's own spot, that's 100%.
pub fn open_with_boing_sung(across: Int = 130, up: Int = 40) -> BrowserTab {
  tab = open_tab("/")
  choose_song(tab, "Boing")
  set_up(tab, -26, 91, across, up)
  throw_and_wait(tab)
  tab
}

pub fn open_workshop() -> BrowserTab {
  tab = open_tab("/")
  tab.click("Write a song")
  tab
}

// The workshop, with just one awning.
pub fn open_with_one_stall() -> BrowserTab {
  tab = open_workshop()
  for _ in 0..4 { tab.click("Remove awning 2") }
  move_awning(tab, 1, (6.0, 2.0), (10.0, 2.0))
  tab
}

// The workshop, after `two_stalls_throw` in `two_stalls`.
pub fn open_with_two_stalls() -> BrowserTab {
  tab = open_with_one_stall()
  tab.type("Perch", "the balcony")
  tab.type("Wind", "2 m/s to the right")
  tab.click("Add an awning")
  move_awning(tab, 2, (18.0, 3.0), (22.0, 5.0))
  set_up(tab, 0, 50, 120, 60)
  throw_and_wait(tab)
  tab
}

// On the kept song Two Stalls, which has singers of 90% and 100%.
pub fn open_with_kept_song() -> BrowserTab {
  tab = open_tab(two_stalls_link)
  keep_as(tab, "Two Stalls")
  tab.visit("/")
  for across in [140, 120] {
    set_up(tab, 0, 50, across, 60)
    throw_and_land(tab)
  }

  tab
}
