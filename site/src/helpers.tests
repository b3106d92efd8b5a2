import test_tabs { BrowserTab, css, role, wait }
import ./curve { Note }
import ./register { Register }

// A steady note that lasts for `ticks`.
pub fn held(register: Register, ticks: Size, bend: Int = 0) -> List<Note> {
  List.filled(ticks, Note { register, cents: i32(register.cents + bend) })
}

// Moves the pointer to a point that's given in meters.
pub fn point_to(tab: BrowserTab, x: F64, y: F64) {
  tab.point_at(role(:img, "The square"), x * 40.0, (12.0 - y) * 40.0)
}

pub fn choose_song(tab: BrowserTab, title: Str) { tab.click(css("[role=tab]", text: title)) }

// The angle, the speed and the listener's place, as the sliders show them.
pub fn readings(tab: BrowserTab) -> List<Text> { tab.texts(css(".reading")) }

pub fn set_up(tab: BrowserTab, angle: Int, speed: Int, across: Int, up: Int) {
  tab.type("Angle", "{angle}")
  tab.type("Speed", "{speed}")
  tab.type("Listener across", "{across}")
  tab.type("Listener up", "{up}")
}

// Throws, and waits until any dart would have landed.
pub fn throw_and_wait(tab: BrowserTab) {
  tab.click("Throw")
  wait(6500ms)
}
