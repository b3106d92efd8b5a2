import test_tabs { BrowserTab, css, open_tab }
import ./helpers { FakeSpeaker, choose_song, set_up, throw_and_wait }
import ./speaker { Speaker }

with test_tabs, Speaker = FakeSpeaker {}

fn is_in_view(tab: BrowserTab, title: Str) -> Bool {
  frame = tab.bounding_box(css(".song-scroller"))
  name = tab.bounding_box(css("[role=tab]", text: title))
  frame.x - 1.0 <= name.x and name.x + name.width <= frame.x + frame.width + 1.0
}

test "on a phone, the chosen song is in view after a reload" {
  tab = open_tab("/")
  tab.resize(390, 700)
  expect not is_in_view(tab, "Encore")
  choose_song(tab, "Encore")
  tab.reload()
  expect is_in_view(tab, "Encore") and not tab.overflows_horizontally(css("html"))
}

test "the list follows the next song and a narrower window, and leaves the page where it is" {
  tab = open_tab("/")
  choose_song(tab, "There and Back")
  tab.resize(320, 700)
  expect is_in_view(tab, "There and Back")
  set_up(tab, -17, 90, 115, 80)
  throw_and_wait(tab)
  tab.click("Next song")
  expect is_in_view(tab, "Encore") and tab.bounding_box(css("h1")).y < 0.0
}
