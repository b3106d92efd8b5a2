import test_tabs { BrowserTab, css, open_tab, role }
import ./helpers/shown { chosen }
import ./helpers/sound { FakeSpeaker }
import ./helpers/steps {
  choose_song, keep_as, open_workshop, set_up, throw_and_land, throw_and_wait,
}
import ./speaker { Speaker }

with test_tabs, Speaker = FakeSpeaker {}

fn is_in_view(tab: BrowserTab, title: Str) -> Bool {
  frame = tab.bounding_box(css(".song-scroller"))
  name = tab.bounding_box(css("[role=tab]", text: title))
  frame.x - 1.0 <= name.x and name.x + name.width <= frame.x + frame.width + 1.0
}

test "on a phone, the chosen song is in view after a reload" {
  tab = open_tab("/")
  tab.resize(390, 700)
  expect not is_in_view(tab, "Encore")
  choose_song(tab, "Encore")
  tab.reload()
  expect is_in_view(tab, "Encore") and not tab.overflows_horizontally(css("html"))
}

test "the list follows the next song and a narrower window, and leaves the page where it is" {
  tab = open_tab("/")
  choose_song(tab, "There and Back")
  tab.resize(320, 700)
  expect is_in_view(tab, "There and Back")
  set_up(tab, -17, 90, 115, 80)
  throw_and_wait(tab)
  tab.click("Next song")
  expect is_in_view(tab, "Encore") and tab.bounding_box(css("h1")).y < 0.0
}

test "with sixteen songs and long titles, each can be reached and seen, and the square still fits" {
  set_time_limit(120s)
  tab = open_workshop()
  throw_and_land(tab)
  titles =
    List.filled_by(8, i => "{if i == 7 { "W".repeat(23) } else { "The long, long way home" }}{i}")
  for title in titles {
    tab.click("Write a song")
    keep_as(tab, title)
    expect is_in_view(tab, title)
    throw_and_land(tab)
  }

  for (width, height) in [(320, 568), (844, 390), (1280, 720)] {
    tab.resize(width, height)
    tab.reload()
    expect chosen(tab) == titles[7] and is_in_view(tab, titles[7])
    expect not tab.overflows_horizontally(css("html"))
      and not tab.overflows_horizontally(css(".choir"))
    expect tab.bounding_box(role(:img, "The square")).y < 100.0
  }

  tab.resize(390, 700)
  tab.focus(css("[role=tab]", text: titles[7]))
  for title in tab.texts(css("[role=tab]")) {
    tab.press("right")
    expect chosen(tab) == title and is_in_view(tab, title)
  }
}
