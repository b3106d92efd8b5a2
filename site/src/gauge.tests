import test_tabs { BoundingBox, BrowserTab, css, open_blank_tab, open_tab, wait }
import ./helpers/shown { boing_end, gauge }
import ./helpers/sound { FakeSpeaker }
import ./helpers/squares { two_stalls_link }
import ./helpers/steps { choose_song, open_with_boing_sung, set_up, throw_and_land }
import ./speaker { Speaker }

with test_tabs, Speaker = FakeSpeaker {}

test "there's no gauge without a last throw, and then it reads that throw's end" {
  tab = open_with_boing_sung()
  expect gauge(tab) == boing_end and tab.count(css(".gauge.in-head")) == 1
  choose_song(tab, "Hiccup")
  expect gauge(tab) is none
}

test "the gauge follows the dart, in the dart's own register" {
  tab = open_tab("/")
  set_up(tab, 41, 166, 90, 70)
  tab.click("Throw")
  expect gauge(tab) == "0.00 s, 16.60 m/s, Squeak"

  // The latest frame is at most 17 ms old, so it's in the tick that began 19 ms ago.
  wait(419ms)
  expect gauge(tab) == "0.40 s, 13.80 m/s, Squeak" and tab.count(css(".dart.in-squeak")) == 1
  wait(1s)
  expect gauge(tab) == "1.40 s, 10.13 m/s, Head, 4.37 m/s short of Squeak"
  expect tab.count(css(".gauge.in-head, .dart.in-head")) == 2

  // The awnings are still settling.
  wait(800ms)
  expect tab.texts(css(".gauge .time")) == ["2.02 s"] and tab.is_visible("Listening…")
}

test "there's no gauge while the phrase or the choir is playing" {
  set_time_limit(120s)
  tab = open_with_boing_sung()
  tab.click(each("Hear the phrase", "Together", "In a round"))
  always(() => gauge(tab) is none, () => wait(2500ms))
  wait(500ms)
  expect gauge(tab) == boing_end
}

test "on a dare, the gauge reads a stopped throw's end, in the dare's own wind" {
  tab = open_tab(two_stalls_link)
  expect gauge(tab) is none
  set_up(tab, 0, 50, 120, 60)
  throw_and_land(tab)
  expect gauge(tab) == "5.98 s, 8.83 m/s, Chest, 1.67 m/s short of Head"
}

const chart_and_panels = ".plot, .panel"
const chart_and_gauge = ".plot, .instruments"

// They're measured from the top of the page, however it's scrolled.
fn places(tab: BrowserTab, selector: Str) -> List<BoundingBox> {
  top = tab.bounding_box(css(".page")).y
  tab.bounding_boxes(css(selector)).map(box => BoundingBox { ..box, y: box.y - top })
}

test "nothing shifts as the gauge and the slider come and go" {
  set_time_limit(120s)
  tab = open_tab("/")
  tab.resize(each(320, 390, 600, 880, 1280), 720)

  // The first throw of all takes away the instructions.
  throw_and_land(tab)
  choose_song(tab, "Boing")
  before = places(tab, chart_and_panels)
  for key in ["t", "escape", "h", "escape"] {
    tab.press(key)
    expect places(tab, chart_and_panels) == before and (gauge(tab) is none) == (key == "h")
  }

  // Here the panels below grow with what's sung, so this measures just the chart's.
  tab.click("Write a song")
  chart = tab.bounding_box(css(".stage .panel"))
  tab.press("t")
  expect tab.bounding_box(css(".stage .panel")) == chart and gauge(tab) is not none
}

// After the first throw of all, which takes away the instructions.
fn open_at(width: Int, has_touch: Bool) -> BrowserTab {
  tab = open_blank_tab()
  if has_touch { tab.add_touch_screen() }
  tab.resize(width, 844)
  tab.visit("/")
  throw_and_land(tab)
  tab
}

test "on a touch screen, the workshop's chart holds still at a throw and at a change of wind" {
  tab = open_at(390, true)
  tab.click("Write a song")
  before = places(tab, chart_and_gauge)
  throw_and_land(tab)
  expect places(tab, chart_and_gauge) == before and gauge(tab) is not none
  tab.type("Wind", "3 m/s to the right")
  expect places(tab, chart_and_gauge) == before and gauge(tab) is none
}

test "the chart holds still at a song's first throw, where its buttons barely fit" {
  (width, has_touch) = each((320, true), (861, false))
  tab = open_at(width, has_touch)
  choose_song(tab, "Boing")
  before = places(tab, chart_and_gauge)
  throw_and_land(tab)
  expect places(tab, chart_and_gauge) == before
}

test "in any window, the longest reading and the slider fit their panel, clear of each other" {
  set_time_limit(120s)
  tab = open_tab("/")
  set_up(tab, 41, 166, 90, 70)
  throw_and_land(tab)
  tab.type("Moment", "70")
  expect gauge(tab) == "1.40 s, 10.13 m/s, Head, 4.37 m/s short of Squeak"
  for width in [320, 390, 481, 861, 1280] {
    tab.resize(width, 720)
    room = tab.bounding_box(css(".instruments"))
    boxes = tab.bounding_boxes(css(".instruments span, .instruments input"))
    for i, box in boxes {
      expect room.x <= box.x and box.x + box.width <= room.x + room.width + 0.1
      expect room.y <= box.y and box.y + box.height <= room.y + room.height + 0.1
      expect box.height >= 16.0 and not boxes[..i].any(other => other.overlaps(box))
    }

    for part in ["html", ".time", ".airspeed", ".register", ".shortfall"] {
      expect not tab.overflows_horizontally(css(part))
    }

    expect tab.bounding_box("Moment").width >= 200.0 and tab.bounding_box("Moment").height >= 24.0
  }

  // On a laptop, it shares the screen with the square.
  slider = tab.bounding_box("Moment")
  expect slider.y + slider.height - tab.bounding_box(css(".page")).y < 720.0
}
