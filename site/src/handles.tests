import test_tabs { BrowserTab, css, open_tab, role, wait }
import ./helpers/shown { drawn_awnings, place_of, readings, refusals, untouched }
import ./helpers/sound { FakeSpeaker }
import ./helpers/squares { usual_drawn }
import ./helpers/steps { open_workshop, point_to, set_up, throw_and_land }
import ./speaker { Speaker }

with test_tabs, Speaker = FakeSpeaker {}

// The second of the usual awnings is level, from (10.2, 2.4) to (13.8, 2.4).
fn second(tab: BrowserTab) -> Text { drawn_awnings(tab)[1] }

fn pull(tab: BrowserTab, from: (F64, F64), to: (F64, F64)) {
  point_to(tab, from.0, from.1)
  tab.pointer_down()
  point_to(tab, to.0, to.1)
}

fn open_after_throw() -> BrowserTab {
  tab = open_workshop()
  throw_and_land(tab)
  tab
}

test "a drag moves an awning by its middle, its rail or either end, and clears the last throw" {
  set_time_limit(120s)
  tab = open_after_throw()
  (from, to, moved) = each(
    ((12.0, 2.4), (6.0, 7.4), "4.2 7.4 7.8 7.4"),
    ((11.0, 2.2), (11.52, 3.17), "10.7 3.4 14.3 3.4"),
    ((10.2, 2.4), (9.5, 4.0), "9.5 4.0 13.8 2.4"),
    ((13.9, 2.5), (13.0, 1.1), "10.2 2.4 12.9 1.0"),
  )

  pull(tab, from, to)
  expect tab.count(css(".trail")) == 1 and tab.count(css(".outline")) == 1
  tab.pointer_up()
  expect second(tab) == moved and tab.count(css(".trail, .outline")) == 0
  tab.reload()
  expect second(tab) == moved and readings(tab) == untouched
}

test "a drag that's called off, refused or goes nowhere changes nothing" {
  set_time_limit(120s)
  tab = open_after_throw()
  ending = each("escape", "refused", "nowhere")
  pull(tab, (12.0, 2.4), (15.0, 2.4))
  expect tab.texts(css(".place")) == ["(13.2, 2.4) to (16.8, 2.4)"]
  reason = "That's too close. Awnings have to be 1.0 m apart."
  expect refusals(tab) == [reason]
  if ending != "refused" {
    point_to(tab, 12.0, if ending == "escape" { 4.0 } else { 2.4 })
  }

  if ending == "escape" { tab.press("escape") }
  tab.pointer_up()
  expect refusals(tab).has(reason) == (ending == "refused") and tab.count(css(".outline")) == 0
  tab.reload()
  expect drawn_awnings(tab) == usual_drawn and tab.count(css(".trail")) == 1
}

test "on a phone, a finger moves an end that it lands near, unless the touch is interrupted" {
  tab = open_workshop()
  tab.resize(390, 700)
  is_interrupted = each(false, true)

  // That's a meter below the right end.
  tab.finger_down(role(:img, "The square"), 13.8 * 40.0, 480.0 - 1.4 * 40.0)
  tab.finger_move(role(:img, "The square"), 13.8 * 40.0, 480.0 - 3.4 * 40.0)
  if is_interrupted { tab.cancel_touch() } else { tab.finger_up() }
  expect second(tab) == (if is_interrupted { usual_drawn[1] } else { "10.2 2.4 13.8 4.4" })
}

test "elsewhere in the workshop a drag aims, and in a song it aims even from an awning" {
  is_workshop = each(true, false)
  tab = if is_workshop { open_workshop() } else { open_tab("/") }
  pull(tab, if is_workshop { (12.0, 4.0) } else { (12.0, 2.4) }, (6.2, 5.2))
  tab.pointer_up()
  expect readings(tab)[..2] == ["37°", "10.0 m/s"] and tab.count(css(".trail")) == 1
  expect drawn_awnings(tab) == usual_drawn
}

test "each handle is drawn on its own part of the awning" {
  tab = open_workshop()
  tab.resize(each(320, 1280), 700)
  (across, up) = place_of(tab, "Awning 5, right end")
  expect across.is_near(23.4, 0.1) and up.is_near(5.7, 0.1)
}

test "the keyboard alone moves an awning, whole or by an end, and is told of a limit" {
  tab = open_workshop()
  tab.focus("Awning 1, right end")
  for key in ["tab", "shift+up", "left", "tab", "down", "tab", "right", "shift+right"] {
    tab.press(key)
  }

  expect tab.texts(css(".ends"))[1] == "(10.1, 3.3) to (14.8, 3.4)" and refusals(tab) == []
  tab.press("shift+right")
  expect tab.texts(css(".ends"))[1] == "(10.1, 3.3) to (14.8, 3.4)"
  expect refusals(tab) == ["That's too long. An awning spans at most 5.0 m across."]
  if each(true, false) { tab.press("left") } else { wait(9s) }
  expect refusals(tab) == []
}

test "removing an awning during a drag calls the drag off" {
  tab = open_workshop()
  pull(tab, (22.0, 4.8), (22.0, 6.8))
  tab.press_in("Remove awning 1", "enter")
  point_to(tab, 22.0, 7.0)
  tab.pointer_up()
  expect drawn_awnings(tab) == usual_drawn[1..]
}

test "a drag takes the balloon before the awning under it, but a handle before the balloon" {
  tab = open_workshop()
  tab.resize(1280, 720)
  set_up(tab, 40, 60, 120, 20)
  pull(tab, (11.2, 2.4), (11.2, 4.4))
  tab.pointer_up()
  expect readings(tab)[2..] == ["12.0 m", "4.0 m"] and drawn_awnings(tab) == usual_drawn

  set_up(tab, 40, 60, 120, 20)
  pull(tab, (12.0, 2.4), (12.0, 4.4))
  tab.pointer_up()
  expect tab.texts(css(".ends"))[1] == "(10.2, 4.4) to (13.8, 4.4)"
  expect readings(tab)[2..] == ["12.0 m", "2.0 m"]
}

test "an arrow key with Ctrl, Alt or Meta is left to the browser" {
  tab = open_workshop()
  tab.focus("Awning 2")
  for key in ["ctrl+up", "alt+up", "meta+up"] {
    tab.press(key)
    expect drawn_awnings(tab) == usual_drawn
  }

  tab.press("up")
  expect tab.texts(css(".ends"))[1] == "(10.2, 2.5) to (13.8, 2.5)"
}
