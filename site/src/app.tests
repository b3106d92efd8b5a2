import test_tabs { css, open_tab, role, wait }
import ./helpers/shown { chosen }
import ./helpers/steps { choose_song, open_with_kept_song, open_workshop }

with test_tabs

test "each song puts the thrower on its own perch" {
  tab = open_tab("/")
  expect chosen(tab) == "First Flight"
  expect tab.attribute(css(".thrower"), "transform") == "translate(88 392) scale(1 1)"
  choose_song(tab, "Hiccup")
  expect chosen(tab) == "Hiccup"
  expect tab.attribute(css(".thrower"), "transform") == "translate(880 104) scale(-1 1)"
}

test "the browser's own audio plays the phrase and a throw without complaint" {
  tab = open_tab("/")
  tab.click("Hear the phrase")
  wait(200ms)
  tab.click("Throw")
  wait(2s)
  expect tab.count(css(".score")) == 1 and tab.browser_messages().is_empty()
}

test "the page fits a phone, and the square stays in sight of the choir's buttons" {
  tab = open_tab("/")
  tab.resize(each(320, 390), 700)
  expect not tab.overflows_horizontally(css("html"))
  tab.scroll_by(css(".choir"), 0.0, 2000.0)
  expect tab.bounding_box(css(".choir")).y < 700.0 and tab.bounding_box(css(".scene")).y == 0.0
}

test "the square and the chart share a laptop's screen" {
  tab = open_tab("/")
  tab.resize(1280, 720)
  plot = tab.bounding_box(css(".plot"))
  expect plot.y + plot.height < 720.0
}

test "nothing that's clicked or typed at random breaks the page" {
  set_time_limit(120s)
  open_tab("/").run_random_steps(60)
}

test "on a phone that's held sideways, a finger can scroll past the square" {
  tab = open_tab("/")
  tab.resize(844, 390)

  // A finger on the square aims, so it needs somewhere else to land.
  square = tab.bounding_box(role(:img, "The square"))
  expect square.height < 390.0 - 44.0
}

test "the styles have the picture's own shape, so it takes just the height that they leave it" {
  tab = open_tab("/")
  for (width, height, rest) in [(844, 390, 90.0), (1920, 1080, 355.0)] {
    tab.resize(width, height)
    expect tab.bounding_box(role(:img, "The square")).height.is_near(F64(height) - rest, 0.5)
  }

  panel = tab.bounding_box(css(".stage .panel"))
  expect panel.y + panel.height <= 1080.0
}

test "going back from the sliders by keyboard doesn't hide the focus under the square" {
  tab = open_tab("/")
  tab.resize(800, 900)
  tab.focus("Angle")
  tab.scroll_by(css(".choir"), 0.0, 2000.0)
  tab.press("shift+tab")
  expect tab.is_focused("Hint")
  expect not tab.bounding_box("Hint").overlaps(tab.bounding_box(css(".scene")))
}

test "the first instructions aren't cut off in a narrow window" {
  tab = open_tab("/")
  tab.resize(880, 700)
  expect tab.bounding_box(css(".instructions")).width <= tab.bounding_box(css(".scene")).width
}

// Phones either way up, a tablet, and windows on both sides of the layout's changes.
const windows = [
  (320, 568), (390, 700), (568, 320), (667, 331), (844, 390), (932, 350), (800, 900), (880, 700),
  (1100, 400), (1280, 720),
]

test "in any window, the whole square and its instructions fit below the songs" {
  set_time_limit(120s)
  tab = open_tab("/")
  for (width, height) in windows {
    tab.resize(width, height)
    square = tab.bounding_box(role(:img, "The square"))
    expect square.y + square.height <= F64(height) and square.height >= 150.0
    expect not tab.overflows_horizontally(css("html"))
    words = tab.bounding_box(css(".instructions"))
    expect words.x >= square.x and words.x + words.width <= square.x + square.width
  }
}

test "in any window, each control that the keyboard reaches can be seen" {
  set_time_limit(120s)
  (width, height) = each(windows)
  tab = open_tab("/")
  tab.resize(width, height)
  tab.focus("Hear the phrase")
  for key in List.filled(6, "tab") + List.filled(6, "shift+tab") {
    tab.press(key)
    focused = tab.bounding_box(css(":focus"))
    expect 0.0 < focused.y + focused.height / 2.0 < F64(height)
    expect not focused.overlaps(tab.bounding_box(css(".scene")))
  }

  expect tab.is_focused("Hear the phrase")
}

test "nothing that's clicked or typed at random breaks the workshop or a kept song" {
  set_time_limit(120s)
  tab = if each(true, false) { open_workshop() } else { open_with_kept_song() }
  tab.run_random_steps(60)
}
