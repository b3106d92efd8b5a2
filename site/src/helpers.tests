import math { tau }
import random
import test_tabs { BrowserTab, css, open_tab, role, wait }
import ./curve { Note }
import ./flight { Aim }
import ./layout { Layout, Span, Wind }
import ./register { Register }
import ./solo { Spot, Throw }
import ./speaker { Speaker, Track }
import ./square { Perch }

// A steady note that lasts for `ticks`.
pub fn held(register: Register, ticks: Size, bend: Int = 0) -> List<Note> {
  List.filled(ticks, Note { register, cents: i32(register.cents + bend) })
}

pub const two_stalls = Layout {
  perch: :balcony,
  wind: 2,
  spans: [Span(60, 20, 100, 20), Span(180, 30, 220, 50)],
}

pub const two_stalls_throw = Throw {
  aim: Aim { angle: 0, speed: 50 },
  listener: Spot { across: 120, up: 60 },
}

pub const two_stalls_link = "/?dare=balcony_2_60-20-100-20_180-30-220-50.0.50.120.60"

// On the kept song Two Stalls, which has singers of 90% and 100%.
pub fn open_with_kept_song() -> BrowserTab {
  tab = open_tab(two_stalls_link)
  keep_as(tab, "Two Stalls")
  tab.visit("/")
  for across in [140, 120] {
    set_up(tab, 0, 50, across, 60)
    throw_and_land(tab)
  }

  tab
}

// On Boing, after a throw of 100%.
pub fn open_with_boing_sung() -> BrowserTab {
  tab = open_tab("/")
  choose_song(tab, "Boing")
  set_up(tab, -26, 91, 130, 40)
  throw_and_wait(tab)
  tab
}

// Throws, and cuts the flight short.
pub fn throw_and_land(tab: BrowserTab) {
  tab.click("Throw")
  tab.press("escape")
}

// Each awning's ends as they're drawn, in meters.
pub fn drawn_awnings(tab: BrowserTab) -> List<Text> {
  List.filled_by(tab.count(css(".awning")), i => {
    cloth = tab.attribute(css(":nth-child({i + 1} of .awning) .cloth"), "d") else ""
    units = cloth.split(' ').list().filter_map(word => word.to_float())
    ends = [units[0], 480.0 - units[1], units[4], 480.0 - units[5]]
    ends.map(it => (it / 40.0).to_fixed(1)).join(" ")
  })
}

pub const usual_drawn: List<Text> = [
  "4.8 3.3 8.2 2.5", "10.2 2.4 13.8 2.4", "15.8 2.5 19.2 3.3", "12.4 6.9 15.4 6.2",
  "20.6 3.9 23.4 5.7",
]

pub const two_stalls_drawn: List<Text> = ["6.0 2.0 10.0 2.0", "18.0 3.0 22.0 5.0"]
pub const on_balcony = "translate(76 216) scale(1 1)"

// A generated Layout would seldom keep to the limits, so tests generate one of these and build it.
pub data Sketch { perch: Perch, wind: Wind, seed: u32, tries: u8 }

// Puts up awnings at random, and keeps those that fit.
pub fn build(sketch: Sketch) -> Layout {
  var rng = random.new(sketch.seed)
  var built = Layout { perch: sketch.perch, wind: sketch.wind, spans: [] }
  for _ in 0..Int(sketch.tries) {
    (across, up, width) = (35 + rng.below(181), 10 + rng.below(71), 20 + rng.below(31))
    another = Span(across, up, across + width, up - width + rng.below(2 * width + 1))
    built = built.with_spans(built.spans + [another]) catch _ { continue }
  }

  built
}

// Moves the pointer to a point that's given in meters.
pub fn point_to(tab: BrowserTab, x: F64, y: F64) {
  tab.point_at(role(:img, "The square"), x * 40.0, (12.0 - y) * 40.0)
}

pub fn choose_song(tab: BrowserTab, title: Str) { tab.click(css("[role=tab]", text: title)) }

pub fn open_workshop() -> BrowserTab {
  tab = open_tab("/")
  tab.click("Write a song")
  tab
}

// Types an awning's ends, in meters, and leaves the dialog open if they're refused.
pub fn move_awning(tab: BrowserTab, number: Int, left: (F64, F64), right: (F64, F64)) {
  tab.click("Move awning {number}")
  tab.type("Left end across", "{left.0}")
  tab.type("Left end up", "{left.1}")
  tab.type("Right end across", "{right.0}")
  tab.type("Right end up", "{right.1}")
  tab.click("Move")
}

// The workshop, with just one awning.
pub fn open_with_one_stall() -> BrowserTab {
  tab = open_workshop()
  for _ in 0..4 { tab.click("Remove awning 2") }
  move_awning(tab, 1, (6.0, 2.0), (10.0, 2.0))
  tab
}

// The workshop, after `two_stalls_throw` in `two_stalls`.
pub fn open_with_two_stalls() -> BrowserTab {
  tab = open_with_one_stall()
  tab.type("Perch", "the balcony")
  tab.type("Wind", "2 m/s to the right")
  tab.click("Add an awning")
  move_awning(tab, 2, (18.0, 3.0), (22.0, 5.0))
  set_up(tab, 0, 50, 120, 60)
  throw_and_wait(tab)
  tab
}

// This leaves the dialog open if the song is refused.
pub fn keep_as(tab: BrowserTab, title: Str) {
  tab.click("Keep as a song")
  tab.type("Title", title)
  tab.click("Keep")
}

// The titles that are listed after Encore.
pub fn kept_titles(tab: BrowserTab) -> List<Text> {
  titles = tab.texts(css("[role=tab]"))
  titles[(titles.find("Encore") else panic("Encore is always listed")) + 1..]
}

pub fn refusals(tab: BrowserTab) -> List<Text> { tab.texts(css(".refusal")) }

// The angle, the speed and the listener's place, as the sliders show them.
pub fn readings(tab: BrowserTab) -> List<Text> { tab.texts(css(".reading")) }

// All that the gauge says, if there is one.
pub fn gauge(tab: BrowserTab) -> Text? {
  if tab.count(css(".gauge")) == 0 { none } else { tab.texts(css(".gauge span")).join(", ") }
}

// Moves "Moment" to a time in seconds, and reads the gauge.
pub fn gauge_at(tab: BrowserTab, seconds: F64) -> Text? {
  tab.type("Moment", (seconds * 50.0).to_fixed(0))
  gauge(tab)
}

pub const boing_start = "0.00 s, 9.10 m/s, Chest, 1.40 m/s short of Head"
pub const boing_end = "2.40 s, 10.82 m/s, Head, 3.68 m/s short of Squeak"

pub const untouched: List<Text> = ["40°", "6.0 m/s", "18.5 m", "8.0 m"]

pub fn chosen(tab: BrowserTab) -> Text { tab.texts(css("h2"))[0] }
pub fn score(tab: BrowserTab) -> Text? { tab.texts(css(".score strong")).first() }
pub fn voices(tab: BrowserTab) -> Text { tab.texts(css(".voices"))[0] }

pub fn stars_on(tab: BrowserTab, title: Str) -> Text {
  position = tab.texts(css("[role=tab]")).find(title) else panic("there's no such song")
  tab.attribute(css("[role=tab]:nth-child({position + 1}) .stars"), "aria-label") else ""
}

pub fn set_up(tab: BrowserTab, angle: Int, speed: Int, across: Int, up: Int) {
  tab.type("Angle", "{angle}")
  tab.type("Speed", "{speed}")
  tab.type("Listener across", "{across}")
  tab.type("Listener up", "{up}")
}

// Throws, and waits until any dart would have landed.
pub fn throw_and_wait(tab: BrowserTab) {
  tab.click("Throw")
  wait(6500ms)
}

// The pitch in cents of the 20 ms around the middle of `tick`. It finds the frequency that the
// samples resonate with most, and so knows nothing of how they were made.
pub fn pitch_at(samples: [F32], tick: Int) -> Int {
  window = samples[tick * 480..(tick + 1) * 480]
  coarse = strongest(window, 6000, 8800, 25)
  strongest(window, coarse - 25, coarse + 25, 1)
}

fn strongest(window: [F32], low: Int, high: Int, step: Int) -> Int {
  candidates = List.filled_by((high - low) / step + 1, i => low + i * step)
  candidates.max_by(cents => resonance(window, cents).ordered_bits()) else low
}

fn resonance(window: [F32], cents: Int) -> F64 {
  radians = tau * 261.6256 * (F64(cents - 6000) / 1200.0).exp2() / 24_000.0
  var real = 0.0, imaginary = 0.0
  for i, sample in window {
    tapered = F64(sample) * (1.0 - (tau * F64(i) / F64(window.size)).cos())
    real += tapered * (radians * F64(i)).cos()
    imaginary += tapered * (radians * F64(i)).sin()
  }

  real.hypot(imaginary)
}

// This keeps the tracks that would be playing, and their gain.
pub data FakeSpeaker { playing: List<Track> = [], gain: F64 = 0.0 }

pub FakeSpeaker is Speaker {
  fn play(edit self, tracks: [Track], gain: F64) {
    @playing.extend(tracks)
    @gain = gain
  }

  fn hush(edit self) { @playing.clear() }
}
