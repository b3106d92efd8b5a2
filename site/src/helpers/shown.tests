// Reading back what the page shows.
import test_tabs { BrowserTab, css, role }

pub fn chosen(tab: BrowserTab) -> Text { tab.texts(css("h2"))[0] }
pub fn voices(tab: BrowserTab) -> Text { only_text(tab, ".voices") else panic("it's always shown") }
pub fn score(tab: BrowserTab) -> Text? { only_text(tab, ".score strong") }

fn only_text(tab: BrowserTab, selector: Str) -> Text? {
  texts = tab.texts(css(selector))
  expect texts.size <= 1
  texts.first()
}

pub fn stars_on(tab: BrowserTab, title: Str) -> Text {
  position = tab.texts(css("[role=tab]")).find(title) else panic("there's no such song")
  tab.attribute(css("[role=tab]:nth-child({position + 1}) .stars"), "aria-label") else ""
}

// The titles that are listed after Encore.
pub fn kept_titles(tab: BrowserTab) -> List<Text> {
  titles = tab.texts(css("[role=tab]"))
  titles[(titles.find("Encore") else panic("Encore is always listed")) + 1..]
}

// The angle, the speed and the listener's place, as the sliders show them.
pub fn readings(tab: BrowserTab) -> List<Text> { tab.texts(css(".reading")) }

pub const untouched: List<Text> = ["40°", "6.0 m/s", "18.5 m", "8.0 m"]

pub fn refusals(tab: BrowserTab) -> List<Text> { tab.texts(css(".refusal")) }

// Each awning's ends as they're drawn, in meters.
pub fn drawn_awnings(tab: BrowserTab) -> List<Text> {
  List.filled_by(tab.count(css(".awning")), i => {
    cloth = tab.attribute(css(":nth-child({i + 1} of .awning) .cloth"), "d") else ""
    units = cloth.split(' ').list().filter_map(word => word.to_float())
    ends = [units[0], 480.0 - units[1], units[4], 480.0 - units[5]]
    ends.map(it => (it / 40.0).to_fixed(1)).join(" ")
  })
}

// All that the gauge says, if there is one.
pub fn gauge(tab: BrowserTab) -> Text? {
  if tab.count(css(".gauge")) == 0 { none } else { tab.texts(css(".gauge span")).join(", ") }
}

// Moves "Moment" to a time in seconds, and reads the gauge.
pub fn gauge_at(tab: BrowserTab, seconds: F64) -> Text? {
  tab.type("Moment", (seconds * 50.0).to_fixed(0))
  gauge(tab)
}

pub const boing_start = "0.00 s, 9.10 m/s, Chest, 1.40 m/s short of Head"
pub const boing_end = "2.40 s, 10.82 m/s, Head, 3.68 m/s short of Squeak"

// Where the middle of an element is in the square, in meters across and up.
pub fn place_of(tab: BrowserTab, target: Str) -> (F64, F64) {
  (frame, box) = (tab.bounding_box(role(:img, "The square")), tab.bounding_box(target))
  (across, down) = (box.x + box.width / 2.0 - frame.x, box.y + box.height / 2.0 - frame.y)
  (24.0 * across / frame.width, 12.0 - 24.0 * down / frame.width)
}
