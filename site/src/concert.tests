import test_tabs { BrowserTab, css, open_tab, role, wait }
import ./choir { Entry }
import ./helpers/shown { score, voices }
import ./helpers/sound { FakeSpeaker }
import ./helpers/steps { set_up }
import ./helpers/stored { store_choir }
import ./register { Register }
import ./solo { Spot, Throw }
import ./songs { Song }
import ./speaker { Speaker }
import ./synth

with test_tabs, Speaker = FakeSpeaker {}

// A page whose choir has the model throws of Boing, which lasts 2.42 s, and Hiccup, 2.2 s.
fn open_with_duet() -> BrowserTab {
  entries = [Song.boing, Song.hiccup].map(song => Entry { song: :given(song), throw: song.model })
  tab = open_tab("/")
  store_choir(tab, entries)
  tab
}

test "an empty choir says how to join, and can't be asked to sing" {
  tab = open_tab("/")
  expect voices(tab) == "0 voices" and tab.has_text(css(".choir"), "80% or more")
  expect tab.is_disabled("Together") and tab.is_disabled("In a round")
}

test "the choir lists each singer's score as it was given, with the best first" {
  tab = open_tab("/")
  var given = List<Text>()
  for across in [125, 90, 90] {
    set_up(tab, 41, 166, across, 70)
    tab.click("Throw")
    wait(3s)
    given.push((score(tab) else panic("it has landed")).replace(" match", ""))
  }

  expect given[0] != "100%"
  expect tab.texts(css(".scores")) == ["100% · {given[0]}"]
  expect voices(tab) == "2 voices"
}

test "together, every singer flies at once and sings the solo that was scored" {
  tab = open_with_duet()
  tab.click("Together")
  expect Speaker.playing.map(track => track.samples)
    == [synth.render(Song.boing.phrase().notes), synth.render(Song.hiccup.phrase().notes)]
  expect Speaker.playing.map(track => track.delay) == [0.0, 0.0]
  wait(300ms)
  expect tab.count(css(".dart")) == 2 and tab.count(css(".listener")) == 2
  expect tab.count(css(".thrower")) == 2 and tab.count(css("g.solo")) == 2
  wait(3s)
  expect tab.count(css(".listener")) == 1 and tab.is_disabled("Stop the choir")
}

test "in a round, each singer waits its turn, and the last is heard to its end" {
  tab = open_with_duet()
  tab.click("In a round")
  expect Speaker.playing.map(track => track.delay) == [0.0, 0.6]

  // The chart is three seconds long, so the second curve starts a fifth of the way along.
  expect tab.attribute(css(".chorister:last-child"), "transform") == "translate(20 0)"
  wait(300ms)
  expect tab.count(css(".dart")) == 1
  wait(600ms)
  expect tab.count(css(".dart")) == 2
  wait(1800ms)
  expect tab.count(css(".dart")) == 1 and tab.is_enabled("Stop the choir")
}

test "a section that's resting doesn't sing" {
  tab = open_with_duet()
  tab.click("Boing sings")
  tab.click("Together")
  expect voices(tab) == "1 voice"
  expect Speaker.playing.map(track => track.samples) == [synth.render(Song.hiccup.phrase().notes)]
  tab.click("Hiccup sings")
  expect Speaker.playing.is_empty() and tab.is_disabled("Together")
}

test "the choir stops for its button, a slider, a hint or a press in the square, and nothing is thrown" {
  tab = open_with_duet()
  tab.click("Together")
  match each("button", "slider", "hint", "square") {
    "button" => tab.click("Stop the choir")
    "slider" => tab.type("Angle", "5")
    "hint" => tab.click("Hint")
    else => tab.click(role(:img, "The square"))
  }

  expect Speaker.playing.is_empty() and tab.count(css(".trail")) == 0
}

test "a section that has rested can sing again" {
  tab = open_with_duet()
  tab.click("Boing sings")
  tab.click("Boing sings")
  tab.click("Together")
  expect tab.is_checked("Boing sings") and Speaker.playing.size == 2
}

test "a good throw that's still in the air joins the choir when that starts" {
  tab = open_with_duet()
  set_up(tab, 41, 166, 90, 70)
  tab.click("Throw")
  tab.click("Together")
  expect Speaker.playing.size == 3
}

test "the choir's key does nothing if there's no choir" {
  tab = open_tab("/")
  tab.press("c")
  expect tab.is_disabled("Stop the choir") and tab.count(css(".listener")) == 1
}

test "a muted choir flies in silence" {
  tab = open_with_duet()
  tab.click("Mute")
  tab.click("Together")
  wait(300ms)
  expect Speaker.playing.is_empty() and tab.count(css(".dart")) == 2
}

test "in a round, each singer's own curve is charted, and its trail waits for its entrance" {
  tab = open_with_duet()
  tab.click("In a round")
  lines = [1, 2].map(
    i => Register.all.map(
      register => tab.count(css(".chorister:nth-child({i}) polyline.in-{register.name}"))
    )
  )

  // Boing is Chest and Head, and Hiccup is Head, Squeak and Head.
  expect lines == [[0, 1, 1, 0], [0, 0, 2, 1]]
  wait(300ms)
  expect tab.count(css(".trail polyline")) == 1
}

test "a full choir of the eight songs is played as loud as it always was" {
  entries = Song.all.flat_map(song => [-1, 0, 1].map(by => {
    listener = Spot { ..song.model.listener, across: song.model.listener.across + by }
    Entry { song: :given(song), throw: Throw { ..song.model, listener } }
  }))

  tab = open_tab("/")
  store_choir(tab, entries)
  tab.click("Together")
  expect Speaker.playing.size == 24 and Speaker.gain == 1.0 / F64(24).sqrt()
}
