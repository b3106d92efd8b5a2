import test_tabs { css, open_tab, wait }
import ./helpers { FakeSpeaker, choose_song, pitch_at, set_up }
import ./songs { Song }

with test_tabs, Speaker = FakeSpeaker {}

test "the phrase that's heard is the song's own" {
  tab = open_tab("/")
  choose_song(tab, "Boing")
  expect Speaker.playing.is_empty()
  tab.click("Hear the phrase")
  expect Speaker.playing.map(track => track.samples) == [synth.render(Song.boing.phrase().notes)]
  expect tab.count(css(".playhead")) == 1 and tab.count(css(".trail")) == 0
  wait(3s)
  expect tab.count(css(".playhead")) == 0
}

test "a throw sounds at the pitch that's charted" {
  tab = open_tab("/")

  // This is the throw that the chart's test finds drawn at 7950 cents.
  set_up(tab, 0, 125, 230, 22)
  tab.click("Throw")
  expect (pitch_at(Speaker.playing[0].samples, 1) - 7950).abs() <= 10
}

test "a new sound or a new song cuts off what was playing" {
  tab = open_tab("/")
  tab.click("Hear the phrase")
  tab.click("Throw")
  tab.click("Throw")
  expect Speaker.playing.size == 1
  choose_song(tab, "Boing")
  expect Speaker.playing.is_empty() and tab.count(css(".playhead")) == 0
}

test "muting silences the page at once, and is remembered" {
  tab = open_tab("/")
  tab.click("Hear the phrase")
  tab.click("Mute")
  expect Speaker.playing.is_empty()
  tab.reload()
  tab.click("Throw")
  expect Speaker.playing.is_empty() and tab.count(css(".trail")) == 1
  tab.click("Unmute")
  tab.click("Throw")
  expect Speaker.playing.size == 1
}
