import test_tabs { css, open_tab, wait }
import ./dare
import ./helpers/shown { score }
import ./helpers/sound { FakeSpeaker, pitch_at }
import ./helpers/steps { choose_song, set_up }
import ./songs { Song }

with test_tabs, Speaker = FakeSpeaker {}

test "the phrase that's heard is the song's own" {
  tab = open_tab("/")
  choose_song(tab, "Boing")
  expect Speaker.playing.is_empty()
  tab.click("Hear the phrase")
  expect Speaker.playing.map(track => track.samples) == [synth.render(Song.boing.phrase().notes)]
  expect tab.count(css(".playhead")) == 1 and tab.count(css(".trail")) == 0
  wait(3s)
  expect tab.count(css(".playhead")) == 0
}

test "a throw sounds at the pitch that's charted" {
  tab = open_tab("/")

  // This is the throw that the chart's test finds drawn at 7950 cents.
  set_up(tab, 0, 125, 230, 22)
  tab.click("Throw")
  expect (pitch_at(Speaker.playing[0].samples, 1) - 7950).abs() <= 10
}

test "a new sound or a new song cuts off what was playing" {
  tab = open_tab("/")
  tab.click("Hear the phrase")
  tab.click("Throw")
  tab.click("Throw")
  expect Speaker.playing.size == 1
  choose_song(tab, "Boing")
  expect Speaker.playing.is_empty() and tab.count(css(".playhead")) == 0
}

test "choosing the song that's already chosen lets it play on" {
  tab = open_tab("/")
  tab.click("Hear the phrase")
  choose_song(tab, "First Flight")
  expect Speaker.playing.size == 1 and tab.count(css(".playhead")) == 1
}

test "muting silences the page at once, and is remembered" {
  tab = open_tab("/")
  tab.click("Hear the phrase")
  tab.click("Mute")
  expect Speaker.playing.is_empty()
  tab.reload()
  tab.click("Throw")
  expect Speaker.playing.is_empty() and tab.count(css(".trail")) == 1
  tab.click("Unmute")
  tab.click("Throw")
  expect Speaker.playing.size == 1
}

test "in the wind, a throw at a dare sounds as it's scored, and so does the dare" {
  tab = open_tab("/?dare=headwind.22.36.60.50")
  sent = dare.read("headwind.22.36.60.50") else panic("that's a dare")
  tab.click("Hear the phrase")
  expect Speaker.playing.map(track => track.samples) == [synth.render(sent.phrase().notes)]
  set_up(tab, 28, 77, 70, 45)
  tab.click("Throw")
  expect Speaker.playing.map(track => track.samples) == [synth.render(Song.headwind.phrase().notes)]
}

test "the dart keeps up with its sound when frames are few" {
  tab = open_tab("/")
  tab.set_frame_rate(4)

  // This lasts 2.04 s, and settles for 0.3 s. Each end of it may wait a quarter second for a frame.
  set_up(tab, 41, 166, 90, 70)
  tab.click("Throw")
  wait(2s)
  expect tab.is_visible("Listening…")
  wait(900ms)
  expect score(tab) == "100% match"
}

test "muting in another tab silences this one" {
  tab = open_tab("/")
  tab.click("Hear the phrase")
  tab.store(:local, "muted", "true")
  expect tab.is_visible("Unmute") and Speaker.playing.is_empty()
}

type Step = hear | throw | toggle | mute_elsewhere | unmute_elsewhere
type Steps = List<Step> where it.size <= 6

test "whatever the player does in any tab, a page that shows as muted is silent" (steps: Steps) {
  set_time_limit(120s)
  tab = open_tab("/")
  for step in steps {
    was_singing = not Speaker.playing.is_empty()
    match step {
      :hear => tab.press("h")
      :throw => tab.press("t")
      :toggle => tab.press("m")
      :mute_elsewhere => tab.store(:local, "muted", "true")
      :unmute_elsewhere => tab.store(:local, "muted", "false")
    }

    is_singing = tab.is_visible("Mute") and (was_singing or step is :hear | :throw)
    expect Speaker.playing.is_empty() == not is_singing
  }
}
