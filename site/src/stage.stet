// What's being performed, and how far it has got. Only one thing is performed at a time.
import storage
import ./curve { ticks_per_second }
import ./solo { Solo }
import ./speaker { Speaker, Track }
import ./synth

pub type Show = phrase | throw

pub var show: Show? = none

// The ticks since the show began, with a fraction.
pub var playhead = 0.0

live muting = storage.slot("muted", false)
pub live is_muted = @muting.value

// The show goes on for this many ticks after its last note, while the awnings settle.
const settling_ticks = 15

pub action perform(kind: Show, solo: Solo) {
  restart if running

  @show = kind
  @playhead = 0.0
  Speaker.hush()
  if not @is_muted { Speaker.play([Track { samples: synth.render(solo.notes) }]) }

  // Long gaps between frames count in full, since the sound won't wait for a slow or hidden tab.
  start = await Window.next_frame()
  while @playhead < F64(solo.notes.size + settling_ticks) {
    now = await Window.next_frame()
    @playhead = (now - start) / 1000.0 * F64(ticks_per_second)
  }

  @show = none
}

pub fn stop() {
  perform.stop()
  Speaker.hush()
  @show = none
}

pub fn toggle_mute() {
  @muting.set(not @is_muted)
  Speaker.hush()
}
