// What's being performed, and how far it has got. Only one thing is performed at a time.
import storage
import ./curve { ticks_per_second }
import ./mixing
import ./part { Part }
import ./speaker { Speaker, Track }
import ./square
import ./synth

pub type Show = phrase | throw | choir

pub var show: Show? = none

// These are left from the last show until the next begins.
pub var parts = List<Part>()

// The ticks since the show began, with a fraction.
pub var playhead = 0.0

// The parts whose flights are shown. The phrase is heard without its own.
pub live fliers = if @show == :throw or @show == :choir { @parts } else { List<Part>() }

live muting = storage.slot("muted", false, on.outside_change: heed_muting())
pub live is_muted = @muting.value

// The show goes on for this many ticks after its last note, while the awnings settle.
const settling_ticks = 15

pub action perform(kind: Show, cast: List<Part>, may_be_alike: Bool = false) {
  restart if running

  @show = kind
  @parts = cast
  @playhead = 0.0
  Speaker.hush()
  if not @is_muted {
    tracks = cast.map(track_for)
    gain = if may_be_alike { mixing.safe_gain(tracks) } else { mixing.usual_gain(tracks) }
    Speaker.play(tracks, gain)
  }

  // The sound won't wait for a slow or hidden tab, so the picture goes by the clock from the moment
  // that it began. A frame's own time won't do, since that can be from before the sound was made.
  start = Clock.monotonic()
  while @playhead < F64(part.ending(cast) + settling_ticks) {
    _ = await Window.next_frame()
    @playhead = (Clock.monotonic() - start).float_seconds() * F64(ticks_per_second)
  }

  @show = none
}

// Each part is heard a little to the side where its listener is.
fn track_for(singer: Part) -> Track {
  claim identical(result.samples, synth.render(singer.solo.notes))

  Track {
    samples: synth.render(singer.solo.notes),
    delay: curve.seconds(singer.entrance),
    pan: singer.solo.throw.listener.position().x / square.width - 0.5,
  }
}

pub fn stop() {
  perform.stop()
  Speaker.hush()
  @show = none
}

pub fn toggle_mute() {
  @muting.set(not @is_muted)
  heed_muting()
}

fn heed_muting() {
  if @is_muted { Speaker.hush() }
}
