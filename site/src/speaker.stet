// Plays finished samples through the browser's Web Audio, with the echo of a small square.
import browser
import ./synth

// `delay` is in seconds, and `pan` is from -1 on the left to 1 on the right.
pub data Track { samples: List<F32>, delay: F64 = 0.0, pan: F64 = 0.0 }

pub port Speaker {
  play(tracks: [Track], gain: F64)
  hush()
}

// A browser allows sound only after a click or a key press, so this is made for the first track.
var audio: AudioContext? = none

// Everything that's playing goes through this, so that it can all be faded at once.
var fader: GainNode? = none

pub data BrowserSpeaker {}

pub BrowserSpeaker is Speaker {
  fn play(self, tracks: [Track], gain: F64) { start(tracks, gain) }
  fn hush(self) { fade_out() }
}

fn start(tracks: [Track], gain: F64) {
  if @audio is none and window.supports("AudioContext") { @audio = AudioContext() }
  context = @audio else return
  wake(context)

  mix = GainNode(context, gain: gain)
  send_to_square(context, mix)
  @fader = mix

  now = context.current_time
  for track in tracks {
    buffer = AudioBuffer(length: track.samples.size, sample_rate: synth.sample_rate)
    buffer.copy_to_channel(track.samples, 0)
    source = AudioBufferSourceNode(context, buffer: buffer)
    panner = StereoPannerNode(context, pan: track.pan)
    source.connect(panner)
    panner.connect(mix)
    source.start(now + track.delay)
  }
}

// A phone suspends the sound for a call, or when its screen is locked.
action wake(context: AudioContext) {
  restart if running

  await context.resume() catch _ {}
}

fn fade_out() {
  context = @audio else return
  mix = @fader else return
  mix.gain.set_target_at_time(0.0, context.current_time, 0.015)
  @fader = none
}

// Each echo comes off one side of the square: its delay in seconds, its strength and its pan.
const echoes = [(0.047, 0.18, -0.8), (0.083, 0.14, 0.8), (0.139, 0.08, -0.4), (0.211, 0.05, 0.5)]

fn send_to_square(context: AudioContext, mix: GainNode) {
  limiter = DynamicsCompressorNode(context, threshold: -6, knee: 6, ratio: 12)
  limiter.connect(context.destination)
  mix.connect(limiter)
  for (seconds, strength, pan) in echoes {
    delay = DelayNode(context, delay_time: seconds)
    wall = GainNode(context, gain: strength)
    side = StereoPannerNode(context, pan: pan)
    mix.connect(delay)
    delay.connect(wall)
    wall.connect(side)
    side.connect(limiter)
  }
}
