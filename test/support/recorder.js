// Gives the page an audio context whose output is recorded. It's the browser's own Web Audio, but
// its clock moves only when a test says so, which makes the recording the same on any machine.
{
  const rate = 48000
  const context = new OfflineAudioContext(2, 12 * rate, rate)
  const resume = context.resume.bind(context)
  let rendering, channels, isAwake = false

  window.AudioContext = function () { return context }
  context.resume = async () => { isAwake = true }

  function render() {
    if (rendering) resume()
    else rendering = context.startRendering()
  }

  // The amplitude of one pitch in the 20 ms around a moment.
  function strength(seconds, cents) {
    const radians = 2 * Math.PI * 261.6256 * 2 ** ((cents - 6000) / 1200) / rate
    const size = rate / 50, first = Math.round(seconds * rate - size / 2)
    let real = 0, imaginary = 0
    for (let i = 0; i < size; i++) {
      const sample = channels[0][first + i] + channels[1][first + i]
      const tapered = sample * (1 - Math.cos(2 * Math.PI * i / size))
      real += tapered * Math.cos(radians * i)
      imaginary += tapered * Math.sin(radians * i)
    }

    return Math.hypot(real, imaginary) / size
  }

  function strongest(seconds, low, high, step) {
    const candidates = Array.from({ length: (high - low) / step + 1 }, (_, i) => low + i * step)
    const strengths = candidates.map(cents => strength(seconds, cents))
    return candidates[strengths.indexOf(Math.max(...strengths))]
  }

  window.recorder = {
    isAwake: () => isAwake,
    suspend() { isAwake = false },

    // An echo beats against a sliding note, which makes its measured pitch waver by some 25 cents.
    dampEchoes() { DelayNode.prototype.connect = () => {} },

    async runUntil(seconds) {
      const reached = context.suspend(seconds)
      render()
      await reached
    },

    async finish() {
      render()
      const recording = await rendering
      channels = [recording.getChannelData(0), recording.getChannelData(1)]
    },

    // The rest measure the finished recording.
    strength,

    // In cents. It looks more than an octave beyond the whistle's range, either way.
    pitch(seconds) {
      const coarse = strongest(seconds, 5000, 10000, 50)
      return strongest(seconds, coarse - 50, coarse + 50, 2)
    },

    // The largest sample on the left and on the right.
    peaks(from, to) {
      const [first, last] = [Math.round(from * rate), Math.round(to * rate)]
      return channels.map(samples =>
        samples.subarray(first, last).reduce((peak, sample) => Math.max(peak, Math.abs(sample)), 0))
    },
  }
}
