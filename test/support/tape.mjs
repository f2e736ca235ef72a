// Records what the page would play, and measures it.

export const sampleRate = 16000

// This runs in the page. It swaps the loudspeaker for an offline context, whose time only passes
// when the test says so. The sound is then the same however fast the machine is.
export function installTape(sampleRate, seconds) {
  window.AudioContext = class extends OfflineAudioContext {
    // A browser may start a context suspended, and then the page has to resume it.
    #isResumed = false
    #isHeld = false
    #rendering

    constructor() {
      super(2, seconds * sampleRate, sampleRate)
      window.tape = this
    }

    get state() {
      return this.#isResumed && !this.#isHeld ? "running" : "suspended"
    }

    async resume() {
      this.#isResumed = true
    }

    // A browser may also suspend it for a while, as for a phone call.
    hold(isHeld) {
      this.#isHeld = isHeld
      this.dispatchEvent(new Event("statechange"))
    }

    #roll() {
      if (!this.#isResumed) throw new Error("the page never resumed its sound")
      if (this.#rendering) return super.resume()
      this.#rendering = this.startRendering()
    }

    // Returns the time at which it began.
    async advance(seconds) {
      const start = this.currentTime
      await Promise.all([this.suspend(start + seconds), this.#roll()])
      return start
    }

    async finish() {
      await this.#roll()
      const buffer = await this.#rendering
      return [0, 1].map(channel => Array.from(buffer.getChannelData(channel)))
    }
  }
}

export class Clip {
  constructor(channels) {
    this.channels = channels
  }

  cut(start, seconds) {
    const [from, to] = [start, start + seconds].map(time => Math.round(time * sampleRate))
    if (to > this.channels[0].length) throw new Error("the tape is too short")
    return new Clip(this.channels.map(samples => samples.slice(from, to)))
  }

  minus(other) {
    return new Clip(this.channels.map((samples, c) => samples.map((x, i) => x - other.channels[c][i])))
  }

  // The root of the mean square.
  loudness() {
    const samples = this.channels.flat()
    return Math.sqrt(samples.reduce((sum, sample) => sum + sample ** 2, 0) / samples.length)
  }

  peak() {
    return this.channels.flat().reduce((peak, sample) => Math.max(peak, Math.abs(sample)), 0)
  }

  // The amplitude at one frequency in the louder channel, by Goertzel's method with a Hann window.
  level(hertz) {
    this.windowed ??= this.channels.map(samples =>
      Float64Array.from(samples, (x, i) => x * Math.sin((Math.PI * i) / samples.length) ** 2))
    const turn = 2 * Math.cos((2 * Math.PI * hertz) / sampleRate)
    return Math.max(...this.windowed.map(samples => {
      let last = 0
      let before = 0
      for (const sample of samples) {
        const next = sample + turn * last - before
        before = last
        last = next
      }

      return (4 * Math.sqrt(last ** 2 + before ** 2 - turn * last * before)) / samples.length
    }))
  }

  // The frequencies from `lowest` to 1,000 Hz that are louder than those beside them, loudest first.
  tones(lowest = 70) {
    const spectrum = []
    for (let hertz = lowest; hertz < 1000; hertz *= 2 ** (5 / 1200)) {
      spectrum.push({ hertz, level: this.level(hertz) })
    }

    return spectrum
      .filter(({ level }, i) => level > spectrum[i - 1]?.level && level >= spectrum[i + 1]?.level)
      .sort((a, b) => b.level - a.level)
  }
}
