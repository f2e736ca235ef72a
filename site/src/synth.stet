// Makes the arcs' sound from oscillators and noise, with Web Audio.
import browser
import random
import ./pitch
import ./stage
import ./web { Arc }

// A voice starts at its full loudness, and settles to this fraction of it.
const hum = 0.14

// The seconds between one note of a strummed chord and the next.
const strum_gap = 0.045

data Voice { tone: OscillatorNode, volume: GainNode, loudness: F64 }

// `voices` has the arcs that are sounding, by rank, and `last_growl` is the latest growl's volume.
// Plucks reach the mix through `plucks`.
pub type Synth {
  context: BaseAudioContext,
  mix: GainNode,
  plucks: GainNode,
  output: GainNode,
  noise: AudioBuffer,
  voices: Map<Int, Voice>,
  last_growl: GainNode? = none,
}

pub fn Synth.new(context: BaseAudioContext) -> Synth {
  mix = GainNode(context, gain: 0.8)
  limiter = DynamicsCompressorNode(context, threshold: -14, ratio: 12)
  output = GainNode(context)
  noise = fading_noise(context, 1.8)
  plucks = GainNode(context)
  plucks.connect(mix)
  mix.connect(limiter).connect(output).connect(context.destination)

  // Fading noise is also what a hall's echo looks like.
  mix
    .connect(ConvolverNode(context, buffer: noise))
    .connect(GainNode(context, gain: 0.5))
    .connect(limiter)

  // A fast flutter in the volume turns plain tones into an electric buzz.
  flutter = OscillatorNode(context, frequency: 55, type: :sawtooth)
  flutter.connect(GainNode(context, gain: 0.22)).connect(mix.gain)
  flutter.start()
  Synth { context, mix, plucks, output, noise, voices: Map() }
}

fn fading_noise(context: BaseAudioContext, seconds: F64) -> AudioBuffer {
  count = (seconds * context.sample_rate).to_int_clamped(1, 1_000_000)
  buffer = AudioBuffer(length: count, number_of_channels: 2, sample_rate: context.sample_rate)
  var dice = random.new(1)
  for channel in 0..2 {
    samples = List.filled_by(
      count,
      i => F32((2.0 * dice.float() - 1.0) * (-7.0 * F64(i) / F64(count)).exp()),
    )
    buffer.copy_to_channel(Float32Array(samples), channel)
  }

  buffer
}

// Changes the chord to these arcs. Those that have gone fall away, and the rest are strummed from
// the lowest up, with the new ones loudest.
pub fn Synth.sing(edit self, arcs: [Arc]) {
  now = @context.current_time

  // Silence also cuts off the plucks and the echo, just gently enough not to click.
  @output.gain.set_target_at_time(if arcs.is_empty() { 0.0 } else { 1.0 }, now, 0.008)
  for rank, voice in @voices {
    if not arcs.any(arc => arc.rank() == rank) { voice.fall_away(now) }
  }

  var voices = Map<Int, Voice>()
  for i, arc in arcs.sorted_by(arc => -arc.rank()) {
    voice = @voices.get(arc.rank()) else @start_voice(arc, @mix)

    // After Undo or a new duel, an arc may be in the same place with another owner.
    voice.tone.type = timbre(arc)
    voice.strike(now + strum_gap * F64(i), if @voices.has(arc.rank()) { 0.55 } else { 1.0 }, hum)
    voices[arc.rank()] = voice
  }

  @voices = voices
  if not arcs.is_empty() { @crackle() }
}

// Sounds these arcs briefly, over the chord. `force` is from 0 to 1.
pub fn Synth.pluck(self, arcs: [Arc], force: F64) {
  now = @context.current_time
  for i, arc in arcs {
    voice = @start_voice(arc, @plucks)
    start = now + strum_gap * F64(i)
    voice.volume.gain.set_target_at_time(force * voice.loudness, start, 0.005)
    voice.volume.gain.set_target_at_time(0, start + 0.03, 0.18)
    voice.tone.stop(start + 1.5)
  }
}

// A short rasp that starts below the lowest note, and slides down. Its overtones carry it on a
// small loudspeaker. It cuts off the last one, so that they never pile up.
pub fn Synth.growl(edit self) {
  now = @context.current_time
  if @last_growl is some(last) {
    last.gain.cancel_scheduled_values(now)
    last.gain.set_target_at_time(0, now, 0.008)
  }

  throat = OscillatorNode(@context, frequency: 66, type: :sawtooth)
  throat.frequency.set_target_at_time(40, now, 0.25)
  rattle = OscillatorNode(@context, frequency: 23, type: :square)
  rasp = GainNode(@context, gain: 0.6)
  rattle.connect(GainNode(@context, gain: 0.4)).connect(rasp.gain)
  volume = GainNode(@context, gain: 0)
  volume.gain.set_target_at_time(0.07, now, 0.015)
  volume.gain.set_target_at_time(0, now + 0.25, 0.04)

  // It goes around the echo, where it would linger, and the limiter, where it would duck the chord.
  throat
    .connect(BiquadFilterNode(@context, type: :bandpass, frequency: 180, q: 0.8))
    .connect(rasp)
    .connect(volume)
    .connect(@output)
  for source in [throat, rattle] {
    source.start(now)
    source.stop(now + 0.6)
  }

  @last_growl = volume
}

// Cuts off every pluck and growl, even those that haven't begun.
pub fn Synth.drop_passing_sounds(edit self) {
  @plucks.disconnect()
  @plucks = GainNode(@context)
  @plucks.connect(@mix)
  if @last_growl is some(last) { last.disconnect() }
}

// Amber's arcs are brassy, Blue's are hollow, and shared ones are soft.
fn timbre(arc: Arc) -> OscillatorType {
  match arc.owner() {
    some(:amber) => :sawtooth
    some(:blue) => :square
    none => :triangle
  }
}

// Each arc comes from its own side of the stage. The voice is silent until it's struck.
fn Synth.start_voice(self, arc: Arc, into: GainNode) -> Voice {
  hertz = pitch.hertz(pitch.note_of(arc))
  tone = OscillatorNode(@context, frequency: hertz, detune: arc.rank() % 9 - 4)
  tone.type = timbre(arc)
  filter = BiquadFilterNode(@context, type: :lowpass, frequency: 1400.0 + 2.0 * hertz, q: 3)
  volume = GainNode(@context, gain: 0)
  across = F64(Int(stage.spot(arc.low()).column) + stage.spot(arc.high()).column) / 24.0
  tone
    .connect(filter)
    .connect(volume)
    .connect(StereoPannerNode(@context, pan: across))
    .connect(into)
  tone.start()

  // High notes seem louder, so they're given less.
  Voice { tone, volume, loudness: 0.075 * (220.0 / max(hertz, 150.0)).sqrt() }
}

fn Voice.strike(self, at: F64, force: F64, rest: F64) {
  @volume.gain.cancel_scheduled_values(at)
  @volume.gain.set_target_at_time(force * @loudness, at, 0.012)
  @volume.gain.set_target_at_time(rest * @loudness, at + 0.25, 0.9)
}

fn Voice.fall_away(self, now: F64) {
  @volume.gain.cancel_scheduled_values(now)
  @volume.gain.set_target_at_time(0, now, 0.12)
  @tone.detune.set_target_at_time(-1200, now, 0.25)
  @tone.stop(now + 1.0)
}

// The snap of a spark jumping.
fn Synth.crackle(self) {
  now = @context.current_time
  source = AudioBufferSourceNode(@context, buffer: @noise)
  volume = GainNode(@context, gain: 0.12)
  volume.gain.set_target_at_time(0, now, 0.04)
  source
    .connect(BiquadFilterNode(@context, type: :bandpass, frequency: 3200))
    .connect(volume)
    .connect(@mix)
  source.start(now)
  source.stop(now + 0.4)
}
