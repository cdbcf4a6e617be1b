// Plays voices through the browser's Web Audio.
import browser
import ./booking { Booking }
import ./voice { Hiss, Tone, Voice }

// A voice, and how many seconds into its stretch of time it starts.
pub data Cue { voice: Voice, seconds: F64 }

data Rig { context: AudioContext, output: GainNode, noise: AudioBuffer }

var rig: Rig? = none
var bookings = Booking()

// A browser only allows sound after a click or a key press, so call this from one.
pub action wake() {
  overlap if running

  if @rig is none and window.supports("AudioContext") { @rig = build_rig() }
  if @rig is some(built) {
    await built.context.resume() catch error { Log.line("the sound couldn't start: {error}") }
  }
}

fn build_rig() -> Rig {
  context = AudioContext()
  output = GainNode(context, gain: 0.5)
  limiter = DynamicsCompressorNode(context, threshold: -10, ratio: 12)
  output.connect(limiter)
  limiter.connect(context.destination)

  samples = List.filled_by(44_100, _ => F32(F64(Random.below(2_001)) / 1_000.0 - 1.0))
  noise = AudioBuffer(length: samples.size, sample_rate: 44_100)
  noise.copy_to_channel(samples, 0)
  Rig { context, output, noise }
}

// Books the next `seconds` of music.
pub fn book(cues: [Cue], seconds: F64) {
  built = @rig else return
  if built.context.state != :running { return }

  times = @bookings.book(built.context.current_time, seconds, cues.map(cue => cue.seconds))
  for i, cue in cues {
    if cue.voice.tone is some(tone) { play_tone(built, tone, times[i]) }
    if cue.voice.hiss is some(hiss) { play_hiss(built, hiss, times[i]) }
  }
}

fn play_tone(built: Rig, tone: Tone, at: F64) {
  source = OscillatorNode(built.context, type: match tone.wave {
    :sine => :sine
    :triangle => :triangle
    :square => :square
  })

  source.frequency.set_value_at_time(tone.from, at)
  source.frequency.exponential_ramp_to_value_at_time(tone.to, at + tone.seconds / 3.0)
  source.connect(envelope(built, tone.volume, at, tone.seconds))
  source.start(at)
  source.stop(at + tone.seconds)
}

fn play_hiss(built: Rig, hiss: Hiss, at: F64) {
  source = AudioBufferSourceNode(built.context, buffer: built.noise)
  filter = BiquadFilterNode(built.context, type: :bandpass, frequency: hiss.pitch)
  source.connect(filter)
  filter.connect(envelope(built, hiss.volume, at, hiss.seconds))
  source.start(at)
  source.stop(at + hiss.seconds)
}

// A way to the output that's loud at first, and has faded out after `seconds`.
fn envelope(built: Rig, volume: F64, at: F64, seconds: F64) -> GainNode {
  fader = GainNode(built.context, gain: 0)
  fader.gain.set_value_at_time(volume, at)
  fader.gain.exponential_ramp_to_value_at_time(0.001, at + seconds)
  fader.connect(built.output)
  fader
}
