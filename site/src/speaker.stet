// Plays sounds through Web Audio. It's behind a port, so that tests can listen.
import browser
import ./scale { Note }
import ./timbre { Voice }

// A sound may slide to its note from another. `pan` runs from -1 on the left to 1 on the right, and
// `delay` is in seconds.
pub data Sound {
  voice: Voice,
  note: Note,
  from: Note? = none,
  strength: F64 = 1.0,
  pan: F64 = 0.0,
  delay: F64 = 0.0,
}

pub port Speaker {
  // A browser allows sound only after a click, a tap or a key, so call this on each of those.
  wake()
  play(sound: Sound)
  set_muted(is_muted: Bool)

  // Forgets the slides that are waiting for the browser to allow sound.
  drop_late_slides()
}

pub data WebAudio {}

pub WebAudio is Speaker {
  fn wake(self) { start() }
  fn play(self, sound: Sound) { schedule(sound) }

  fn set_muted(self, is_muted: Bool) {
    fade_to(if is_muted { 0.0 } else { 1.0 })
  }

  fn drop_late_slides(self) { speaker.notes_waiting.retain(sound => sound.from is none) }
}

data Mixer { context: AudioContext, input: GainNode, output: GainNode }

var mixer: Mixer? = none
var notes_waiting: List<Sound> = []
var recordings = Map<(Voice, Note), AudioBuffer>()

action start() {
  overlap if running

  if @mixer is none and window.supports("AudioContext") { @mixer = new_mixer() }
  context = @mixer?.context else return
  if context.state == :running { return }
  await context.resume()
  for sound in replace(edit @notes_waiting, []) { schedule(sound) }
}

// While the browser has the sound paused, notes would pile up, and all burst out together. So only
// the last few wait, and not for long, which is enough for the press that wakes it to be heard.
// The slides that a press sets off are dropped before its own note is.
action keep_until_woken(sound: Sound) {
  restart if running

  @notes_waiting.push(sound)
  if @notes_waiting.size > 3 {
    _ = @notes_waiting.remove(@notes_waiting.find_where(waiting => waiting.from is not none) else 0)
  }

  await sleep(1s)
  @notes_waiting.clear()
}

fn new_mixer() -> Mixer {
  context = AudioContext()
  input = GainNode(context, gain: 0.4)
  valley = ConvolverNode(
    context,
    buffer: buffer_of(
      [0, 1].map(ear => timbre.echo(context.sample_rate, ear)),
      context.sample_rate,
    ),
  )
  echo_level = GainNode(context, gain: 0.4)
  output = GainNode(context)

  // This keeps a sweep across the whole jam from clipping.
  limiter = DynamicsCompressorNode(context, threshold: -12, knee: 8, ratio: 14, attack: 0.002)
  input.connect(limiter)
  input.connect(valley)
  valley.connect(echo_level)
  echo_level.connect(limiter)
  limiter.connect(output)
  output.connect(context.destination)
  Mixer { context, input, output }
}

fn buffer_of(channels: [List<F32>], rate: F64) -> AudioBuffer {
  buffer =
    AudioBuffer(length: channels[0].size, number_of_channels: channels.size, sample_rate: rate)
  for channel, samples in channels { buffer.copy_to_channel(samples, channel) }
  buffer
}

fn recording(voice: Voice, note: Note) -> AudioBuffer {
  if @recordings.get((voice, note)) is some(made) { return made }
  buffer = buffer_of([timbre.strike(voice, note)], timbre.sample_rate)
  @recordings[(voice, note)] = buffer
  buffer
}

fn schedule(sound: Sound) {
  Mixer { context, input, .. } = @mixer else return
  if context.state != :running {
    // A late knock would be off its beat.
    if sound.voice == :ring { keep_until_woken(sound) }
    return
  }

  bar = AudioBufferSourceNode(context, buffer: recording(sound.voice, sound.note))
  time = context.current_time + sound.delay
  if sound.from is some(from) {
    bar.playback_rate.value = from.hertz() / sound.note.hertz()
    bar.playback_rate.set_value_at_time(from.hertz() / sound.note.hertz(), time + 0.1)
    bar.playback_rate.exponential_ramp_to_value_at_time(1.0, time + 0.38)
  }

  level = GainNode(context, gain: sound.strength)
  panner = StereoPannerNode(context, pan: sound.pan)
  bar.connect(level)
  level.connect(panner)
  panner.connect(input)
  bar.start(time)
}

fn fade_to(volume: F64) {
  Mixer { context, output, .. } = @mixer else return
  output.gain.set_target_at_time(volume, context.current_time, 0.03)
}
