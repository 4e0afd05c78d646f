// Works out every sound sample by sample. A struck bar is a few sine waves that die away.
import math { tau }
import random
import ./scale { Note }

pub const sample_rate = 32_000.0

// A wedged trunk rings, and one in the eddy knocks.
pub table Voice | seconds: F64 | click: F64 {
  ring          | 3.0          | 0.25
  knock         | 1.4          | 0.6
}

// `ratio` is its pitch over the note's, and `life` is the time in which it falls to a third.
data Partial { ratio: F64, level: F64, life: F64 }

// These are close to a marimba's. The octave is there to carry low notes through small speakers.
const ring_partials: List<Partial> = [
  Partial { ratio: 1.0, level: 0.5, life: 0.6 },
  Partial { ratio: 2.0, level: 0.09, life: 0.35 },
  Partial { ratio: 3.99, level: 0.2, life: 0.15 },
  Partial { ratio: 9.9, level: 0.06, life: 0.04 },
]

// Water damps a trunk, and leaves more of the wood's own clatter.
const knock_partials: List<Partial> = [
  Partial { ratio: 1.0, level: 0.45, life: 0.24 },
  Partial { ratio: 2.0, level: 0.12, life: 0.14 },
  Partial { ratio: 3.0, level: 0.17, life: 0.07 },
  Partial { ratio: 5.4, level: 0.12, life: 0.022 },
]

pub fn strike(voice: Voice, note: Note) -> List<F32> {
  var wave = List.filled((voice.seconds * sample_rate).to_int_clamped(1), 0.0)
  partials = match voice {
    :ring => ring_partials
    :knock => knock_partials
  }

  for partial in partials { add_partial(edit wave, partial, note.hertz()) }
  add_click(edit wave, voice.click)

  // Fading both ends keeps the speaker from popping.
  List.filled_by(
    wave.size,
    i => F32(wave[i] * min(min(F64(i) / 60.0, F64(wave.size - i) / 8000.0), 1.0)),
  )
}

fn add_partial(edit wave: List<F64>, partial: Partial, hertz: F64) {
  // A higher bar dies sooner.
  life = partial.life * (220.0 / hertz).pow(0.4)
  decay = (-1.0 / (life * sample_rate)).exp()
  turn = tau * hertz * partial.ratio / sample_rate

  // Each sample of a dying sine follows from the two before it, which is quicker than calling sin.
  pull = 2.0 * decay * turn.cos()
  var current = 0.0, next = partial.level * decay * turn.sin()
  for edit sample in wave {
    if current.abs() + next.abs() < 0.000_001 { break }
    sample += current
    (current, next) = (next, pull * next - decay * decay * current)
  }
}

fn add_click(edit wave: List<F64>, level: F64) {
  var rng = random.new(1), noise = 0.0
  for i in 0..min(wave.size, 1000) {
    noise += 0.2 * (2.0 * rng.float() - 1.0 - noise)
    wave[i] += level * noise * (-F64(i) / 160.0).exp()
  }
}

// What one ear hears of a clap in the valley: noise that grows duller as it fades.
pub fn echo(rate: F64, ear: Int) -> List<F32> {
  var rng = random.new(ear), noise = 0.0
  List.filled_by((2.6 * rate).to_int_clamped(1), i => {
    seconds = F64(i) / rate
    noise += 0.3 / (1.0 + 3.0 * seconds) * (2.0 * rng.float() - 1.0 - noise)
    F32(noise * min(seconds / 0.04, 1.0) * (-2.4 * seconds).exp())
  })
}
