// How a load becomes a note and a shade of ink.

// The only pitches that the page has. `semitone` is the note's MIDI number.
pub table Note | label: Str | semitone: Int {
  a2           | "A2"       | 45
  c3           | "C3"       | 48
  d3           | "D3"       | 50
  e3           | "E3"       | 52
  g3           | "G3"       | 55
  a3           | "A3"       | 57
  c4           | "C4"       | 60
  d4           | "D4"       | 62
  e4           | "E4"       | 64
  g4           | "G4"       | 67
  a4           | "A4"       | 69
  c5           | "C5"       | 72
  d5           | "D5"       | 74
  e5           | "E5"       | 76
}

// Every note is a C, D, E, G or A, which make up the pentatonic scale of A minor.
claim every note: Note { note.semitone % 12 is 0 | 2 | 4 | 7 | 9 }

// No two notes clash, in any octave, by a semitone or a tritone.
claim every a: Note {
  every b: Note { (a.semitone - b.semitone).abs() % 12 is not 1 | 6 | 11 }
}

// A load is in kilograms. Each step takes about a quarter more than the last, so a light trunk
// answers to a small change, and a heavy one only to a large change.
pub table note_for(load: Int) -> Note {
  ..=159      => :a2
  160..=199   => :c3
  200..=249   => :d3
  250..=309   => :e3
  310..=379   => :g3
  380..=469   => :a3
  470..=579   => :c4
  580..=719   => :d4
  720..=889   => :e4
  890..=1099  => :g4
  1100..=1399 => :a4
  1400..=1799 => :c5
  1800..=2299 => :d5
  else        => :e5
}

pub fn Note.hertz(self) -> F64 { 440.0 * (F64(@semitone - 69) / 12.0).exp2() }

// How black a trunk is drawn, as a percentage.
pub fn darkness(load: Int) -> Int {
  claim if load >= 0 { 25 <= result <= 100 }

  25 + min(load, 900) / 18 + min(load, 2300) / 92
}

pub proof fn more_load_is_never_lower_or_paler(less: Size, more: Size) {
  require less <= more
  claim note_for(less).semitone <= note_for(more).semitone
  claim darkness(less) <= darkness(more)
}

// A change of load that's large enough is always seen and heard, short of the scale's two ends.
pub proof fn much_more_load_is_darker_and_higher(less: Size, more: Size) {
  require more <= 2300
  claim if more >= less + 100 { darkness(less) < darkness(more) }
  claim if less >= 120 and 3 * more >= 4 * less {
    note_for(less).semitone < note_for(more).semitone
  }
}

// The eye and the ear agree.
pub proof fn a_darker_trunk_is_never_lower(a: Size, b: Size) {
  claim if darkness(a) > darkness(b) { note_for(a).semitone >= note_for(b).semitone }
}
