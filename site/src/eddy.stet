// The eddy is a loop of beats. Freed trunks line up in it, one behind the other.
import ./scale { Note }

// A whole jam fills exactly this many beats.
pub const beats_in_a_circuit = 32

// A longer trunk takes more room in the eddy, so its note is a longer one.
pub const most_beats = 3
pub type Beats = Int where 1 <= it <= most_beats

// `start` is the beat of each circuit on which it knocks.
pub data Floater { key trunk: Int, note: Note, start: Int, beats: Beats }

pub type Eddy { pub readonly floaters: List<Floater>, beats_filled: Int }
  claim @beats_filled >= 0
  claim every floater in @floaters { 0 <= floater.start < @beats_filled }
  // Trunks knock in the order in which they came, and never two at once.
  claim every later in 0..@floaters.size {
    every earlier in 0..later { @floaters[earlier].start < @floaters[later].start }
  }
  // Each takes just its own beats, with no gap before the first or the next.
  claim if @floaters.first() is some(first) { first.start == 0 }
  claim every later in 1..@floaters.size {
    @floaters[later].start == @floaters[later - 1].start + @floaters[later - 1].beats
  }
  claim @beats_filled == if @floaters.last() is some(last) { last.start + last.beats } else { 0 }

pub fn Eddy.new() -> Eddy { Eddy { floaters: [], beats_filled: 0 } }

pub fn Eddy.add(edit self, trunk: Int, note: Note, beats: Beats) {
  claim @floaters == old @floaters + [Floater { trunk, note, start: old @beats_filled, beats }]

  @floaters.push(Floater { trunk, note, start: @beats_filled, beats })
  @beats_filled += beats
}

// Takes out the trunk at `position`. Those behind it close up, and are otherwise as they were.
pub fn Eddy.remove(edit self, position: Int) {
  require 0 <= position < @floaters.size

  claim @floaters.size == old @floaters.size - 1
  claim every at in 0..position { @floaters[at] == old @floaters[at] }
  claim every at in position..@floaters.size {
    was = old @floaters[at + 1]
    @floaters[at] == Floater { ..was, start: @floaters[at].start }
      and @floaters[at].start == was.start - old @floaters[position].beats
  }

  gone = @floaters.remove(position)
  for edit floater in @floaters[position..] { floater.start -= gone.beats }
  @beats_filled -= gone.beats
}

// The ids of the trunks, in the order in which they came.
pub fn Eddy.trunks(self) -> List<Int> { @floaters.map(floater => floater.trunk) }

// How many beats one circuit takes. It would widen for a jam that didn't fit.
pub fn Eddy.circuit(self) -> Int {
  // The tune keeps its pace as it grows.
  claim if @beats_filled <= 32 { result == 32 }

  max(beats_in_a_circuit, @beats_filled)
}

// The trunk that knocks on a beat, where beats are counted on through every circuit.
pub fn Eddy.knock_on(self, beat: Int) -> Floater? {
  place = beat.floor_mod(@circuit())
  @floaters.first_where(floater => floater.start == place)
}

// On every circuit, each trunk knocks on its own beat, and on no other.
pub proof fn each_trunk_knocks_once_a_circuit(eddy: Eddy, position: Size, beat: Size) {
  require position < eddy.floaters.size

  spec floater = eddy.floaters[position]
  claim 0 <= floater.start < eddy.circuit()
  claim (eddy.knock_on(beat) == floater) == (beat % eddy.circuit() == floater.start)
}

// The position of the trunk that's the next to knock, on this beat or after it.
pub spec fn Eddy.turn_at(self, beat: Int) -> Int {
  claim result == 0 or 0 < result < @floaters.size

  place = beat.floor_mod(@circuit())
  @floaters.find_where(floater => floater.start >= place) else 0
}

pub proof fn the_turn_passes_with_each_knock(eddy: Eddy, beat: Int) {
  spec turn = eddy.turn_at(beat)
  claim if eddy.knock_on(beat) is some(floater) {
    floater == eddy.floaters[turn] and eddy.turn_at(beat + 1) == (turn + 1) % eddy.floaters.size
  } else {
    eddy.turn_at(beat + 1) == turn
  }

  place = beat.floor_mod(eddy.circuit())

  // The next beat is one place on, or else begins a new circuit.
  prove (beat + 1).floor_mod(eddy.circuit())
    == if place + 1 == eddy.circuit() { 0 } else { place + 1 }
}
