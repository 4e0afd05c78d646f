// A freed trunk's way down to the eddy, which is timed in the eddy's beats.
import ./eddy { Floater }

pub const beats_adrift = 10.0

// `arrival` is when a trunk reaches the eddy, and `beats` is how long the whole way takes at its
// pace.
pub data Drift { arrival: F64, beats: F64 = beats_adrift }

// The first of a trunk's beats, on `from` or after it, by which it has arrived.
pub fn Drift.first_knock(self, floater: Floater, from: Int, circuit: Int) -> Int {
  require circuit > 0

  claim result >= from
  claim every other: Int {
    if other >= from and other.floor_mod(circuit) == floater.start {
      result <= other or F64(other) < @arrival
    }
  }

  var beat = from + (floater.start - from).floor_mod(circuit)
  while F64(beat) < @arrival {
    invariant beat.floor_mod(circuit) == floater.start.floor_mod(circuit)

    beat += circuit
  }

  beat
}

// If it would be late for `deadline`, it goes on from where it is `now`, at a quicker pace.
pub fn Drift.hurry(edit self, deadline: Int, now: F64) {
  claim @arrival <= F64(deadline)

  // Hurrying never makes it later.
  claim every beat: Int {
    if old @arrival <= F64(beat) { @arrival <= F64(beat) }
  }

  if @arrival <= F64(deadline) { return }
  @beats *= (F64(deadline) - now) / (@arrival - now)
  @arrival = F64(deadline)
}
