// What the clock's claims mean, and what follows from them. None of this runs on the page.
part of current

spec fn Current.has_arrived(self, trunk: Int, beat: Int) -> Bool {
  if @drifts.get(trunk) is some(drift) { drift.arrival <= F64(beat) } else { true }
}

spec fn Current.is_never_later_than(self, before: Current) -> Bool {
  every trunk: Int {
    every beat: Int {
      if before.has_arrived(trunk, beat) { @has_arrived(trunk, beat) }
    }
  }
}

// Whether `advance` has yet to hand out a knock that a trunk has on this beat.
spec fn Current.will_knock(self, trunk: Int, beat: Int) -> Bool {
  beat >= @next_beat and @has_arrived(trunk, beat)
}

// Whether the trunk at `at` arrives by each knock that it had `before` the one at `position` left.
spec fn Current.is_in_time(self, before: Current, eddy: Eddy, position: Int, at: Int) -> Bool {
  require 0 <= position < eddy.floaters.size and 0 <= at < eddy.floaters.size

  Floater { trunk, start, .. } = eddy.floaters[at]
  sooner = if at > position { eddy.floaters[position].beats } else { 0 }
  every beat: Size {
    if eddy.circuit() == beats_in_a_circuit
        and beat % beats_in_a_circuit == start
        and before.will_knock(trunk, beat) {
      @has_arrived(trunk, beat - sooner)
    }
  }
}

// This one is about order: no trunk is passed over, and none comes round twice. The one that was
// next to knock still is, or if that has left, the one behind it. It says nothing of who has
// arrived.
pub proof fn closing_up_keeps_who_is_next(current: Current, eddy: Eddy, position: Int) {
  require 0 <= position < eddy.floaters.size and eddy.floaters.size > 1
  require eddy.circuit() == beats_in_a_circuit

  spec turn = eddy.turn_at(current.next_beat)
  spec next = if turn > position { turn - 1 } else { turn }
  spec clock = closed_up(current, eddy, position).0
  spec closed = closed_up(current, eddy, position).1
  claim closed.turn_at(clock.next_beat) == if next == closed.floaters.size { 0 } else { next }

  prove closed.circuit() == beats_in_a_circuit
}

// This one is about arriving: in any circuit in which a trunk would have knocked, it still does,
// even if it's drifting down. It doesn't rule out an extra knock.
pub proof fn closing_up_keeps_every_coming_knock(
  current: Current,
  eddy: Eddy,
  position: Int,
  other: Int,
  beat: Size,
) {
  require 0 <= position < eddy.floaters.size and 0 <= other < eddy.floaters.size
  require other != position and eddy.circuit() == beats_in_a_circuit
  require beat % beats_in_a_circuit == eddy.floaters[other].start

  spec clock = closed_up(current, eddy, position).0
  spec closed = closed_up(current, eddy, position).1
  spec was = eddy.floaters[other]
  spec now = closed.floaters[if other > position { other - 1 } else { other }]
  claim now.trunk == was.trunk and closed.circuit() == beats_in_a_circuit
  claim if current.will_knock(was.trunk, beat) {
    clock.will_knock(now.trunk, beat - was.start + now.start)
  }
}

fn closed_up(take current: Current, take eddy: Eddy, position: Int) -> (Current, Eddy) {
  require 0 <= position < eddy.floaters.size

  current.close_up(eddy, position)
  eddy.remove(position)
  (current, eddy)
}
