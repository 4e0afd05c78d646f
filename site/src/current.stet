// Keeps the eddy's time, for both its picture and its sound.
import ./eddy { Eddy, Floater, the_turn_passes_with_each_knock }

pub const seconds_in_a_beat = 0.25
pub const beats_adrift = 10.0

// Knocks are handed out a little early, so that they sound on time even when a frame is late.
const beats_of_notice = 0.3

// `arrivals` has the time at which each trunk reaches the eddy. One that isn't listed was there
// from the start.
pub type Current {
  pub readonly beat: F64 = -1.0,
  next_beat: Int = 0,
  arrivals: Map<Int, F64> = Map(),
}

// `delay` is the seconds until its beat.
pub data Knock { floater: Floater, beat: Int, delay: F64 }

pub fn Current.new() -> Current { Current {} }

// A current that's timed so that a trunk launched now knocks as soon as it has arrived.
pub fn Current.for_first_trunk() -> Current { Current { beat: -beats_adrift } }

pub fn Current.launch(edit self, trunk: Int) {
  // The tune that's playing isn't disturbed.
  claim identical(self, Current { ..old self, arrivals: @arrivals })
  claim every other: Int {
    other == trunk or identical(@arrivals.get(other), old @arrivals.get(other))
  }

  claim identical(@arrivals.get(trunk), some(@beat + beats_adrift))

  @arrivals[trunk] = @beat + beats_adrift
}

// Call this just before the trunk at `position` leaves the eddy. Closing up could carry the next to
// knock past the stone unheard, so the clock then turns back to meet it.
pub fn Current.close_up(edit self, eddy: Eddy, position: Int) {
  require 0 <= position < eddy.floaters.size

  claim 0 <= old @next_beat - @next_beat <= eddy.floaters[position].beats

  // Once they've closed up, just the same trunks are still to knock in this circuit.
  spec old_place = (old @next_beat).floor_mod(eddy.circuit())
  claim every at, floater in eddy.floaters {
    new_start = floater.start - if at > position { eddy.floaters[position].beats } else { 0 }
    at == position
      or (new_start >= @next_beat.floor_mod(eddy.circuit())) == (floater.start >= old_place)
  }

  gone = eddy.floaters[position]
  place = @next_beat.floor_mod(eddy.circuit())
  if place <= gone.start { return }
  next = eddy.floaters.first_where(floater => floater.start >= place) else return
  overshoot = place - (next.start - gone.beats)
  if overshoot <= 0 { return }

  @next_beat -= overshoot
  prove @next_beat.floor_mod(eddy.circuit()) == next.start - gone.beats
  @beat -= F64(overshoot)
  for _, edit arrival in @arrivals { arrival -= F64(overshoot) }
}

// The trunk that was next to knock still is. If that's the one that left, it's the one behind it.
pub proof fn closing_up_costs_no_trunk_its_turn(current: Current, eddy: Eddy, position: Int) {
  require 0 <= position < eddy.floaters.size and eddy.floaters.size > 1
  require eddy.circuit() == 32

  spec turn = eddy.turn_at(current.next_beat)
  spec next = if turn > position { turn - 1 } else { turn }
  spec clock = closed_up(current, eddy, position).0
  spec closed = closed_up(current, eddy, position).1
  claim closed.turn_at(clock.next_beat) == if next == closed.floaters.size { 0 } else { next }

  prove closed.circuit() == 32
}

// In any circuit in which a trunk would have knocked, it still does, even if it's drifting down.
pub proof fn closing_up_costs_no_trunk_a_knock(
  current: Current,
  eddy: Eddy,
  position: Int,
  other: Int,
  beat: Size,
) {
  require 0 <= position < eddy.floaters.size and 0 <= other < eddy.floaters.size
  require other != position and eddy.circuit() == 32
  require beat % 32 == eddy.floaters[other].start

  spec clock = closed_up(current, eddy, position).0
  spec closed = closed_up(current, eddy, position).1
  spec was = eddy.floaters[other]
  spec now = closed.floaters[if other > position { other - 1 } else { other }]
  claim now.trunk == was.trunk and closed.circuit() == 32
  claim if current.will_knock(was.trunk, beat) {
    clock.will_knock(now.trunk, beat - was.start + now.start)
  }
}

// Whether `advance` has yet to hand out a knock that a trunk has on this beat.
spec fn Current.will_knock(self, trunk: Int, beat: Int) -> Bool {
  beat >= @next_beat and @has_arrived(trunk, beat)
}

fn closed_up(take current: Current, take eddy: Eddy, position: Int) -> (Current, Eddy) {
  require 0 <= position < eddy.floaters.size

  current.close_up(eddy, position)
  eddy.remove(position)
  (current, eddy)
}

pub fn Current.beats_to_go(self, trunk: Int) -> F64 {
  max((@arrivals.get(trunk) else @beat) - @beat, 0.0)
}

spec fn Current.has_arrived(self, trunk: Int, beat: Int) -> Bool {
  if @arrivals.get(trunk) is some(arrival) { arrival <= F64(beat) } else { true }
}

pub fn Current.advance(edit self, seconds: F64, eddy: Eddy) -> List<Knock> {
  // The clock can't stand still, which would leave no beat due.
  claim identical(@beat, old @beat + seconds / seconds_in_a_beat)

  // It deals with every beat that has come due, and no others. The next call goes on from there.
  claim @next_beat >= old @next_beat and not (F64(@next_beat) <= @beat + beats_of_notice)
  claim every beat in old @next_beat..@next_beat { F64(beat) <= @beat + beats_of_notice }
  claim identical(@arrivals, old @arrivals)

  // A trunk knocks only on its own beat, and only once it has reached the eddy.
  claim every knock in result {
    old @next_beat <= knock.beat < @next_beat
      and eddy.knock_on(knock.beat) == knock.floater
      and @has_arrived(knock.floater.trunk, knock.beat)
  }

  // No knock is repeated or out of order.
  claim every later in 0..result.size {
    every earlier in 0..later { result[earlier].beat < result[later].beat }
  }

  // No knock is dropped.
  claim every beat in old @next_beat..@next_beat {
    if eddy.knock_on(beat) is some(floater) and @has_arrived(floater.trunk, beat) {
      any knock in result { knock.beat == beat }
    }
  }

  // Once they've all arrived, the trunks take turns in the order they were freed, round and round,
  // however the time is cut into frames.
  spec first_turn = eddy.turn_at(old @next_beat)
  spec is_settled = not eddy.floaters.is_empty() and every floater in eddy.floaters {
    every beat: Int {
      if beat >= old @next_beat { old @has_arrived(floater.trunk, beat) }
    }
  }

  claim if is_settled {
    eddy.turn_at(@next_beat) == (first_turn + result.size) % eddy.floaters.size
      and every at, knock in result {
        knock.floater == eddy.floaters[(first_turn + at) % eddy.floaters.size]
      }
  }

  @beat += seconds / seconds_in_a_beat
  var knocks = List<Knock>()
  while F64(@next_beat) <= @beat + beats_of_notice {
    invariant if is_settled {
      eddy.turn_at(@next_beat) == (first_turn + knocks.size) % eddy.floaters.size
    }

    invariant if is_settled {
      every at, knock in knocks {
        knock.floater == eddy.floaters[(first_turn + at) % eddy.floaters.size]
      }
    }

    proof the_turn_passes_with_each_knock(eddy, @next_beat)
    due = F64(@next_beat)
    if eddy.knock_on(@next_beat) is some(floater)
        and (@arrivals.get(floater.trunk) else due) <= due {
      knocks.push(Knock {
        floater,
        beat: @next_beat,
        delay: max(due - @beat, 0.0) * seconds_in_a_beat,
      })
    }

    @next_beat += 1
  }

  knocks
}
