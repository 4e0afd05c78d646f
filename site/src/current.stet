// Keeps the eddy's time, for both its picture and its sound. The words that its claims use, and
// the lemmas about it, are in current_proofs.stet.
import ./drift { Drift, beats_adrift }
import ./eddy { Eddy, Floater, beats_in_a_circuit, most_beats, the_turn_passes_with_each_knock }

part current_proofs

pub const seconds_in_a_beat = 0.25

// Knocks are handed out a little early, so that they sound on time even when a frame is late.
const beats_of_notice = 0.3

// A trunk that has no drift was in the eddy from the start.
pub type Current {
  pub readonly beat: F64 = -1.0,
  next_beat: Int = 0,
  drifts: Map<Int, Drift> = Map(),
}
  claim @next_beat >= 0

// `delay` is the seconds until its beat.
pub data Knock { floater: Floater, beat: Int, delay: F64 }

pub fn Current.new() -> Current { Current {} }

// A current that's timed so that a trunk launched now knocks as soon as it has arrived.
pub fn Current.for_first_trunk() -> Current { Current { beat: -beats_adrift } }

pub fn Current.launch(edit self, trunk: Int) {
  // The tune that's playing isn't disturbed.
  claim identical(self, Current { ..old self, drifts: @drifts })
  claim every other: Int {
    other == trunk or identical(@drifts.get(other), old @drifts.get(other))
  }

  claim identical(@drifts.get(trunk), some(Drift { arrival: @beat + beats_adrift }))

  @drifts[trunk] = Drift { arrival: @beat + beats_adrift }
}

pub fn Current.beats_to_go(self, trunk: Int) -> F64 {
  max((@drifts.get(trunk)?.arrival else @beat) - @beat, 0.0)
}

// How much of its way to the eddy a trunk has come, from 0 to 1.
pub fn Current.progress(self, trunk: Int) -> F64 {
  drift = @drifts.get(trunk) else return 1.0
  1.0 - @beats_to_go(trunk) / drift.beats
}

// Lets time pass, and gives the knocks that have come due.
pub fn Current.advance(edit self, seconds: F64, eddy: Eddy) -> List<Knock> {
  // The clock can't stand still, which would leave no beat due.
  claim identical(@beat, old @beat + seconds / seconds_in_a_beat)

  // It deals with every beat that has come due, and no others. The next call goes on from there.
  claim @next_beat >= old @next_beat and not (F64(@next_beat) <= @beat + beats_of_notice)
  claim every beat in old @next_beat..@next_beat { F64(beat) <= @beat + beats_of_notice }
  claim identical(@drifts, old @drifts)

  // A trunk knocks only on its own beat, and only once it has reached the eddy.
  claim every knock in result {
    old @next_beat <= knock.beat < @next_beat
      and eddy.knock_on(knock.beat) == knock.floater
      and @has_arrived(knock.floater.trunk, knock.beat)
  }

  // No knock is repeated or out of order.
  claim every later in 0..result.size {
    every earlier in 0..later { result[earlier].beat < result[later].beat }
  }

  // No knock is dropped.
  claim every beat in old @next_beat..@next_beat {
    if eddy.knock_on(beat) is some(floater) and @has_arrived(floater.trunk, beat) {
      any knock in result { knock.beat == beat }
    }
  }

  // Once they've all arrived, the trunks take turns in the order they were freed, round and round,
  // however the time is cut into frames.
  spec first_turn = eddy.turn_at(old @next_beat)
  spec is_settled = not eddy.floaters.is_empty() and every floater in eddy.floaters {
    every beat: Int {
      if beat >= old @next_beat { old @has_arrived(floater.trunk, beat) }
    }
  }

  claim if is_settled {
    eddy.turn_at(@next_beat) == (first_turn + result.size) % eddy.floaters.size
      and every at, knock in result {
        knock.floater == eddy.floaters[(first_turn + at) % eddy.floaters.size]
      }
  }

  @beat += seconds / seconds_in_a_beat
  var knocks = List<Knock>()
  while F64(@next_beat) <= @beat + beats_of_notice {
    invariant if is_settled {
      eddy.turn_at(@next_beat) == (first_turn + knocks.size) % eddy.floaters.size
    }

    invariant if is_settled {
      every at, knock in knocks {
        knock.floater == eddy.floaters[(first_turn + at) % eddy.floaters.size]
      }
    }

    proof the_turn_passes_with_each_knock(eddy, @next_beat)
    due = F64(@next_beat)
    if eddy.knock_on(@next_beat) is some(floater)
        and (@drifts.get(floater.trunk)?.arrival else due) <= due {
      knocks.push(Knock {
        floater,
        beat: @next_beat,
        delay: max(due - @beat, 0.0) * seconds_in_a_beat,
      })
    }

    @next_beat += 1
  }

  knocks
}

// Keeps the others in time as the trunk at `position` leaves `eddy`, and those behind it close up.
pub fn Current.close_up(edit self, eddy: Eddy, position: Int) {
  require 0 <= position < eddy.floaters.size

  claim 0 <= old @next_beat - @next_beat <= eddy.floaters[position].beats

  // Once they've closed up, just the same trunks are still to knock in this circuit.
  spec old_place = (old @next_beat).floor_mod(eddy.circuit())
  claim every at, floater in eddy.floaters {
    new_start = floater.start - if at > position { eddy.floaters[position].beats } else { 0 }
    at == position
      or (new_start >= @next_beat.floor_mod(eddy.circuit())) == (floater.start >= old_place)
  }

  claim @next_beat.floor_div(eddy.circuit()) == (old @next_beat).floor_div(eddy.circuit())

  // A trunk that would have arrived in time for a knock still does.
  claim every at in 0..eddy.floaters.size { @is_in_time(old self, eddy, position, at) }

  before = copy self
  @turn_back(@overshoot(eddy, eddy.floaters[position]))
  @hurry_latecomers(before, eddy, position)
}

// How many beats past the stone the next trunk to knock would be carried, if `gone` left.
fn Current.overshoot(self, eddy: Eddy, gone: Floater) -> Int {
  require eddy.floaters.has(gone)

  claim 0 <= result <= gone.beats and result <= @next_beat.floor_mod(eddy.circuit())

  place = @next_beat.floor_mod(eddy.circuit())
  if place <= gone.start { return 0 }
  next = eddy.floaters.first_where(floater => floater.start >= place) else return 0
  max(place - (next.start - gone.beats), 0)
}

// Turns the clock back to meet a trunk that would be carried past the stone unheard. Those that are
// drifting down have as far to go as they had.
fn Current.turn_back(edit self, beats: Int) {
  require 0 <= beats <= most_beats and beats <= @next_beat

  claim @next_beat == old @next_beat - beats
  claim @is_never_later_than(old self)

  @beat -= F64(beats)
  @next_beat -= beats
  for _, edit drift in @drifts { drift.arrival -= F64(beats) }
}

// Closing up could bring a drifting trunk's beat round before it has arrived. So each has to be in
// time for the first knock that it had on the clock as it was `before`, wherever that has moved to.
fn Current.hurry_latecomers(edit self, before: Current, eddy: Eddy, position: Int) {
  require 0 <= position < eddy.floaters.size
  proved require @is_never_later_than(before)

  claim @next_beat == old @next_beat
  claim every at in 0..eddy.floaters.size { @is_in_time(before, eddy, position, at) }

  for at, floater in eddy.floaters {
    invariant every done in 0..at { @is_in_time(before, eddy, position, done) }
    invariant @is_never_later_than(before)

    was = before.drifts.get(floater.trunk) else continue
    edit drift = @drifts.get(floater.trunk) else continue
    sooner = if at > position { eddy.floaters[position].beats } else { 0 }
    knock = was.first_knock(floater, before.next_beat, eddy.circuit())
    drift.hurry(knock - sooner, @beat)
    prove every beat: Size {
      if knock <= beat { drift.arrival <= F64(beat - sooner) }
    }

    prove @is_in_time(before, eddy, position, at)
  }
}
