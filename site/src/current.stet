// Keeps the eddy's time, for both its picture and its sound.
import ./eddy { Eddy, Floater }

pub const seconds_in_a_beat = 0.25
pub const beats_adrift = 10.0

// Knocks are handed out a little early, so that they sound on time even when a frame is late.
const beats_of_notice = 0.3

// `arrivals` has the time at which each trunk reaches the eddy. One that isn't listed was there
// from the start.
pub type Current {
  pub readonly beat: F64 = -1.0,
  next_beat: Int = 0,
  arrivals: Map<Int, F64> = Map(),
}

// `delay` is in seconds.
pub data Knock { floater: Floater, delay: F64 }

pub fn Current.new() -> Current { Current {} }

// A current that's timed so that a trunk launched now knocks as soon as it has arrived.
pub fn Current.for_first_trunk() -> Current { Current { beat: -beats_adrift } }

pub fn Current.launch(edit self, trunk: Int) { @arrivals[trunk] = @beat + beats_adrift }

pub fn Current.beats_to_go(self, trunk: Int) -> F64 {
  max((@arrivals.get(trunk) else @beat) - @beat, 0.0)
}

pub fn Current.advance(edit self, seconds: F64, eddy: Eddy) -> List<Knock> {
  @beat += seconds / seconds_in_a_beat
  var knocks = List<Knock>()
  while F64(@next_beat) <= @beat + beats_of_notice {
    due = F64(@next_beat)
    if eddy.knock_on(@next_beat) is some(floater)
        and (@arrivals.get(floater.trunk) else due) <= due {
      knocks.push(Knock { floater, delay: max(due - @beat, 0.0) * seconds_in_a_beat })
    }

    @next_beat += 1
  }

  knocks
}
