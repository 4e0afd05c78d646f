// How weight travels down through a jam to the riverbed.
import ./eddy { Beats }
import ./level { Level }

part shifts

pub type Kilograms = Int where it > 0

// No trunk is listed twice, which would give it two shares of a load.
pub type Ids = List<Int>
  where every later in 0..it.size {
    every earlier in 0..later { it[earlier] < it[later] }
  }

// A jam lists its trunks from upstream to downstream, and a trunk's id is its place in that list.
// `crosses` has the ids of the trunks that it touches.
pub data Timber { weight: Kilograms, beats: Beats = 1, crosses: Ids = [] }

// A trunk that has nothing to lean on is aground, and a rock takes its load.
pub data Bearing { load: Int, is_aground: Bool }

// A trunk leans on the wedged trunks that it touches, if they're downstream of it.
spec fn supports_of(timbers: [Timber], freed: [Int], id: Int) -> [Int] {
  require 0 <= id < timbers.size

  timbers[id].crosses.filter(other => id < other < timbers.size and not freed.has(other))
}

// What one trunk takes of a load. The odd kilograms go to the supports that are farthest
// downstream.
spec fn share_of(load: Int, supports: [Int], id: Int) -> Int {
  // A trunk that isn't a support takes nothing, and a support takes an even share.
  claim if not supports.has(id) { result == 0 }
  claim if supports.has(id) and load >= 0 {
    load / supports.size <= result <= (load + supports.size - 1) / supports.size
  }

  place = supports.find(id) else return 0
  (load + place) / supports.size
}

// The water leans on every wedged trunk. Those farthest downstream lodged first, and take the odd
// kilograms.
spec fn push_on(timbers: [Timber], freed: [Int], water: Level, id: Int) -> Int {
  // So a link from before there was any water has the loads that it always had.
  claim if water == :low { result == 0 }

  share_of(water.push, range_list(0, timbers.size).filter(other => not freed.has(other)), id)
}

// A wedged trunk bears its own weight, a share of the water's push, and a share of the load of each
// trunk that leans on it.
pub spec fn load_on(timbers: [Timber], freed: [Int], water: Level, id: Int) -> Int {
  require 0 <= id < timbers.size

  load_so_far(timbers, freed, water, id, id)
}

// A trunk's own weight, and its shares of the push and of the loads of the first `count` trunks.
spec fn load_so_far(timbers: [Timber], freed: [Int], water: Level, id: Int, count: Int) -> Int {
  require 0 <= count <= id < timbers.size
  decreases count

  if count == 0 {
    return if freed.has(id) { 0 } else { timbers[id].weight + push_on(timbers, freed, water, id) }
  }

  upper = count - 1
  upper_load = load_so_far(timbers, freed, water, upper, upper)
  load_so_far(timbers, freed, water, id, upper)
    + share_of(upper_load, supports_of(timbers, freed, upper), id)
}

pub proof fn higher_water_never_lightens(
  timbers: [Timber],
  freed: [Int],
  lower: Level,
  higher: Level,
  id: Int,
) {
  require 0 <= id < timbers.size and Int(lower) <= Int(higher)
  claim 0 <= load_on(timbers, freed, lower, id) <= load_on(timbers, freed, higher, id)

  takes_no_smaller_shares(timbers, freed, lower, higher, id, id)
}

proof fn takes_no_smaller_shares(
  timbers: [Timber],
  freed: [Int],
  lower: Level,
  higher: Level,
  id: Int,
  count: Int,
) {
  require 0 <= count <= id < timbers.size and lower.push <= higher.push
  decreases count
  claim 0
    <= load_so_far(timbers, freed, lower, id, count)
    <= load_so_far(timbers, freed, higher, id, count)

  if count == 0 { return }
  upper = count - 1
  takes_no_smaller_shares(timbers, freed, lower, higher, upper, upper)
  takes_no_smaller_shares(timbers, freed, lower, higher, id, upper)
}

// It makes no difference in what order the trunks went, or whether any has been away and come back.
pub proof fn the_same_trunks_give_the_same_load(
  timbers: [Timber],
  freed: [Int],
  others: [Int],
  water: Level,
  id: Int,
) {
  require 0 <= id < timbers.size
  require every trunk in 0..timbers.size { freed.has(trunk) == others.has(trunk) }
  claim load_on(timbers, freed, water, id) == load_on(timbers, others, water, id)

  the_same_trunks_give_the_same_shares(timbers, freed, others, water, id, id)
}

proof fn the_same_trunks_give_the_same_shares(
  timbers: [Timber],
  freed: [Int],
  others: [Int],
  water: Level,
  id: Int,
  count: Int,
) {
  require 0 <= count <= id < timbers.size
  require every trunk in 0..timbers.size { freed.has(trunk) == others.has(trunk) }
  decreases count
  claim load_so_far(timbers, freed, water, id, count)
    == load_so_far(timbers, others, water, id, count)

  if count == 0 {
    filter_same(
      range_list(0, timbers.size),
      other => not freed.has(other),
      other => not others.has(other),
    )
    return
  }

  upper = count - 1
  the_same_trunks_give_the_same_shares(timbers, freed, others, water, upper, upper)
  the_same_trunks_give_the_same_shares(timbers, freed, others, water, id, upper)
  filter_same(
    timbers[upper].crosses,
    other => upper < other < timbers.size and not freed.has(other),
    other => upper < other < timbers.size and not others.has(other),
  )
}

// Works out what each trunk bears once those in `freed` have gone.
pub fn weigh(timbers: [Timber], freed: [Int], water: Level) -> List<Bearing> {
  spec weights = own_weights(timbers, freed)
  spec push = if any id in 0..timbers.size { not freed.has(id) } { water.push } else { 0 }
  claim result.size == timbers.size
  claim every id, bearing in result {
    if freed.has(id) { bearing.load == 0 } else { bearing.load >= timbers[id].weight }
  }

  claim every id, bearing in result { bearing.load == load_on(timbers, freed, water, id) }
  claim every id, bearing in result {
    bearing.is_aground == supports_of(timbers, freed, id).is_empty()
  }

  // No weight is lost or made up: the rocks bear exactly what the wedged trunks weigh, and the
  // push.
  claim result.sum(load_on_rock) == weights.sum() + push

  // This is the weight that has reached each trunk, and hasn't yet been passed on.
  var pending = own_weights(timbers, freed)
  ids = List.filled_by(timbers.size, id => id)
  prove ids == range_list(0, timbers.size)
  wedged = ids.filter(id => not freed.has(id))
  if not wedged.is_empty() { share_out(water.push, wedged, edit pending) }

  var bearings = List<Bearing>()
  for id, timber in timbers {
    invariant bearings.size == id and pending.size == timbers.size
    invariant bearings.sum(load_on_rock) + pending.sum() == weights.sum() + push
    invariant every other, load in pending {
      if other < id or freed.has(other) { load == 0 } else { load >= timbers[other].weight }
    }

    invariant every other in id..timbers.size {
      pending[other] == load_so_far(timbers, freed, water, other, id)
    }

    invariant every other, bearing in bearings {
      bearing.load == load_on(timbers, freed, water, other)
    }

    invariant every other, bearing in bearings {
      bearing.is_aground == supports_of(timbers, freed, other).is_empty()
    }

    supports = timber.crosses.filter(other => id < other < timbers.size and not freed.has(other))
    borne = replace(edit pending[id], 0)
    bearings.push(Bearing { load: borne, is_aground: supports.is_empty() })
    if not supports.is_empty() { share_out(borne, supports, edit pending) }
  }

  bearings
}

spec fn load_on_rock(bearing: Bearing) -> Int {
  if bearing.is_aground { bearing.load } else { 0 }
}

fn own_weights(timbers: [Timber], freed: [Int]) -> List<Int> {
  claim result.size == timbers.size
  claim every id, weight in result {
    weight == if freed.has(id) { 0 } else { timbers[id].weight }
  }

  List.filled_by(timbers.size, id => if freed.has(id) { 0 } else { timbers[id].weight })
}

// Shares a load among its supports, in whole kilograms.
fn share_out(load: Int, supports: [Int], edit pending: List<Int>) {
  require load >= 0 and not supports.is_empty()
  require every support in supports { 0 <= support < pending.size }
  proved require every later in 0..supports.size {
    every earlier in 0..later { supports[earlier] < supports[later] }
  }

  claim every id, before in old pending { pending[id] == before + share_of(load, supports, id) }
  claim pending.size == old pending.size and pending.sum() == old pending.sum() + load
  claim every id, before in old pending {
    if supports.has(id) { pending[id] >= before } else { pending[id] == before }
  }

  var left = load
  for done, support in supports {
    // Every kilogram has been passed on, or is still left.
    invariant pending.size == old pending.size and pending.sum() + left == old pending.sum() + load

    // What's left is an even share for each support to come, and at most one odd kilogram each.
    invariant left
      == (supports.size - done) * (load / supports.size)
        + min(load % supports.size, supports.size - done)
    invariant every id, before in old pending {
      pending[id]
        == before + if supports[..done].has(id) { share_of(load, supports, id) } else { 0 }
    }

    share = left / (supports.size - done)
    prove share
      == load / supports.size + if load % supports.size >= supports.size - done { 1 } else { 0 }
    pending[support] += share
    left -= share
  }
}
