// How weight travels down through a jam to the riverbed.
import ./eddy { Beats }

pub type Kilograms = Int where it > 0

// A jam lists its trunks from upstream to downstream, and a trunk's id is its place in that list.
// `crosses` has the ids of the trunks that it touches.
pub data Timber { weight: Kilograms, beats: Beats = 1, crosses: List<Int> = [] }

// A trunk that has nothing to lean on is aground, and a rock takes its load.
pub data Bearing { load: Int, is_aground: Bool }

// Works out what each trunk bears once those in `freed` have gone. That's its own weight, and an
// even share of the load of each trunk that leans on it.
pub fn weigh(timbers: [Timber], freed: [Int]) -> List<Bearing> {
  spec weights = own_weights(timbers, freed)
  claim result.size == timbers.size
  claim every id, bearing in result {
    if freed.has(id) { bearing.load == 0 } else { bearing.load >= timbers[id].weight }
  }

  // No weight is lost or made up: the rocks bear exactly what the wedged trunks weigh.
  claim result.sum(load_on_rock) == weights.sum()

  // This is the weight that has reached each trunk, and hasn't yet been passed on.
  var pending = own_weights(timbers, freed)
  var bearings = List<Bearing>()
  for id, timber in timbers {
    invariant bearings.size == id and pending.size == timbers.size
    invariant bearings.sum(load_on_rock) + pending.sum() == weights.sum()
    invariant every other, load in pending {
      if other < id or freed.has(other) { load == 0 } else { load >= timbers[other].weight }
    }

    supports = timber.crosses.filter(other => id < other < timbers.size and not freed.has(other))
    borne = replace(edit pending[id], 0)
    bearings.push(Bearing { load: borne, is_aground: supports.is_empty() })
    if not supports.is_empty() { share_out(borne, supports, edit pending) }
  }

  bearings
}

spec fn load_on_rock(bearing: Bearing) -> Int {
  if bearing.is_aground { bearing.load } else { 0 }
}

fn own_weights(timbers: [Timber], freed: [Int]) -> List<Int> {
  claim result.size == timbers.size
  claim every id, weight in result {
    weight == if freed.has(id) { 0 } else { timbers[id].weight }
  }

  List.filled_by(timbers.size, id => if freed.has(id) { 0 } else { timbers[id].weight })
}

// Shares a load among its supports, in whole kilograms.
fn share_out(load: Int, supports: [Int], edit pending: List<Int>) {
  require load >= 0 and not supports.is_empty()
  require every support in supports { 0 <= support < pending.size }
  claim pending.size == old pending.size and pending.sum() == old pending.sum() + load
  claim every id, before in old pending {
    if supports.has(id) { pending[id] >= before } else { pending[id] == before }
  }

  var left = load
  for done, support in supports {
    invariant pending.size == old pending.size and pending.sum() + left == old pending.sum() + load

    share = left / (supports.size - done)
    pending[support] += share
    left -= share
  }
}
