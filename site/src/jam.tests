import ./eddy { Floater }
import ./helpers { DrawnMove }

// Trunk 0 lies across 1 and 2, which both lie across 3. Trunk 4 touches nothing.
const diamond: List<Timber> = [
  Timber { weight: 100, crosses: [1, 2] },
  Timber { weight: 200, crosses: [0, 3], beats: 2 },
  Timber { weight: 300, crosses: [0, 3], beats: 3 },
  Timber { weight: 400, crosses: [1, 2] },
  Timber { weight: 170 },
]

test "freeing a trunk retunes its neighbors, and no others" {
  before = Jam(diamond)
  expect before.wedged().map(id => before.note(id)) == [:a2, :e3, :g3, :g4, :c3]
  expect slides(before, after_freeing(diamond, [1]))
    == [Slide { trunk: 2, from: :g3, to: :a3 }, Slide { trunk: 3, from: :g4, to: :e4 }]
}

test "a trunk takes the note that it had last into the eddy" {
  floaters = after_freeing(diamond, [1, 2, 3]).eddy.floaters
  expect floaters.map(floater => floater.note) == [:e3, :a3, :a3]
  expect floaters.map(floater => floater.start) == [0, 2, 5]
  expect after_freeing(diamond, [1, 2, 3]).last_load(2) == 400
}

test "a trunk that has gone, or never was, can't be freed" {
  expect after_freeing(diamond, [3, 3, -1, 5, 0]).eddy.trunks() == [3, 0]
}

test "a jam is cleared only when its last trunk has gone" {
  expect not after_freeing(diamond, [3, 1, 4, 0]).is_cleared()
  expect after_freeing(diamond, [3, 1, 4, 0, 2]).is_cleared()
}

test "raising the water lifts the trunks' loads and notes" {
  raised = after_freeing(diamond, [], water: :middling)
  expect raised.wedged().map(id => raised.load(id)) == [180, 370, 470, 1320, 250]
  expect slides(Jam(diamond), raised).map(slide => slide.to) == [:c3, :g3, :c4, :a4, :e3]
}

test "above Low, a freeing can retune a trunk that touches nothing" {
  before = after_freeing(diamond, [], water: :flood)
  after = after_freeing(diamond, [0], water: :flood)
  expect slides(before, after).has(Slide { trunk: 4, from: :c4, to: :d4 })
}

test "a freed trunk keeps the note and load of the level at which it came loose" {
  jam = after_freeing(diamond, [4, 0], levels: [:flood, :low], water: each(Level.all))
  expect jam.eddy.floaters.map(floater => floater.note) == [:c4, :a2]
  expect [4, 0].map(id => jam.last_load(id)) == [570, 100]
}

test "a slide that has waited goes to its trunk's note, unless it's there already or has been freed" {
  jam = after_freeing(diamond, [1])
  expect jam.slide_from(2, :e5) == Slide { trunk: 2, from: :e5, to: :a3 }
  expect jam.slide_from(2, :a3) is none and jam.slide_from(1, :e5) is none
}

// Trunk 2 sang A3 only because 1 had gone, and 3 only because both had.
test "the later notes close up when a trunk is put back, and keep their pitches and shades" {
  var jam = after_freeing(diamond, [4, 1, 2, 3], levels: [:flood], water: :high)
  expect jam.put_back(1)
  expect jam.wedged() == [0, 1] and jam.water == :high and jam.levels == [:flood, :low, :low]
  expect jam.eddy.floaters.map(floater => floater.note) == [:c4, :a3, :a3]
  expect jam.eddy.floaters.map(floater => floater.start) == [0, 1, 4]
  expect [4, 2, 3].map(id => jam.last_load(id)) == [570, 400, 400]
}

test "a trunk that's wedged, or never was, can't be put back" {
  var jam = after_freeing(diamond, [3])
  expect not jam.put_back(each(-1, 0, 5)) and jam == after_freeing(diamond, [3])
}

test "putting a trunk straight back restores the jam, and slides only the others" {
  before = after_freeing(diamond, [4], water: each(Level.all))
  id = each(0..4)
  var freed = copy before
  expect freed.free(id)
  var restored = copy freed
  expect restored.put_back(id) and restored == before
  expect slides(freed, restored)
    == slides(before, freed).map(slide => Slide { ..slide, from: slide.to, to: slide.from })
}

test "after any moves, the tune is the last notes of the trunks still free, and the jam clears" (
  moves: List<DrawnMove>,
) {
  var jam = Jam(diamond), tune = List<(Int, Int)>()
  for move in moves {
    match move {
      :set_water(level) => jam.set_water(level)
      :free(pick) => {
        id = Int(pick % 5)
        if not tune.any(((freed, _)) => freed == id) { tune.push((id, jam.load(id))) }
        _ = jam.free(id)
      }
      :put_back(pick) => {
        tune.retain(((freed, _)) => freed != Int(pick % 5))
        _ = jam.put_back(pick % 5)
      }
    }
  }

  expect jam.eddy.trunks().map(id => (id, jam.last_load(id))) == tune
  for at, (trunk, load) in tune {
    start = tune[..at].sum(((id, _)) => Int(diamond[id].beats))
    expect jam.eddy.floaters[at]
      == Floater { trunk, note: note_for(load), start, beats: diamond[trunk].beats }
  }

  expect jam.bearings()
    == after_freeing(diamond, jam.eddy.trunks().sorted(), water: jam.water).bearings()
  for id in jam.wedged() { expect jam.free(id) }
  expect jam.is_cleared()
}
