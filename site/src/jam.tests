// Trunk 0 lies across 1 and 2, which both lie across 3. Trunk 4 touches nothing.
const diamond: List<Timber> = [
  Timber { weight: 100, crosses: [1, 2] },
  Timber { weight: 200, crosses: [0, 3], beats: 2 },
  Timber { weight: 300, crosses: [0, 3], beats: 3 },
  Timber { weight: 400, crosses: [1, 2] },
  Timber { weight: 170 },
]

test "freeing a trunk retunes its neighbors, and no others" {
  before = Jam(diamond)
  expect before.wedged().map(id => before.note(id)) == [:a2, :e3, :g3, :g4, :c3]
  expect slides(before, after_freeing(diamond, [1]))
    == [Slide { trunk: 2, from: :g3, to: :a3 }, Slide { trunk: 3, from: :g4, to: :e4 }]
}

test "a trunk takes the note that it had last into the eddy" {
  floaters = after_freeing(diamond, [1, 2, 3]).eddy.floaters
  expect floaters.map(floater => floater.note) == [:e3, :a3, :a3]
  expect floaters.map(floater => floater.start) == [0, 2, 5]
  expect after_freeing(diamond, [1, 2, 3]).last_load(2) == 400
}

test "a trunk that has gone, or never was, can't be freed" {
  expect after_freeing(diamond, [3, 3, -1, 5, 0]).eddy.trunks() == [3, 0]
}

test "a jam is cleared only when its last trunk has gone" {
  expect not after_freeing(diamond, [3, 1, 4, 0]).is_cleared()
  expect after_freeing(diamond, [3, 1, 4, 0, 2]).is_cleared()
}

test "raising the water lifts the trunks' loads and notes" {
  raised = after_freeing(diamond, [], water: :middling)
  expect raised.wedged().map(id => raised.load(id)) == [180, 370, 470, 1320, 250]
  expect slides(Jam(diamond), raised).map(slide => slide.to) == [:c3, :g3, :c4, :a4, :e3]
}

test "above Low, a freeing can retune a trunk that touches nothing" {
  before = after_freeing(diamond, [], water: :flood)
  after = after_freeing(diamond, [0], water: :flood)
  expect slides(before, after).has(Slide { trunk: 4, from: :c4, to: :d4 })
}

test "a freed trunk keeps the note and load of the level at which it came loose" {
  jam = after_freeing(diamond, [4, 0], levels: [:flood, :low], water: each(Level.all))
  expect jam.eddy.floaters.map(floater => floater.note) == [:c4, :a2]
  expect [4, 0].map(id => jam.last_load(id)) == [570, 100]
}

test "a slide that has waited goes to its trunk's note, unless it's there already or has been freed" {
  jam = after_freeing(diamond, [1])
  expect jam.slide_from(2, :e5) == Slide { trunk: 2, from: :e5, to: :a3 }
  expect jam.slide_from(2, :a3) is none and jam.slide_from(1, :e5) is none
}
