// Trunk 0 lies across 1 and 2, which both lie across 3.
const diamond: List<Timber> = [
  Timber { weight: 101, crosses: [1, 2] },
  Timber { weight: 200, crosses: [0, 3] },
  Timber { weight: 300, crosses: [0, 3] },
  Timber { weight: 400, crosses: [1, 2] },
]

fn diamond_loads(freed: [Int], water: Level = :low) -> List<Int> {
  weigh(diamond, freed, water).map(bearing => bearing.load)
}

test "a load is shared among the trunks that are downstream of it" {
  expect diamond_loads([]) == [101, 250, 351, 1001]
}

test "freeing a trunk lightens those below it, and burdens the one beside it" {
  expect diamond_loads([1]) == [101, 0, 401, 801]
}

test "a trunk that loses all of its supports runs aground" {
  expect diamond_loads([1, 2]) == [101, 0, 0, 400]
  expect not weigh(diamond, [1], :low)[0].is_aground
  expect weigh(diamond, [1, 2], :low)[0].is_aground
}

expect weigh([], [], each(Level.all)).is_empty()

test "the odd kilograms of a load go downstream, and none goes to a trunk that isn't touched" {
  fan = [Timber { weight: 11, crosses: [1, 3, 4] }] + List.filled(4, Timber { weight: 100 })
  expect weigh(fan, [], :low).map(bearing => bearing.load) == [11, 103, 100, 104, 104]
}

test "a trunk passes on its share of the push, like its own weight" {
  expect diamond_loads([], water: :middling) == [201, 400, 501, 1401]
}

test "the push is shared by trunks that are aground, and by none that has been freed" {
  expect diamond_loads([1, 2], water: :high) == [601, 0, 0, 900]
  expect diamond_loads([0, 1, 2, 3], water: :flood) == [0, 0, 0, 0]
}

test "the odd kilograms of the push go one each to the wedged trunks that lodged first" {
  apart = List.filled(4, Timber { weight: 100 })
  expect weigh(apart, [3], :flood).map(bearing => bearing.load) == [766, 767, 767, 0]
}
