// Three level trunks, at heights of 0, 40 and 80.
const rungs = List.filled_by(3, trunk => Target {
  trunk,
  line: Line(Point(0.0, 40.0 * F64(trunk)), Point(100.0, 40.0 * F64(trunk))),
})

fn rung_along(path: [Point]) -> List<Int> {
  var pointer = Pointer { place: path.first() else return [] }, rung = List<Int>()
  for place in path { rung += pointer.move_to(place, rungs) }
  rung
}

fn sweep(from: F64, to: F64) -> List<Int> { rung_along([Point(50.0, from), Point(50.0, to)]) }

test "a quick sweep meets every trunk, in order" {
  expect sweep(-30.0, 120.0) == [0, 1, 2]
  expect sweep(120.0, 5.0) == [2, 1, 0]
}

test "a pointer that trembles on a trunk doesn't ring it again" {
  expect sweep(20.0, 35.0) == [1]
  expect sweep(35.0, 45.0).is_empty() and sweep(45.0, 60.0).is_empty()
}

test "a press takes the nearest trunk, if any is near" {
  expect pressed(rungs, Point(50.0, 22.0)) == 1
  expect pressed(rungs, Point(50.0, 110.0)) is none
  expect pressed([], Point(50.0, 0.0)) is none
}

type Tremor = Int where 0 <= it <= 3

test "a pointer that trembles anywhere rings no trunk twice" (tremors: List<(Tremor, Tremor)>) {
  for x in [-12, 50, 107] {
    for y in -20..100 {
      rung = rung_along(tremors.map(((dx, dy)) => Point(F64(x + dx), F64(y + dy))))
      expect Set.of(rung).size == rung.size
    }
  }
}

test "scrubbing across a trunk rings it on every stroke" {
  expect rung_along([22.0, 40.0, 58.0, 40.0, 22.0, 58.0].map(y => Point(50.0, y))) == [1, 1, 1]
}
