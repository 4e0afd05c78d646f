import ./eddy { beats_in_a_circuit }
import ./jam { Jam, after_freeing, slides }

expect pile_up(7) == pile_up(7) and pile_up(7) != pile_up(8)

test "every jam has a trunk for each key, and fills the eddy exactly" (seed: u32) {
  trunks = pile_up(seed)
  expect trunks.map(trunk => trunk.letter).sorted().join("") == "abcdefghqrstuvwxyz"
  expect trunks.sum(trunk => Int(trunk.beats)) == beats_in_a_circuit
}

test "a jam is an instrument with many notes, and most of its trunks retune it" {
  jam = Jam(timbers(pile_up(each(1..=60))))
  expect Set.of(jam.wedged().map(id => jam.note(id))).size >= 6
  expect jam.wedged().count(id => not slides(jam, after_freeing(jam.timbers, [id])).is_empty())
    >= 13
}

test "trunks touch where they're drawn crossing, and weigh by their size" {
  lines = [
    Line(Point(0.0, 0.0), Point(210.0, 0.0)),
    Line(Point(50.0, -10.0), Point(50.0, 95.0)),
    Line(Point(0.0, 60.0), Point(420.0, 60.0)),
  ]
  found = timbers(lines.map(line => Trunk { letter: "q", line, girth: 20.0, beats: 2 }))
  expect found.map(timber => timber.crosses) == [[1], [0, 2], [1]]
  expect found.map(timber => Int(timber.weight)) == [160, 80, 320]
}
