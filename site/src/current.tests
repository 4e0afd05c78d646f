import ./geometry { Line, Point }
import ./logger { Logger }
import ./reach { Target }

fn three_trunks() -> Eddy {
  var eddy = Eddy()
  for trunk in [7, 2, 5] { eddy.add(trunk, :c4, 2) }
  eddy
}

test "uneven frames never drop, repeat or reorder a knock" (gaps: List<u8>) {
  var current = Current(), heard = List<Int>(), seconds_left = 23.0
  for gap in gaps.map(ms => F64(ms) / 1000.0) + [23.0] {
    seconds = min(gap, seconds_left)
    seconds_left -= seconds
    for knock in current.advance(seconds, three_trunks()) { heard.push(knock.floater.trunk) }
  }

  expect heard == [7, 2, 5, 7, 2, 5, 7, 2, 5]
}

test "a knock that's handed out early waits for its beat" {
  var current = Current()
  expect current.advance(0.2, three_trunks()).map(knock => knock.delay.round_to(3)) == [0.05]
}

test "a trunk that's still drifting down doesn't knock until the next circuit" {
  var current = Current()
  current.launch(5)
  expect current.advance(15.0, three_trunks()).map(knock => knock.floater.trunk) == [7, 2, 7, 2, 5]
}

// A trunk that just misses its beat waits a circuit. The next one could get in ahead of it, if the
// logger could free it within those three beats. Here he's already standing on it.
test "a trunk is never heard before one that was freed earlier, however quickly it follows" {
  var eddy = Eddy(), current = Current()
  _ = current.advance(F64(each(0..160)) / 20.0, eddy)
  current.launch(7)
  eddy.add(7, :c4, 3)

  place = Point(0.0, 0.0)
  next = Target { trunk: 2, line: Line(Point(-99.0, 0.0), Point(99.0, 0.0)) }
  var logger = Logger(place), knocks = List<Knock>()
  while logger.work(0.01, next, [next], place) is none { knocks += current.advance(0.01, eddy) }
  current.launch(2)
  eddy.add(2, :e4, 1)

  knocks += current.advance(20.0, eddy)
  expect knocks[0].floater.trunk == 7 and knocks.any(knock => knock.floater.trunk == 2)
}

test "whenever a trunk leaves, the others go on taking turns" {
  var eddy = Eddy(), current = Current()
  for trunk, beats in [2, 3, 1, 1, 2] { eddy.add(trunk, :c4, beats) }
  gone = each(0..5)
  var knocks = current.advance(F64(each(0..90)) / 10.0, eddy)
  current.close_up(eddy, gone)
  eddy.remove(gone)

  later = current.advance(20.0, eddy)
  expect later.all(knock => knock.floater.trunk != gone)
  heard = (knocks + later).map(knock => knock.floater.trunk).filter(trunk => trunk != gone)
  expect heard[..8] == eddy.trunks() + eddy.trunks()
}

test "the clock turns back only to save a turn, and a drifting trunk has as far to go" {
  // The trunks knock on beats 0, 2 and 4, and the first leaves on `beat`.
  (beat, turned_back) = each((-0.5, 0.0), (0.5, 1.0), (1.5, 2.0), (2.5, 1.0), (4.5, 0.0))
  var current = Current()
  _ = current.advance((beat + 1.0) * seconds_in_a_beat, three_trunks())
  current.launch(5)
  current.close_up(three_trunks(), 0)
  expect current.beat == beat - turned_back and current.beats_to_go(5) == beats_adrift
}

// Launched on beat 25.5, the last trunk would arrive on 35.5, in time for 36. Its beat becomes 34.
test "a trunk that has to hurry goes on from where it is, and arrives as it knocks" {
  var current = Current()
  _ = current.advance(26.5 * seconds_in_a_beat, three_trunks())
  current.launch(5)
  _ = current.advance(2.5 * seconds_in_a_beat, three_trunks())
  expect current.progress(5) == 0.25
  current.close_up(three_trunks(), 0)
  expect current.progress(5) == 0.25 and current.beats_to_go(5) == 6.0
}

type Tune = List<eddy.Beats> where 2 <= it.size <= 10

// Each knock of the next three circuits, as its circuit and its trunk.
fn coming_knocks(take current: Current, eddy: Eddy) -> List<(Int, Int)> {
  end = 32 * (current.next_beat / 32 + 3)
  knocks = current.advance(30.0, eddy).filter(knock => knock.beat < end)
  knocks.map(knock => (knock.beat / 32, knock.floater.trunk))
}

test "whenever trunks came loose, the same ones knock in each circuit after others have left" (
  tune: Tune,
  waits: (u8, u8, u8),
  picks: (u8, u8),
) {
  var eddy = Eddy(), current = Current()
  for trunk, beats in tune {
    if trunk == tune.size - 2 { _ = current.advance(F64(waits.0) / 30.0, eddy) }
    if trunk == tune.size - 1 { _ = current.advance(F64(waits.1) / 100.0, eddy) }
    if trunk >= tune.size - 2 { current.launch(trunk) }
    eddy.add(trunk, :c4, beats)
  }

  _ = current.advance(F64(waits.2) / 100.0, eddy)
  var expected = coming_knocks(current, eddy)
  for pick in [picks.0, picks.1] {
    position = Int(pick) % eddy.floaters.size
    expected.retain(((_, trunk)) => trunk != eddy.floaters[position].trunk)
    current.close_up(eddy, position)
    eddy.remove(position)
    expect coming_knocks(current, eddy) == expected
  }
}
