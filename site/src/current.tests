fn three_trunks() -> Eddy {
  var eddy = Eddy()
  for trunk in [7, 2, 5] { eddy.add(trunk, :c4, 2) }
  eddy
}

test "uneven frames never drop, repeat or reorder a knock" (gaps: List<u8>) {
  var current = Current(), heard = List<Int>(), seconds_left = 23.0
  for gap in gaps.map(ms => F64(ms) / 1000.0) + [23.0] {
    seconds = min(gap, seconds_left)
    seconds_left -= seconds
    for knock in current.advance(seconds, three_trunks()) { heard.push(knock.floater.trunk) }
  }

  expect heard == [7, 2, 5, 7, 2, 5, 7, 2, 5]
}

test "a knock that's handed out early waits for its beat" {
  var current = Current()
  expect current.advance(0.2, three_trunks()).map(knock => knock.delay.round_to(3)) == [0.05]
}

test "a trunk that's still drifting down doesn't knock until the next circuit" {
  var current = Current()
  current.launch(5)
  expect current.advance(15.0, three_trunks()).map(knock => knock.floater.trunk) == [7, 2, 7, 2, 5]
}
