fn gaps_between(times: [F64]) -> List<F64> {
  var frames = Frames()
  times.map(now => frames.seconds_until(now))
}

test "time starts at the first frame, and keeps up with as few as four a second" {
  expect gaps_between([5000.0, 5016.0, 5016.0, 5266.0]) == [0.0, 0.016, 0.0, 0.25]
}

test "a pause of any length counts as a quarter of a second, and isn't made up later" {
  pause = each(251.0, 3000.0, 86_400_000.0)
  expect gaps_between([0.0, pause, pause + 20.0]) == [0.0, 0.25, 0.02]
}
