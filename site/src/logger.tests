const home = Point(0.0, 0.0)

// He stands a quarter of the way along it, which is a walk of one second.
const log = Target { trunk: 4, line: Line(Point(180.0, 0.0), Point(580.0, 0.0)) }

fn Logger.spend(edit self, seconds: F64, held: Target?) -> Int? {
  _ = @work(0.0, held, [log], home)
  @work(seconds, held, [log], home)
}

test "he walks out, levers, and frees the trunk" {
  var logger = Logger(home)
  expect logger.spend(0.5, log) is none and logger.pose().place.x.round() == 140.0
  expect logger.spend(1.3, log) is none and logger.pose().heave is not none
  expect logger.spend(0.2, log) == 4
}

test "letting go loses the levering that he's done" {
  var logger = Logger(home)
  expect logger.spend(1.8, log) is none and logger.spend(0.0, none) is none
  expect logger.spend(0.8, log) is none and logger.spend(0.2, log) == 4
}

test "with nothing held, he strolls home from where he is" {
  var logger = Logger(home)
  _ = logger.spend(1.5, log)
  expect logger.spend(1.0, none) is none and logger.pose().place.x.round() == 160.0
  expect logger.pose().faces_left and not logger.is_home()
  expect logger.spend(60.0, none) is none and logger.is_home() and logger.pose().place == home
}
