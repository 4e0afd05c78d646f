import random
import ./stage
import ./tangle

const home = Point(0.0, 0.0)

// He stands a quarter of the way along it, which is a walk of one second.
const log = Target { trunk: 4, line: Line(Point(180.0, 0.0), Point(580.0, 0.0)) }

fn Logger.spend(edit self, seconds: F64, held: Target?) -> Int? {
  _ = @work(0.0, held, [log], home)
  @work(seconds, held, [log], home)
}

test "he walks out, levers, and frees the trunk" {
  var logger = Logger(home)
  expect logger.spend(0.5, log) is none and logger.pose().place.x.round() == 140.0
  expect logger.spend(1.3, log) is none and logger.pose().heave is not none
  expect logger.spend(0.2, log) == 4
}

test "letting go loses the levering that he's done" {
  var logger = Logger(home)
  expect logger.spend(1.8, log) is none and logger.spend(0.0, none) is none
  expect logger.spend(0.8, log) is none and logger.spend(0.2, log) == 4
}

test "with nothing held, he strolls home from where he is" {
  var logger = Logger(home)
  _ = logger.spend(1.5, log)
  expect logger.spend(1.0, none) is none and logger.pose().place.x.round() == 160.0
  expect logger.pose().faces_left and not logger.is_home()
  expect logger.spend(60.0, none) is none and logger.is_home() and logger.pose().place == home
}

test "he can clear any jam in any order, and no trunk takes him long" (seed: u32, is_tall: Bool) {
  layout = if is_tall { stage.tall } else { stage.wide }
  trunks = tangle.pile_up(seed)
  all = List.filled_by(trunks.size, trunk => Target { trunk, line: layout.line_of(trunks[trunk]) })
  var rng = random.new(seed), logger = Logger(layout.logger_home())
  order = rng.sample(all, all.size)
  for done, held in order {
    expect reach.pressed(order[done..], held.line.at(trunks[held.trunk].grip)) == held.trunk
    expect logger.work(0.0, held, order[done..], layout.logger_home()) is none
    expect logger.work(2.65, held, order[done..], layout.logger_home()) == held.trunk
  }
}
