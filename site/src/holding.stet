// Keeps track of the trunks that are held, and sends the logger to them.
import ./frames { Frames }
import ./history
import ./logger { Logger }
import ./moves
import ./reach { Target }
import ./river
import ./viewport

// A press that's shorter than this is only a note.
const tap_seconds = 0.3

pub type Hand = key(code: Text) | mouse | pointer(id: Int)
data Hold { hand: Hand, trunk: Int, seconds: F64 = 0.0 }

// The oldest comes first.
var holds: List<Hold> = []
pub var worker = Logger(viewport.layout.logger_home())

pub fn take_hold(hand: Hand, trunk: Int) {
  let_go(hand)
  @holds.push(Hold { hand, trunk })
}

pub fn let_go(hand: Hand) { @holds.retain(hold => hold.hand != hand) }

pub fn let_go_of(trunk: Int) { @holds.retain(hold => hold.trunk != trunk) }

pub fn let_go_of_all() { @holds.clear() }

pub fn trunk_in(hand: Hand) -> Int? { @holds.first_where(hold => hold.hand == hand)?.trunk }

fn longest_held() -> Target? {
  hold = try @holds.first_where(
    hold => hold.seconds >= tap_seconds and river.log_jam.is_wedged(hold.trunk)
  )
  Target { trunk: hold.trunk, line: river.line_of(hold.trunk) }
}

task work {
  run while not @holds.is_empty() or not @worker.is_home()

  var frames = Frames()
  loop {
    now = await Window.next_frame()
    seconds = frames.seconds_until(now)
    for edit hold in @holds { hold.seconds += seconds }
    loose = @worker.work(seconds, longest_held(), river.targets, viewport.layout.logger_home())
    if loose is some(trunk) { moves.make(:free(trunk)) }
  }
}

// A hold mustn't pass to whichever trunk takes its place.
task start_afresh {
  restart on history.visit, viewport.layout

  let_go_of_all()
  @worker = Logger(viewport.layout.logger_home())
}

// A key that's let go in another window is never reported.
task let_go_on_leaving {
  loop {
    await Window.wait_for(["blur", "visibilitychange"])
    let_go_of_all()
  }
}
