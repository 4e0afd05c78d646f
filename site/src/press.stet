// Decides whether a finger's or a pointer's press on a note counts. It doesn't if it comes too soon
// after the last that did, or if the hand slides off.
import ./geometry { Point }

// The notes close up under the hand, so a second tap within this many milliseconds is a stray one.
const double_tap = 500.0

// A browser gives a note the touches that only just miss it.
const fingertip = 16.0

// One of these watches the whole score. `last_counted` is when a press last put a trunk back.
pub type Referee { last_counted: F64? = none }

pub fn Referee.new() -> Referee { Referee {} }

// This is none if the press can't count, however it ends.
pub fn Referee.begin(self, down: PointerEvent) -> Press? {
  is_stray = @last_counted is some(time) and down.time_stamp - time < double_tap
  if down.button != 0 or is_stray { none } else { Press(down) }
}

// Returns whether the press counts.
pub fn Referee.finish(edit self, press: Press, up: PointerEvent) -> Bool {
  if up.button != 0 or press.has_slid_off(up) { return false }
  @last_counted = up.time_stamp
  true
}

// `landing` is where the hand came down. `within` is the nearest point of the note to that, from
// its top left corner, and `size` is the note's size at the time. Places are in the window's
// pixels, so the score can move under a hand without the hand seeming to slide.
pub type Press { landing: Point, within: Point, size: Point }

fn Press.new(down: PointerEvent) -> Press {
  Press {
    landing: Point(down.client_x, down.client_y),
    within: Point(down.x.clamp(0.0, down.width), down.y.clamp(0.0, down.height)),
    size: Point(down.width, down.height),
  }
}

// Whether the hand has left both the place where the note was, and the place where it is now.
fn Press.has_slid_off(self, up: PointerEvent) -> Bool {
  slack = if up.touch { fingertip } else { 0.0 }
  slide = Point(up.client_x, up.client_y) - @landing
  not is_inside(@within + slide, @size, slack)
    and not is_inside(Point(up.x, up.y), Point(up.width, up.height), slack)
}

fn is_inside(point: Point, size: Point, slack: F64) -> Bool {
  -slack <= point.x <= size.x + slack and -slack <= point.y <= size.y + slack
}
