// A finger's or a pointer's press on a note. Places are in the window's pixels, so the score can
// move under a hand without the hand seeming to slide.
import ./geometry { Point }

// A browser gives a note the touches that only just miss it.
const fingertip = 16.0

// `landing` is where the hand came down. `within` is the nearest point of the note to that, from
// its top left corner, and `size` is the note's size at the time.
pub type Press { landing: Point, within: Point, size: Point }

pub fn Press.new(down: PointerEvent) -> Press {
  Press {
    landing: Point(down.client_x, down.client_y),
    within: Point(down.x.clamp(0.0, down.width), down.y.clamp(0.0, down.height)),
    size: Point(down.width, down.height),
  }
}

// Whether the hand has left both the place where the note was, and the place where it is now.
pub fn Press.has_slid_off(self, up: PointerEvent) -> Bool {
  slack = if up.touch { fingertip } else { 0.0 }
  slide = Point(up.client_x, up.client_y) - @landing
  not is_inside(@within + slide, @size, slack)
    and not is_inside(Point(up.x, up.y), Point(up.width, up.height), slack)
}

fn is_inside(point: Point, size: Point, slack: F64) -> Bool {
  -slack <= point.x <= size.x + slack and -slack <= point.y <= size.y + slack
}
