// Where things go on the paper, for a wide window and for a tall one. The jam's middle is at
// (0, 0). style.css and gauge.css go by these figures too, so change them together.
import ./geometry { Line, Point }
import ./tangle { Trunk }

// `corner` and `size` give the part of the paper that's always in view. `stretch` fits the jam and
// its banks to that, and doesn't change which trunks cross.
pub data Stage { corner: Point, size: Point, stretch: Point, eddy_middle: Point, eddy_radii: Point }

pub const wide = Stage {
  corner: Point(-560.0, -310.0),
  size: Point(1120.0, 920.0),
  stretch: Point(1.0, 1.0),
  eddy_middle: Point(0.0, 372.0),
  eddy_radii: Point(275.0, 118.0),
}

pub const tall = Stage {
  corner: Point(-320.0, -450.0),
  size: Point(640.0, 1220.0),
  stretch: Point(0.62, 1.1),
  eddy_middle: Point(-10.0, 440.0),
  eddy_radii: Point(240.0, 145.0),
}

pub fn for_window(width: Int, height: Int) -> Stage {
  if width * 5 < height * 4 { tall } else { wide }
}

pub fn Stage.line_of(self, trunk: Trunk) -> Line {
  Line(trunk.line.from.stretched(@stretch), trunk.line.to.stretched(@stretch))
}

// The point of the paper that's under a pixel, when the stage is centered in a window and fills it.
pub fn Stage.on_paper(self, pixel: Point, window: Point) -> Point {
  scale = min(window.x / @size.x, window.y / @size.y)
  @corner + @size / 2.0 + (pixel - window / 2.0) / scale
}

// The top of the boulder at the end of the left bank.
pub fn Stage.logger_home(self) -> Point { Point(-338.0, 100.0).stretched(@stretch) }
