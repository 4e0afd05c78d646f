// Points and straight lines on the paper. x runs to the right, and y runs downstream.

pub data Point { x: F64, y: F64 }
pub Point is vector

pub fn Point.new(x: F64, y: F64) -> Point { Point { x, y } }

// One step in a direction, which is in radians.
pub fn toward(angle: F64) -> Point { Point(angle.cos(), angle.sin()) }

pub fn Point.distance_to(self, other: Point) -> F64 { (@x - other.x).hypot(@y - other.y) }

pub fn Point.stretched(self, scale: Point) -> Point { Point(@x * scale.x, @y * scale.y) }

fn dot(a: Point, b: Point) -> F64 { a.x * b.x + a.y * b.y }
fn cross(a: Point, b: Point) -> F64 { a.x * b.y - a.y * b.x }

pub fn mix(from: F64, to: F64, fraction: F64) -> F64 { from + (to - from) * fraction }

// Rises gently from 0 to 1 as `fraction` does, and is level outside that range.
pub fn ease(fraction: F64) -> F64 {
  t = fraction.clamp(0.0, 1.0)
  t * t * (3.0 - 2.0 * t)
}

pub data Line { from: Point, to: Point }

pub fn Line.new(from: Point, to: Point) -> Line { Line { from, to } }

pub fn line_through(middle: Point, angle: F64, length: F64) -> Line {
  half = toward(angle) * (length / 2.0)
  Line(middle - half, middle + half)
}

pub fn Line.length(self) -> F64 { @from.distance_to(@to) }
pub fn Line.angle(self) -> F64 { (@to.y - @from.y).atan2(@to.x - @from.x) }
pub fn Line.at(self, fraction: F64) -> Point { @from + (@to - @from) * fraction }

pub fn Line.nearest_to(self, point: Point) -> Point {
  span = @to - @from
  if dot(span, span) == 0.0 { return @from }
  @at((dot(point - @from, span) / dot(span, span)).clamp(0.0, 1.0))
}

pub fn Line.distance_to(self, point: Point) -> F64 { @nearest_to(point).distance_to(point) }

// How far along this line the other one crosses it, from 0 to 1.
pub fn Line.crossing(self, other: Line) -> F64? {
  (mine, theirs, offset) = (@to - @from, other.to - other.from, other.from - @from)
  area = cross(mine, theirs)
  if area == 0.0 { return none }
  along_mine = cross(offset, theirs) / area
  along_theirs = cross(offset, mine) / area
  if 0.0 <= along_mine <= 1.0 and 0.0 <= along_theirs <= 1.0 { along_mine } else { none }
}
