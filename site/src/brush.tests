fn points_of(path: Str) -> List<Point> {
  words = path.replace("M", " ").replace("Z", " ").words().list()
  numbers = words.map(word => word.to_float() else panic("a path has only numbers"))
  List.filled_by(numbers.size / 2, i => Point(numbers[2 * i], numbers[2 * i + 1]))
}

test "the ink runs the length of its line, and stays close to it" (seed: u32) {
  line = Line(Point(10.0, 20.0), Point(210.0, 120.0))
  stroke = paint(line, 20.0, 3.0, seed)
  points = points_of(stroke.wash + stroke.hairs + stroke.streaks)
  expect points.all(point => line.distance_to(point) < 17.0)
  expect points.any(point => point.distance_to(line.from) < 10.0)
  expect points.any(point => point.distance_to(line.to) < 12.0)
}
