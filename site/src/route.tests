fn distance_by(legs: [Leg], gait: Gait) -> Int {
  legs.filter(leg => leg.gait == gait).sum(leg => leg.line.length().round().to_int_clamped())
}

test "the logger goes the long way round to keep his feet dry" {
  corner = [
    Line(Point(-50.0, 0.0), Point(450.0, 0.0)),
    Line(Point(400.0, -50.0), Point(400.0, 450.0)),
  ]
  legs = route(corner, Point(0.0, -30.0), Point(400.0, 400.0))
  expect Gait.all.map(gait => distance_by(legs, gait)) == [800, 30, 0]
  expect legs[0].line.from == Point(0.0, -30.0) and legs.last()?.line.to == Point(400.0, 400.0)
  for i in 1..legs.size { expect legs[i].line.from == legs[i - 1].line.to }
}

test "he wades across open water" {
  expect route([], Point(0.0, 0.0), Point(300.0, 0.0)).map(leg => leg.gait) == [:wade]
}
