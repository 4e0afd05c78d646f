const level = Line(Point(0.0, 0.0), Point(8.0, 0.0))

expect level.distance_to(Point(2.0, 3.0)) == 3.0
expect level.distance_to(Point(11.0, 4.0)) == 5.0
expect Line(level.to, level.to).distance_to(level.from) == 8.0

expect level.crossing(Line(Point(2.0, -1.0), Point(2.0, 5.0))) == 0.25
expect level.crossing(Line(Point(2.0, 1.0), Point(2.0, 5.0))) is none
expect level.crossing(Line(Point(9.0, -1.0), Point(9.0, 5.0))) is none
expect level.crossing(level) is none
