fn leg(from_x: Coordinate, from_y: Coordinate, to_x: Coordinate, to_y: Coordinate) -> Leg {
  Leg { from: Point { x: from_x, y: from_y }, to: Point { x: to_x, y: to_y } }
}

// Also checks that both legs give the same points, whichever comes first.
fn shared_points(first: Leg, second: Leg) -> List<(Int, Int)> {
  found = meetings(first, second)
  points = found.map(meeting => first.point_at(meeting.along_first))
  expect points == found.map(meeting => second.point_at(meeting.along_second))

  swapped = meetings(second, first).map(meeting => second.point_at(meeting.along_first))
  expect swapped.reversed() == points

  points.map(point => (Int(point.x), Int(point.y)))
}

test "legs that cross meet once" {
  expect shared_points(leg(0, 0, 100, 0), leg(25, -10, 25, 30)) == [(25, 0)]
  expect shared_points(leg(0, 0, 100, 0), leg(25, 1, 25, 30)) == []
}

test "a leg has its start and not its end" {
  expect shared_points(leg(0, 0, 100, 0), leg(25, 0, 25, 30)) == [(25, 0)]
  expect shared_points(leg(0, 0, 100, 0), leg(25, 30, 25, 0)) == []
}

test "legs that run along each other meet where they start" {
  expect shared_points(leg(0, 0, 100, 0), leg(0, 0, 50, 0)) == [(0, 0)]
  expect shared_points(leg(0, 0, 100, 0), leg(40, 0, 150, 0)) == [(40, 0)]
  expect shared_points(leg(0, 0, 100, 0), leg(40, 0, -50, 0)) == [(0, 0), (40, 0)]
  expect shared_points(leg(0, 0, 100, 0), leg(0, 1, 100, 1)) == []
  expect shared_points(leg(0, 0, 100, 0), leg(101, 0, 200, 0)) == []
}

test "a single point meets what it lies on" {
  expect shared_points(leg(0, 0, 100, 50), leg(40, 20, 40, 20)) == [(40, 20)]
  expect shared_points(leg(0, 0, 100, 50), leg(40, 21, 40, 21)) == []
  expect shared_points(leg(1, 1, 1, 1), leg(1, 1, 1, 1)) == [(1, 1)]
  expect shared_points(leg(1, 1, 1, 1), leg(2, 2, 2, 2)) == []
}

test "the longest legs are exact" {
  low: Coordinate = -134_217_728
  high: Coordinate = 134_217_727
  expect shared_points(leg(low, low, high, high), leg(low, high, high, low)) == [(0, 0)]

  // These differ in direction by the least that they can.
  expect shared_points(leg(low, low, high, high - 1), leg(low, low, high - 1, high - 2))
    == [(-134_217_728, -134_217_728)]
  expect shared_points(leg(low, low, high, high - 1), leg(low + 1, low + 1, high, high)) == []
}

test "any two legs agree on where they meet" (first: Leg, second: Leg) {
  _ = shared_points(first, second)
}

test "a value between two is rounded to the nearest" {
  expect interpolate(10, 20, Fraction { part: 1, whole: 3 }) == 13
  expect interpolate(20, 10, Fraction { part: 1, whole: 3 }) == 17
  expect interpolate(-1, 0, Fraction { part: 1, whole: 2 }) == 0
  expect interpolate(0, -1, Fraction { part: 1, whole: 2 }) == 0
}
