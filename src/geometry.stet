// Where two straight legs meet. It's all in whole numbers, so no meeting is lost to rounding.
must not panic

import ./survey { Coordinate, Point }

// A leg includes `from` and leaves out `to`, so that a point where two legs of a line join belongs
// to only one of them. If the two are equal, the leg is just that point.
pub data Leg { from: Point, to: Point }

// How far along a leg a point is.
pub data Fraction { part: Int, whole: Int } where 0 <= part < whole

pub data Meeting { along_first: Fraction, along_second: Fraction }

// The exact value part of the way from one to another, times `along.whole`.
spec fn scaled(from: Int, to: Int, along: Fraction) -> Int {
  from * along.whole + (to - from) * along.part
}

// `value` is the whole number that's nearest to the exact one, with halves going up.
pub spec fn is_interpolated(value: Int, from: Int, to: Int, along: Fraction) -> Bool {
  -along.whole < 2 * (value * along.whole - scaled(from, to, along)) <= along.whole
}

const start = Fraction { part: 0, whole: 1 }

type Distance = Int where -(1 << 28) < it < 1 << 28
data Vector { x: Distance, y: Distance }

fn vector(from: Point, to: Point) -> Vector {
  Vector { x: Int(to.x) - from.x, y: Int(to.y) - from.y }
}

fn cross(a: Vector, b: Vector) -> Int { a.x * b.y - a.y * b.x }
fn dot(a: Vector, b: Vector) -> Int { a.x * b.x + a.y * b.y }

// Returns none unless 0 <= part / whole < 1.
fn fraction(part: Int, whole: Int) -> Fraction? {
  if 0 <= part < whole {
    Fraction { part, whole }
  } else if Int.min_value() < whole < part <= 0 {
    Fraction { part: -part, whole: -whole }
  } else {
    none
  }
}

fn Leg.locate(self, point: Point) -> Fraction? {
  claim if result is some(along) {
    scaled(@from.x, @to.x, along) == point.x * along.whole
      and scaled(@from.y, @to.y, along) == point.y * along.whole
  }

  if point == @from { return start }
  direction = vector(@from, @to)
  to_point = vector(@from, point)
  if cross(direction, to_point) != 0 { return none }
  fraction(dot(direction, to_point), dot(direction, direction))
}

// Both fractions lead to exactly the same point.
pub spec fn is_shared(first: Leg, second: Leg, meeting: Meeting) -> Bool {
  (a, b) = (meeting.along_first, meeting.along_second)
  scaled(first.from.x, first.to.x, a) * b.whole == scaled(second.from.x, second.to.x, b) * a.whole
    and scaled(first.from.y, first.to.y, a) * b.whole
      == scaled(second.from.y, second.to.y, b) * a.whole
}

// Legs that run along each other meet wherever one of them starts on the other, so there can be two
// meetings.
pub fn meetings(first: Leg, second: Leg) -> List<Meeting> {
  claim every meeting in result { is_shared(first, second, meeting) }

  // There's no going along a leg that's just a point.
  claim every meeting in result {
    (first.from != first.to or meeting.along_first.part == 0)
      and (second.from != second.to or meeting.along_second.part == 0)
  }

  first_direction = vector(first.from, first.to)
  second_direction = vector(second.from, second.to)
  turn = cross(first_direction, second_direction)
  if turn == 0 { return parallel_meetings(first, second) }

  between_starts = vector(first.from, second.from)
  along_first = fraction(cross(between_starts, second_direction), turn) else return []
  along_second = fraction(cross(between_starts, first_direction), turn) else return []
  [Meeting { along_first, along_second }]
}

fn parallel_meetings(first: Leg, second: Leg) -> List<Meeting> {
  var found = List<Meeting>()
  if second.locate(first.from) is some(along_second) {
    found.push(Meeting { along_first: start, along_second })
  }

  if first.from != second.from and first.locate(second.from) is some(along_first) {
    found.push(Meeting { along_first, along_second: start })
  }

  found
}

// Rounds to the nearest whole number. Halves go up, so that the direction of travel doesn't matter.
pub fn interpolate(from: i32, to: i32, along: Fraction) -> i32 {
  claim is_interpolated(result, from, to, along)
  claim min(from, to) <= result <= max(from, to)
  claim if along.part == 0 { result == from }

  toward_higher = if from <= to { along.part } else { along.whole - along.part }
  rise = (Int(to) - from).abs().mul_div(toward_higher, along.whole, :half_up) else never
  i32(min(from, to) + rise)
}

// In square decimeters.
pub spec fn Leg.squared_length(self) -> Int {
  (@to.x - @from.x) * (@to.x - @from.x) + (@to.y - @from.y) * (@to.y - @from.y)
}

pub fn Leg.is_longer_than(self, meters: Int) -> Bool {
  require meters >= 0
  claim result == (@squared_length() > 100 * meters * meters)

  // No leg is as long as 2^29 decimeters, and the square of more than that could overflow.
  direction = vector(@from, @to)
  meters < (1 << 29) / 10 and dot(direction, direction) > 100 * meters * meters
}

// Of the points on the grid, this is the nearest to the exact one that's so far along the leg.
pub spec fn Leg.is_point_at(self, along: Fraction, point: Point) -> Bool {
  is_interpolated(point.x, @from.x, @to.x, along)
    and is_interpolated(point.y, @from.y, @to.y, along)
}

pub fn Leg.point_at(self, along: Fraction) -> Point {
  claim @is_point_at(along, result)

  Point {
    x: Coordinate(interpolate(@from.x, @to.x, along)),
    y: Coordinate(interpolate(@from.y, @to.y, along)),
  }
}

// The distance along the two axes, in decimeters. Measured from a leg's start, it puts the points
// on that leg in order, even though they're rounded.
pub fn grid_distance(from: Point, to: Point) -> Int {
  between = vector(from, to)
  between.x.abs() + between.y.abs()
}

// Of two points on a leg, the later is further from its start, unless they round to the same one.
pub proof fn grid_distance_grows(
  leg: Leg,
  first: Fraction,
  second: Fraction,
  early: Point,
  late: Point,
) {
  require first.part * second.whole <= second.part * first.whole
  require leg.is_point_at(first, early), leg.is_point_at(second, late)
  claim early == late or grid_distance(leg.from, early) < grid_distance(leg.from, late)

  rounding_keeps_order(leg.from.x, leg.to.x, first, second, early.x, late.x)
  rounding_keeps_order(leg.from.y, leg.to.y, first, second, early.y, late.y)
}

proof fn rounding_keeps_order(
  from: Int,
  to: Int,
  first: Fraction,
  second: Fraction,
  early: Int,
  late: Int,
) {
  require first.part * second.whole <= second.part * first.whole
  require is_interpolated(early, from, to, first), is_interpolated(late, from, to, second)
  claim if from <= to { from <= early <= late } else { from >= early >= late }

  (a, b) = (scaled(from, to, first), scaled(from, to, second))
  if from <= to {
    rounds_no_higher(early, a, first.whole, late, b, second.whole)
  } else {
    rounds_no_higher(late, b, second.whole, early, a, first.whole)
  }
}

proof fn rounds_no_higher(
  low: Int,
  top: Int,
  bottom: Int,
  high: Int,
  high_top: Int,
  high_bottom: Int,
) {
  require bottom > 0, high_bottom > 0, top * high_bottom <= high_top * bottom
  require 2 * (low * bottom - top) <= bottom, -high_bottom < 2 * (high * high_bottom - high_top)
  claim low <= high
}

pub spec fn are_parallel(first: Leg, second: Leg) -> Bool {
  (first.to.x - first.from.x) * (second.to.y - second.from.y)
    == (first.to.y - first.from.y) * (second.to.x - second.from.x)
}

// Legs that cross at an angle, however slight, are found to meet there, and only once.
pub proof fn no_crossing_is_missed(first: Leg, second: Leg, meeting: Meeting) {
  require is_shared(first, second, meeting), not are_parallel(first, second)
  claim meetings(first, second).size == 1

  // By Cramer's rule, the fractions that `meetings` works out equal those of the meeting.
  (a, b) = (meeting.along_first, meeting.along_second)
  (u, v) = (vector(first.from, first.to), vector(second.from, second.to))
  w = vector(first.from, second.from)
  prove (cross(u, v) * a.part - cross(w, v) * a.whole) * b.whole == 0
  prove (cross(u, v) * b.part - cross(w, u) * b.whole) * a.whole == 0
  is_fraction(cross(w, v), cross(u, v), a)
  is_fraction(cross(w, u), cross(u, v), b)
}

proof fn is_fraction(part: Int, whole: Int, equal: Fraction) {
  require whole != 0, whole * equal.part == part * equal.whole
  claim 0 <= part < whole or whole < part <= 0
}

// Legs that meet overlap on both axes.
pub proof fn shared_legs_overlap(first: Leg, second: Leg, meeting: Meeting) {
  require is_shared(first, second, meeting)
  claim overlap(first.from.x, first.to.x, second.from.x, second.to.x)
  claim overlap(first.from.y, first.to.y, second.from.y, second.to.y)

  (a, b) = (meeting.along_first, meeting.along_second)
  shared_ranges_overlap(first.from.x, first.to.x, a, second.from.x, second.to.x, b)
  shared_ranges_overlap(first.from.y, first.to.y, a, second.from.y, second.to.y, b)
}

pub spec fn overlap(from: Int, to: Int, other_from: Int, other_to: Int) -> Bool {
  min(from, to) <= max(other_from, other_to) and min(other_from, other_to) <= max(from, to)
}

proof fn shared_ranges_overlap(
  from: Int,
  to: Int,
  a: Fraction,
  other_from: Int,
  other_to: Int,
  b: Fraction,
) {
  require scaled(from, to, a) * b.whole == scaled(other_from, other_to, b) * a.whole
  claim overlap(from, to, other_from, other_to)

  // The shared value lies within the first range.
  prove min(from, to) * a.whole <= scaled(from, to, a) <= max(from, to) * a.whole

  // It lies within the second too.
  prove min(other_from, other_to) * b.whole
    <= scaled(other_from, other_to, b)
    <= max(other_from, other_to) * b.whole
}

// A meeting rounds to the same point, whichever leg it's worked out from.
pub proof fn same_point(first: Leg, second: Leg, meeting: Meeting, point: Point) {
  require is_shared(first, second, meeting), first.is_point_at(meeting.along_first, point)
  claim second.is_point_at(meeting.along_second, point)

  (a, b) = (meeting.along_first, meeting.along_second)
  same_rounding(
    point.x,
    scaled(first.from.x, first.to.x, a),
    a.whole,
    scaled(second.from.x, second.to.x, b),
    b.whole,
  )
  same_rounding(
    point.y,
    scaled(first.from.y, first.to.y, a),
    a.whole,
    scaled(second.from.y, second.to.y, b),
    b.whole,
  )
}

proof fn same_rounding(value: Int, top: Int, bottom: Int, other_top: Int, other_bottom: Int) {
  require bottom > 0, other_bottom > 0, top * other_bottom == other_top * bottom
  require -bottom < 2 * (value * bottom - top) <= bottom
  claim -other_bottom < 2 * (value * other_bottom - other_top) <= other_bottom
}
