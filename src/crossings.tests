import random
import tasks
import ./survey { Coordinate, Delay }

fn sample(x: Coordinate, y: Coordinate, delay: Delay?) -> Sample {
  Sample { at: Point { x, y }, delay }
}

// A line's delay at each point where it meets one that runs north along x = 10. Also checks that it
// doesn't matter which of the two comes first.
fn delays_at_ten(take samples: List<Sample>, max_gap: MaxGap? = none) -> List<Delay?> {
  north: List<Sample> = [sample(10, -50, 7), sample(10, 50, 7)]
  delays = find([samples, north], max_gap)[0].map(crossing => crossing.here.delay)
  expect find([north, samples], max_gap)[1].map(crossing => crossing.here.delay) == delays
  delays
}

test "both lines see a crossing, with each delay interpolated" {
  east: List<Sample> = [sample(-40, 0, 0), sample(0, 0, 1000), sample(40, 0, 2000)]
  north: List<Sample> = [sample(10, -5, 300), sample(10, 5, 500)]
  found = find([east, north])

  at = Point { x: 10, y: 0 }
  on_east = Reading { sample: 1, delay: 1250 }
  on_north = Reading { sample: 0, delay: 400 }
  expect found[0] == [Crossing { other: 1, at, here: on_east, there: on_north }]
  expect found[1] == [Crossing { other: 0, at, here: on_north, there: on_east }]
}

test "no delay is interpolated from a missing echo, or across one" {
  expect delays_at_ten([sample(0, 0, 100), sample(20, 0, none)]) == [none]
  expect delays_at_ten([sample(0, 0, none), sample(20, 0, 100)]) == [none]
  expect delays_at_ten([sample(0, 0, 100), sample(10, 0, none), sample(20, 0, 100)]) == [none]
}

test "a crossing right on a sample counts once, and needs only that echo" {
  expect delays_at_ten([sample(0, 0, none), sample(10, 0, 100), sample(20, 0, none)]) == [100]
  expect delays_at_ten([sample(0, 0, 90), sample(10, 0, 100)]) == [100]
}

test "no delay is interpolated over more than the longest gap" {
  five_meters: List<Sample> = [sample(0, 0, 100), sample(40, 30, 500)]
  expect delays_at_ten(five_meters, max_gap: each(5, Int.max_value())) == [200]
  expect delays_at_ten(five_meters, max_gap: 4) == [none]
}

// A line along y = 0 with these values of x, whose delays are all 100.
fn east_through(xs: [Coordinate]) -> List<Sample> { xs.map(x => sample(x, 0, 100)) }

test "a sample has no delay at a crossing if the positions on both sides are too far" {
  line = each(
    east_through([10, 51]),
    east_through([-31, 10]),
    east_through([-31, 10, 51]),
    east_through([-31, 10, 10, 10, 51]),
    east_through([-31, 10, 10]),
  )

  expect delays_at_ten(line, max_gap: 4) == [none]
  expect delays_at_ten(line) == [100]
}

test "a sample keeps its delay if one side is near enough, or its line never moves" {
  line = each(
    east_through([-900, 10, 50]),
    east_through([-30, 10, 900]),
    east_through([-30, 10, 10, 10, 900]),
    east_through([10]),
    east_through([10, 10]),
  )

  expect delays_at_ten(line, max_gap: 4) == [100]
}

test "a radar that stands on a crossing counts once" {
  expect delays_at_ten([sample(0, 0, 1), sample(10, 0, 2), sample(10, 0, 3), sample(20, 0, 4)])
    == [3]
}

test "an empty line, or one that only crosses itself, has no crossings" {
  expect delays_at_ten([]).is_empty()
  expect delays_at_ten([sample(0, 0, 1), sample(4, 4, 1), sample(4, 0, 1), sample(0, 4, 1)])
    .is_empty()
}

// Positive if `point` is left of the way from `from` to `to`, and 0 if it's in line with them.
fn side(from: Point, to: Point, point: Point) -> Int {
  (Int(to.x - from.x) * (point.y - from.y) - Int(to.y - from.y) * (point.x - from.x)).sign()
}

fn is_strictly_inside(from: Point, to: Point, point: Point) -> Bool {
  side(from, to, point) == 0
    and point != from
    and point != to
    and min(from.x, to.x) <= point.x <= max(from.x, to.x)
    and min(from.y, to.y) <= point.y <= max(from.y, to.y)
}

// A point that needn't be on the grid. It's at (x / scale, y / scale).
data ExactPoint { x: Int, y: Int, scale: Int }

fn exactly(point: Point) -> ExactPoint { ExactPoint { x: point.x, y: point.y, scale: 1 } }

// Solves the equations of the straight line through a and b, and of the one through c and d.
fn intersection(a: Point, b: Point, c: Point, d: Point) -> ExactPoint {
  first = Int(a.x) * b.y - Int(a.y) * b.x
  second = Int(c.x) * d.y - Int(c.y) * d.x
  ExactPoint {
    x: first * (c.x - d.x) - second * (a.x - b.x),
    y: first * (c.y - d.y) - second * (a.y - b.y),
    scale: Int(a.x - b.x) * (c.y - d.y) - Int(a.y - b.y) * (c.x - d.x),
  }
}

fn nearest(top: Int, bottom: Int) -> Int { (2 * top + bottom).floor_div(2 * bottom) }

// On a straight leg, the distances along the axes are in the same proportion as the true ones.
fn blocks(point: Point, exact: ExactPoint) -> Int {
  (exact.x - point.x * exact.scale).abs() + (exact.y - point.y * exact.scale).abs()
}

fn is_long_gap(from: Point, to: Point, max_gap: MaxGap?) -> Bool {
  squared_gap = Int(to.x - from.x).pow(2) + Int(to.y - from.y).pow(2)
  max_gap is some(meters) and squared_gap > (10 * meters).pow(2)
}

fn model_reading(line: [Sample], index: Size, exact: ExactPoint, max_gap: MaxGap?) -> Reading {
  from = line[index]
  no_echo = Reading { sample: index, delay: none }
  if blocks(from.at, exact) == 0 {
    earlier = line[..index].filter(other => other.at != from.at)
    later = line[index + 1..].filter(other => other.at != from.at)
    around = earlier.last_items(1) + later.first_items(1)
    is_lost = not around.is_empty() and around.all(other => is_long_gap(from.at, other.at, max_gap))
    return if is_lost { no_echo } else { Reading { sample: index, delay: from.delay } }
  }

  to = line[index + 1]
  (some(first), some(second)) = (from.delay, to.delay) else return no_echo
  if is_long_gap(from.at, to.at, max_gap) { return no_echo }

  (behind, ahead) = (blocks(from.at, exact), blocks(to.at, exact))
  Reading { sample: index, delay: Delay(nearest(first * ahead + second * behind, behind + ahead)) }
}

// A slow model. Two lines meet where they share a stop, where one stops between two of the other's
// stops, and where they pass from one side of each other to the other.
fn model_crossings(first: [Sample], second: [Sample], other: Size, gap: MaxGap?) -> List<Crossing> {
  var found = List<Crossing>()
  for i in 0..first.size {
    for j in 0..second.size {
      (a, b) = (first[i].at, first[min(i + 1, first.size - 1)].at)
      (c, d) = (second[j].at, second[min(j + 1, second.size - 1)].at)
      if (a == b and i + 1 < first.size) or (c == d and j + 1 < second.size) { continue }

      var meetings = List<ExactPoint>()
      if a == c or is_strictly_inside(c, d, a) { meetings.push(exactly(a)) }
      if is_strictly_inside(a, b, c) { meetings.push(exactly(c)) }
      if side(a, b, c) * side(a, b, d) < 0 and side(c, d, a) * side(c, d, b) < 0 {
        meetings.push(intersection(a, b, c, d))
      }

      for exact in meetings {
        (x, y) = (nearest(exact.x, exact.scale), nearest(exact.y, exact.scale))
        found.push(Crossing {
          other,
          at: Point { x: Coordinate(x), y: Coordinate(y) },
          here: model_reading(first, i, exact, gap),
          there: model_reading(second, j, exact, gap),
        })
      }
    }
  }

  found
}

// Each step is one of a few, so that lines often touch, overlap and stand still.
fn random_walk(edit rng: random.Rng, stride: Int) -> List<Sample> {
  var samples = List<Sample>(), x = 0, y = 0
  for _ in 0..rng.below(80) {
    x += stride * (rng.below(5) - 2)
    y += stride * (rng.below(5) - 2)
    delay = match rng.below(6) {
      0 => none
      1 => some(Delay(0))
      else => some(Delay(rng.below(16_777_215)))
    }

    samples.push(sample(Coordinate(x), Coordinate(y), delay))
  }

  samples
}

fn line_and_samples(crossing: Crossing) -> (Size, Size, Size) {
  (crossing.here.sample, crossing.other, crossing.there.sample)
}

// Two legs that run against each other meet twice, and those two may come in either order.
fn in_full_order(crossings: [Crossing]) -> List<Crossing> {
  crossings.sorted_by(crossing => (line_and_samples(crossing), crossing.at.x, crossing.at.y))
}

test "the search finds the points and delays that a slow model does" (seed: u64) {
  var rng = random.new(seed)

  // With a stride of 5, a leg may be shorter than 1 m, longer, or exactly that long.
  stride = if rng.below(3) == 0 { 1 } else { 5 }
  max_gap = if rng.below(3) == 0 { none } else { some(MaxGap(rng.below(2))) }
  lines = List.filled_by(3, _ => random_walk(edit rng, stride))
  for line, crossings in find(lines.map(samples => samples[..]), max_gap) {
    var expected = List<Crossing>()
    for other, samples in lines {
      if other != line {
        expected.append(model_crossings(lines[line], samples, other, max_gap))
      }
    }

    expect in_full_order(crossings) == in_full_order(expected)
    expect crossings.map(crossing => line_and_samples(crossing)).is_sorted()
  }
}

// A parked radar, whose position flips between two fixes.
fn flickering(x: Coordinate, count: Size) -> List<Sample> {
  List.filled_by(count, index => {
    step = 10 * (index % 2)
    sample(Coordinate(x + step), Coordinate(step), 7)
  })
}

test "lines that stay close without meeting take little memory" {
  count = tasks.isolated(limits: tasks.Limits { memory: 1 << 20 }, () => {
    (first, second) = (flickering(0, 3000), flickering(5, 3000))
    find([first, second])[0].size
  })

  expect count == 0
}
