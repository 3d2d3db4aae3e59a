import random
import ./survey { Coordinate, Delay }

fn sample(x: Coordinate, y: Coordinate, delay: Delay?) -> Sample {
  Sample { at: Point { x, y }, delay }
}

// The first line's delay at each place where it meets a line that runs north along x = 10.
fn delays_at_ten(take samples: List<Sample>, max_gap: MaxGap? = none) -> List<Delay?> {
  north: List<Sample> = [sample(10, -50, 7), sample(10, 50, 7)]
  find([samples, north], max_gap)[0].map(crossing => crossing.here.delay)
}

test "both lines see a crossing, with each delay interpolated" {
  east: List<Sample> = [sample(-40, 0, 0), sample(0, 0, 1000), sample(40, 0, 2000)]
  north: List<Sample> = [sample(10, -5, 300), sample(10, 5, 500)]
  found = find([east, north])

  at = Point { x: 10, y: 0 }
  on_east = Reading { sample: 1, delay: 1250 }
  on_north = Reading { sample: 0, delay: 400 }
  expect found[0] == [Crossing { other: 1, at, here: on_east, there: on_north }]
  expect found[1] == [Crossing { other: 0, at, here: on_north, there: on_east }]
}

test "no delay is interpolated from a missing echo, or across one" {
  expect delays_at_ten([sample(0, 0, 100), sample(20, 0, none)]) == [none]
  expect delays_at_ten([sample(0, 0, none), sample(20, 0, 100)]) == [none]
  expect delays_at_ten([sample(0, 0, 100), sample(10, 0, none), sample(20, 0, 100)]) == [none]
}

test "a crossing right on a sample counts once, and needs only that echo" {
  expect delays_at_ten([sample(0, 0, none), sample(10, 0, 100), sample(20, 0, none)]) == [100]
  expect delays_at_ten([sample(0, 0, 90), sample(10, 0, 100)]) == [100]
}

test "no delay is interpolated over more than the longest gap" {
  five_meters: List<Sample> = [sample(0, 0, 100), sample(40, 30, 500)]
  expect delays_at_ten(five_meters, max_gap: each(5, Int.max_value())) == [200]
  expect delays_at_ten(five_meters, max_gap: 4) == [none]
  expect delays_at_ten([sample(10, 0, 100), sample(900, 0, 500)], max_gap: 4) == [100]
}

test "a radar that stands on a crossing counts once" {
  expect delays_at_ten([sample(0, 0, 1), sample(10, 0, 2), sample(10, 0, 3), sample(20, 0, 4)])
    == [3]
}

test "an empty line, or one that only crosses itself, has no crossings" {
  expect delays_at_ten([]).is_empty()
  expect delays_at_ten([sample(0, 0, 1), sample(4, 4, 1), sample(4, 0, 1), sample(0, 4, 1)])
    .is_empty()
}

// Positive if `point` is left of the way from `from` to `to`, and 0 if it's in line with them.
fn side(from: Point, to: Point, point: Point) -> Int {
  (Int(to.x - from.x) * (point.y - from.y) - Int(to.y - from.y) * (point.x - from.x)).sign()
}

fn is_strictly_inside(from: Point, to: Point, point: Point) -> Bool {
  side(from, to, point) == 0
    and point != from
    and point != to
    and min(from.x, to.x) <= point.x <= max(from.x, to.x)
    and min(from.y, to.y) <= point.y <= max(from.y, to.y)
}

// A slow model. Two lines meet where they share a stop, where one stops between two of the other's
// stops, and where they pass from one side of each other to the other.
fn model_meetings(first: [Sample], second: [Sample]) -> List<(Size, Size)> {
  var found = List<(Size, Size)>()
  for i in 0..first.size {
    for j in 0..second.size {
      (a, b) = (first[i].at, first[min(i + 1, first.size - 1)].at)
      (c, d) = (second[j].at, second[min(j + 1, second.size - 1)].at)
      if (a == b and i + 1 < first.size) or (c == d and j + 1 < second.size) { continue }

      passes = side(a, b, c) * side(a, b, d) < 0 and side(c, d, a) * side(c, d, b) < 0
      for meets in [a == c, is_strictly_inside(a, b, c), is_strictly_inside(c, d, a), passes] {
        if meets { found.push((i, j)) }
      }
    }
  }

  found
}

// The steps are short, so that lines often touch, overlap and stand still.
fn random_walk(edit rng: random.Rng) -> List<Sample> {
  var samples = List<Sample>(), x = 0, y = 0
  for _ in 0..rng.below(80) {
    x += rng.below(5) - 2
    y += rng.below(5) - 2
    samples.push(sample(Coordinate(x), Coordinate(y), 1))
  }

  samples
}

test "the search finds what a slow model does" (seed: u64) {
  var rng = random.new(seed)
  lines = List.filled_by(3, _ => random_walk(edit rng))
  for line, crossings in find(lines.map(samples => samples[..])) {
    for other in 0..lines.size {
      found = crossings
        .filter(crossing => crossing.other == other)
        .map(crossing => (crossing.here.sample, crossing.there.sample))
      expect found == if other == line { [] } else { model_meetings(lines[line], lines[other]) }
    }
  }
}
