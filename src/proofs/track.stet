// Why the search misses no crossing, though it skips the stretches that are apart.
part of track

spec fn moves(samples: [Sample], leg: Int) -> Bool {
  leg_at(samples, leg) is some(path) and path.from != path.to
}

spec fn Bounds.has(self, point: Point) -> Bool {
  @low.x <= point.x <= @high.x and @low.y <= point.y <= @high.y
}

spec fn Bounds.holds(self, samples: [Sample], leg: Int) -> Bool {
  leg_at(samples, leg) is some(path) and @has(path.from) and @has(path.to)
}

// The leg is in this stretch, and inside every rectangle on the way down to it.
spec fn Stretch.holds(self, samples: [Sample], leg: Size) -> Bool {
  @bounds.holds(samples, leg) and match @parts {
    :legs(legs) => legs.has(leg)
    :halves(halves) => any half in halves { half.holds(samples, leg) }
  }
}

spec fn lists_crossings(
  found: [(Size, Size)],
  ours: [Sample],
  first: Stretch,
  theirs: [Sample],
  second: Stretch,
) -> Bool {
  every leg: Size {
    every other_leg: Size {
      if first.holds(ours, leg)
          and second.holds(theirs, other_leg)
          and legs_cross(ours, leg, theirs, other_leg) {
        found.has((leg, other_leg))
      }
    }
  }
}

proof fn apart_legs_never_cross(ours: [Sample], first: Bounds, theirs: [Sample], second: Bounds) {
  require not first.touches(second)
  claim every leg: Size {
    every other_leg: Size {
      if first.holds(ours, leg) and second.holds(theirs, other_leg) {
        not legs_cross(ours, leg, theirs, other_leg)
      }
    }
  }

  prove every path: Leg {
    every other: Leg {
      every meeting: geometry.Meeting {
        if geometry.is_shared(path, other, meeting) {
          not (first.has(path.from)
            and first.has(path.to)
            and second.has(other.from)
            and second.has(other.to))
        }
      }
    }
  } by {
    geometry.shared_legs_overlap(path, other, meeting)
  }
}
