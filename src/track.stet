// The path of one survey line, arranged so that its meetings with another are quick to find.
part proofs/track

import ./geometry { Fraction, Leg, interpolate }
import ./survey { Delay, Point, Sample }

// The longest distance between two samples, in meters, over which a delay is interpolated.
pub type MaxGap = Int where it >= 0, "can't be negative"

// `strays` says of each sample whether it's one, so that no crossing has to search a long stop.
pub type Track {
  pub readonly samples: [Sample],
  pub readonly max_gap: MaxGap?,
  whole: Stretch?,
  strays: List<Bool>,
}
  claim @strays.size == @samples.size
    and every index, flag in @strays { flag == is_stray(@samples, index, @max_gap) }
  claim every leg in 0..@samples.size {
    if moves(@samples, leg) { @whole is some(all) and all.holds(@samples, leg) }
  }

// A run of consecutive legs, with the rectangle that holds them. A leg is known by its first
// sample.
type Stretch { bounds: Bounds, parts: Parts }
type Parts = legs(List<Size>) | halves(List<Stretch>)
data Bounds { low: Point, high: Point }

// What a line recorded at a point, which is at the sample or between it and the next.
pub data Reading { sample: Size, delay: Delay? }

spec fn leg_at(samples: [Sample], index: Int) -> Leg? {
  from = try samples.get(index)
  Leg { from: from.at, to: (samples.get(index + 1) else from).at }
}

spec fn are_far_apart(from: Point, to: Point, max_gap: MaxGap?) -> Bool {
  max_gap is some(meters) and Leg { from, to }.squared_length() > 100 * meters * meters
}

// The line came to this sample's position from another, or left it for another, and each of those
// is too far away. That's how a lost GPS fix looks.
spec fn is_stray(samples: [Sample], index: Int, max_gap: MaxGap?) -> Bool {
  at = samples.get(index)?.at else return false
  before = samples[..index].last_where(sample => sample.at != at)
  after = samples[index..].first_where(sample => sample.at != at)
  (before is not none or after is not none)
    and (if before is some(sample) { are_far_apart(sample.at, at, max_gap) })
    and (if after is some(sample) { are_far_apart(at, sample.at, max_gap) })
}

// Right on a sample, the delay is that sample's, unless it's a stray. Between two, it's
// interpolated if both have an echo and the gap isn't too long. Otherwise there's none.
spec fn is_reading(reading: Reading, samples: [Sample], max_gap: MaxGap?, along: Fraction) -> Bool {
  from = samples.get(reading.sample) else return false
  if along.part == 0 {
    return reading.delay
      == if is_stray(samples, reading.sample, max_gap) { none } else { from.delay }
  }

  to = samples.get(reading.sample + 1) else from
  to.at != from.at and match (from.delay, to.delay) {
    (some(first), some(second)) if not are_far_apart(from.at, to.at, max_gap) =>
      reading.delay is some(delay) and geometry.is_interpolated(delay, first, second, along)
    else => reading.delay is none
  }
}

// The two lines really do pass through a point that rounds to `at`, and these are their readings.
pub spec fn is_meeting(
  ours: [Sample],
  theirs: [Sample],
  max_gap: MaxGap?,
  at: Point,
  here: Reading,
  there: Reading,
) -> Bool {
  (some(first), some(second)) =
    (leg_at(ours, here.sample), leg_at(theirs, there.sample)) else return false
  any along_first: Fraction {
    is_reading(here, ours, max_gap, along_first) and any along_second: Fraction {
      is_reading(there, theirs, max_gap, along_second)
        and geometry.is_shared(first, second, geometry.Meeting { along_first, along_second })
        and first.is_point_at(along_first, at)
        and second.is_point_at(along_second, at)
    }
  }
}

// The two legs cross or touch at an angle, however slight.
pub spec fn legs_cross(ours: [Sample], leg: Int, theirs: [Sample], other_leg: Int) -> Bool {
  opaque

  (some(first), some(second)) = (leg_at(ours, leg), leg_at(theirs, other_leg)) else return false
  not geometry.are_parallel(first, second)
    and any meeting: geometry.Meeting { geometry.is_shared(first, second, meeting) }
}

pub proof fn meeting_is_mutual(
  ours: [Sample],
  theirs: [Sample],
  max_gap: MaxGap?,
  at: Point,
  here: Reading,
  there: Reading,
) {
  require is_meeting(ours, theirs, max_gap, at, here, there)
  claim is_meeting(theirs, ours, max_gap, at, there, here)
}

// A position that's far from all of its line's others is never evidence.
pub proof fn lone_position_has_no_delay(
  ours: [Sample],
  theirs: [Sample],
  max_gap: MaxGap?,
  at: Point,
  here: Reading,
  there: Reading,
) {
  spec lone = ours[here.sample].at

  require here.sample < ours.size, is_meeting(ours, theirs, max_gap, at, here, there)
  require any sample in ours { sample.at != lone }
  require every sample in ours { sample.at == lone or are_far_apart(lone, sample.at, max_gap) }

  claim here.delay is none
}

const legs_per_stretch = 8

pub fn Track.new(samples: [Sample], max_gap: MaxGap?) -> Track {
  claim result.samples == samples and result.max_gap == max_gap

  // Where the radar stood still, only its last sample starts a leg, so that the stop counts once.
  var legs = List<Size>()
  for index, sample in samples {
    invariant every done in 0..index {
      if moves(samples, done) { legs.has(done) }
    }

    if samples.get(index + 1)?.at != sample.at { legs.push(index) }
  }

  whole = if legs.is_empty() { none } else { some(Stretch.new(samples, legs)) }
  Track { samples, max_gap, whole, strays: find_strays(samples, max_gap) }
}

fn find_strays(samples: [Sample], max_gap: MaxGap?) -> List<Bool> {
  claim result.size == samples.size
  claim every index, flag in result { flag == is_stray(samples, index, max_gap) }

  meters = max_gap else return List.filled(samples.size, false)
  var strays = List<Bool>()
  for index, sample in samples {
    spec start = strays.size

    // The samples that are still to be judged are those of the stop that the line is at.
    invariant every waiting in start..index { samples[waiting].at == samples[index].at }

    // That stop begins at `start`.
    invariant if 0 < start < samples.size { samples[start - 1].at != samples[start].at }

    if samples.get(index + 1)?.at == sample.at { continue }
    strays.grow_to(index + 1, is_stray_stop(samples, strays.size, index, meters))
  }

  strays
}

// The samples from `first` to `last` are at one position, and those on either side aren't.
fn is_stray_stop(samples: [Sample], first: Size, last: Size, meters: MaxGap) -> Bool {
  proved require first <= last < samples.size
  proved require every index in 0..samples.size {
    if first <= index <= last { samples[index].at == samples[last].at }
  }

  proved require samples.get(first - 1)?.at != samples[last].at
  proved require samples.get(last + 1)?.at != samples[last].at
  claim every index in first..=last { result == is_stray(samples, index, meters) }

  at = samples[last].at
  (before, after) = (samples.get(first - 1)?.at, samples.get(last + 1)?.at)
  if before is some(from) and not Leg { from, to: at }.is_longer_than(meters) { return false }
  if after is some(to) and not Leg { from: at, to }.is_longer_than(meters) { return false }
  before is not none or after is not none
}

// The last sample has a leg too, which is a single point.
fn leg_end(samples: [Sample], leg: Size) -> Sample { samples.get(leg + 1) else samples[leg] }

fn path_of(samples: [Sample], leg: Size) -> Leg {
  Leg { from: samples[leg].at, to: leg_end(samples, leg).at }
}

fn Stretch.new(samples: [Sample], legs: [Size]) -> Stretch {
  require legs.size > 0
  claim every leg in legs { result.holds(samples, leg) }

  if legs.size > legs_per_stretch {
    first = Stretch.new(samples, legs[..legs.size / 2])
    second = Stretch.new(samples, legs[legs.size / 2..])
    return Stretch { bounds: first.bounds.joined(second.bounds), parts: :halves([first, second]) }
  }

  var bounds = Bounds.of(samples[legs[0]].at)
  for leg in legs {
    path = path_of(samples, leg)
    bounds = bounds.joined(Bounds.of(path.from)).joined(Bounds.of(path.to))
  }

  Stretch { bounds, parts: :legs(copy legs) }
}

fn Bounds.of(point: Point) -> Bounds { Bounds { low: point, high: point } }

fn Bounds.joined(self, other: Bounds) -> Bounds {
  Bounds {
    low: Point { x: min(@low.x, other.low.x), y: min(@low.y, other.low.y) },
    high: Point { x: max(@high.x, other.high.x), y: max(@high.y, other.high.y) },
  }
}

fn Bounds.touches(self, other: Bounds) -> Bool {
  @low.x <= other.high.x
    and other.low.x <= @high.x
    and @low.y <= other.high.y
    and other.low.y <= @high.y
}

fn Bounds.span(self) -> Int { (Int(@high.x) - @low.x) + (Int(@high.y) - @low.y) }

// The legs that meet, as pairs with this line's leg first.
pub fn Track.meeting_legs(self, other: Track) -> List<(Size, Size)> {
  claim every leg: Size {
    every other_leg: Size {
      if legs_cross(@samples, leg, other.samples, other_leg) { result.has((leg, other_leg)) }
    }
  }

  first = @whole else return []
  second = other.whole else return []

  // `search` would see this too, but most pairs of lines are apart, and the call takes longer.
  if not first.bounds.touches(second.bounds) {
    proof apart_legs_never_cross(@samples, first.bounds, other.samples, second.bounds)
    return []
  }

  var found = List<(Size, Size)>()
  search(@samples, first, other.samples, second, edit found)
  found
}

// Keeps only the legs that do meet, since far more pairs may be close.
fn search(
  ours: [Sample],
  first: Stretch,
  theirs: [Sample],
  second: Stretch,
  edit found: List<(Size, Size)>,
) {
  claim every pair in old found { found.has(pair) }
  claim lists_crossings(found, ours, first, theirs, second)

  if not first.bounds.touches(second.bounds) {
    proof apart_legs_never_cross(ours, first.bounds, theirs, second.bounds)
    return
  }

  // The larger stretch is split first, so that the two stay about the same size.
  match (first.parts, second.parts) {
    (:legs(our_legs), :legs(their_legs)) =>
      try_pairs(ours, our_legs, theirs, their_legs, edit found)
    (:halves(halves), :legs(_)) => for half in halves {
      search(ours, half, theirs, second, edit found)
    }
    (:halves(halves), _) if first.bounds.span() > second.bounds.span() => {
      for half in halves { search(ours, half, theirs, second, edit found) }
    }
    (_, :halves(halves)) => for half in halves { search(ours, first, theirs, half, edit found) }
  }
}

fn try_pairs(
  ours: [Sample],
  our_legs: [Size],
  theirs: [Sample],
  their_legs: [Size],
  edit found: List<(Size, Size)>,
) {
  claim every pair in old found { found.has(pair) }
  claim every leg in our_legs {
    every other_leg in their_legs {
      if legs_cross(ours, leg, theirs, other_leg) { found.has((leg, other_leg)) }
    }
  }

  for leg in our_legs {
    for other_leg in their_legs {
      if not meetings_of(ours, leg, theirs, other_leg).is_empty() { found.push((leg, other_leg)) }
    }
  }
}

fn meetings_of(
  ours: [Sample],
  leg: Size,
  theirs: [Sample],
  other_leg: Size,
) -> List<geometry.Meeting> {
  claim if legs_cross(ours, leg, theirs, other_leg) { result.size == 1 }

  (first, second) = (path_of(ours, leg), path_of(theirs, other_leg))
  found = geometry.meetings(first, second)
  prove every meeting: geometry.Meeting {
    if geometry.is_shared(first, second, meeting) and not geometry.are_parallel(first, second) {
      found.size == 1
    }
  } by {
    geometry.no_crossing_is_missed(first, second, meeting)
  }

  found
}

// Each point where the two legs meet, with this line's reading and then the other's.
pub fn Track.readings_at(
  self,
  leg: Size,
  other: Track,
  other_leg: Size,
) -> List<(Point, Reading, Reading)> {
  claim if legs_cross(@samples, leg, other.samples, other_leg) { result.size == 1 }
  claim every (at, here, there) in result {
    here.sample == leg
      and there.sample == other_leg
      and if @max_gap == other.max_gap {
        is_meeting(@samples, other.samples, @max_gap, at, here, there)
      }
  }

  path = path_of(@samples, leg)
  meetings_of(@samples, leg, other.samples, other_leg).map(meeting => {
    here = @reading(leg, meeting.along_first)
    there = other.reading(other_leg, meeting.along_second)
    at = path.point_at(meeting.along_first)
    proof geometry.same_point(path, path_of(other.samples, other_leg), meeting, at)
    (at, here, there)
  })
}

fn Track.reading(self, leg: Size, along: Fraction) -> Reading {
  proved require along.part == 0 or moves(@samples, leg)
  claim result.sample == leg and is_reading(result, @samples, @max_gap, along)

  // Right on a sample, --max-gap asks whether that's a stray. Between two, it limits their gap.
  exceeds_max_gap = if along.part == 0 {
    @strays[leg]
  } else {
    @max_gap is some(meters) and path_of(@samples, leg).is_longer_than(meters)
  }

  if exceeds_max_gap { return Reading { sample: leg, delay: none } }
  Reading { sample: leg, delay: delay_between(@samples[leg], leg_end(@samples, leg), along) }
}

fn delay_between(from: Sample, to: Sample, along: Fraction) -> Delay? {
  // Right on a sample, the delay is that sample's. Between two, it takes an echo at both.
  claim if along.part == 0 { result == from.delay }
  claim if along.part > 0 { (result is none) == (from.delay is none or to.delay is none) }

  // A delay is never made up: it lies between the two that were recorded.
  claim if result is some(delay) and from.delay is some(first) and to.delay is some(second) {
    min(first, second) <= delay <= max(first, second)
  }

  if along.part == 0 { return from.delay }
  Delay(interpolate(try from.delay, try to.delay, along))
}
