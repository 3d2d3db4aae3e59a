// Finds every point where two different survey lines cross or touch.
import ./survey { Point, Sample }
import ./track { MaxGap, Reading, Track }

// A crossing as one of its two lines sees it. `other` is the other line's position in the list.
pub data Crossing { other: Size, at: Point, here: Reading, there: Reading }

// The same crossing, as the other line sees it. `line` is the one that it's listed under.
fn Crossing.mirrored(self, line: Size) -> Crossing {
  claim result.other == line
    and result.at == @at
    and result.here == @there
    and result.there == @here

  Crossing { other: line, at: @at, here: @there, there: @here }
}

// The crossing is with another line, and has just what the two recorded where they meet.
pub spec fn Crossing.is_real(self, line: Int, lines: [[Sample]], max_gap: MaxGap?) -> Bool {
  (some(ours), some(theirs)) = (lines.get(line), lines.get(@other)) else return false
  @other != line and track.is_meeting(ours, theirs, max_gap, @at, @here, @there)
}

spec fn are_real(found: [List<Crossing>], lines: [[Sample]], max_gap: MaxGap?) -> Bool {
  found.size == lines.size and every line, crossings in found {
    every crossing in crossings { crossing.is_real(line, lines, max_gap) }
  }
}

// Each crossing is listed under both of its lines.
pub spec fn are_mutual(found: [List<Crossing>]) -> Bool {
  every line, crossings in found {
    every crossing in crossings {
      crossing.other < found.size and found[crossing.other].has(crossing.mirrored(line))
    }
  }
}

// `listed` has a crossing wherever a leg of ours crosses one of the other line's at an angle.
pub spec fn has_all_with(listed: [Crossing], ours: [Sample], other: Int, theirs: [Sample]) -> Bool {
  every leg: Size {
    every other_leg: Size {
      if track.legs_cross(ours, leg, theirs, other_leg) {
        has_one_on(listed, leg, other, other_leg)
      }
    }
  }
}

spec fn has_one_on(listed: [Crossing], leg: Int, other: Int, other_leg: Int) -> Bool {
  any crossing in listed {
    crossing.here.sample == leg and crossing.other == other and crossing.there.sample == other_leg
  }
}

spec fn keeps_all(before: [List<Crossing>], now: [List<Crossing>]) -> Bool {
  now.size == before.size and every line, crossings in before {
    every crossing in crossings { now[line].has(crossing) }
  }
}

// None of the first `count` lines lacks a crossing with a later line.
spec fn are_complete(found: [List<Crossing>], lines: [[Sample]], count: Int) -> Bool {
  count <= found.size and every line in 0..count {
    every later in line + 1..lines.size {
      has_all_with(found[line], lines[line], later, lines[later])
    }
  }
}

// Returns each line's crossings, in the order of its samples. So every crossing appears twice.
// A line's crossings with itself are left out, since its offset cancels there.
pub fn find(lines: [[Sample]], max_gap: MaxGap? = none) -> List<List<Crossing>> {
  claim are_real(result, lines, max_gap)
  claim are_mutual(result)
  claim are_complete(result, lines, lines.size)

  tracks = lines.map(samples => Track.new(samples, max_gap))
  prove every line, each_track in tracks {
    each_track.samples == lines[line] and each_track.max_gap == max_gap
  }

  prove tracks.map(one => one.samples) == lines

  var found = List.filled(lines.size, List<Crossing>())
  for first in 0..tracks.size {
    invariant are_real(found, lines, max_gap) and are_mutual(found)
    invariant are_complete(found, lines, first)

    for second in first + 1..tracks.size {
      invariant are_real(found, lines, max_gap) and are_mutual(found)
      invariant are_complete(found, lines, first) and every done in first + 1..second {
        has_all_with(found[first], lines[first], done, lines[done])
      }

      add_crossings(edit found, tracks, first, second)
    }
  }

  sort_each(edit found)
  found
}

// Adds the crossings of two of the lines with each other.
fn add_crossings(edit found: [List<Crossing>], tracks: [Track], first: Size, second: Size) {
  require first < second < tracks.size
  spec lines = tracks.map(one => one.samples)
  spec max_gap = tracks[first].max_gap
  proved require tracks[second].max_gap == max_gap
  proved require are_real(found, lines, max_gap) and are_mutual(found)
  claim are_real(found, lines, max_gap) and are_mutual(found) and keeps_all(old found, found)
  claim has_all_with(found[first], lines[first], second, lines[second])

  for (leg, other_leg) in tracks[first].meeting_legs(tracks[second]) {
    spec before = found
    for count, (at, here, there) in tracks[first].readings_at(leg, tracks[second], other_leg) {
      invariant are_real(found, lines, max_gap) and are_mutual(found) and keeps_all(before, found)
      invariant if count > 0 { has_one_on(found[first], leg, second, other_leg) }

      // The mirrored crossing is real too.
      proof track.meeting_is_mutual(lines[first], lines[second], max_gap, at, here, there)
      list_under_both(edit found, first, Crossing { other: second, at, here, there })
    }
  }
}

fn list_under_both(edit found: [List<Crossing>], line: Size, crossing: Crossing) {
  claim keeps_all(old found, found) and found[line].has(crossing)
  claim if are_mutual(old found) { are_mutual(found) }

  found[line].push(crossing)
  found[crossing.other].push(crossing.mirrored(line))
}

fn sort_each(edit found: [List<Crossing>]) {
  claim every line, crossings in found { is_permutation(crossings, (old found)[line]) }

  for edit crossings in found {
    crossings.sort_by(crossing => (crossing.here.sample, crossing.other, crossing.there.sample))
  }
}
