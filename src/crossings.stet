// Finds every place where two different survey lines cross or touch.
import ./survey { Point, Sample }
import ./track { MaxGap, Reading, Track }

// A crossing as one of its two lines sees it. `other` is the other line's position in the list.
pub data Crossing { other: Size, at: Point, here: Reading, there: Reading }

// The same crossing, as the other line sees it. `line` is the one that it's listed under.
fn Crossing.mirrored(self, line: Size) -> Crossing {
  claim result.other == line
    and result.at == @at
    and result.here == @there
    and result.there == @here

  Crossing { other: line, at: @at, here: @there, there: @here }
}

// The crossing is with another line, and has just what the two recorded where they meet.
pub spec fn Crossing.is_real(self, line: Int, lines: [[Sample]], max_gap: MaxGap?) -> Bool {
  (some(ours), some(theirs)) = (lines.get(line), lines.get(@other)) else return false
  @other != line and track.is_meeting(ours, theirs, max_gap, @here, @there)
}

spec fn are_real(found: [List<Crossing>], lines: [[Sample]], max_gap: MaxGap?) -> Bool {
  found.size == lines.size and every line, crossings in found {
    every crossing in crossings { crossing.is_real(line, lines, max_gap) }
  }
}

// Each crossing is listed under both of its lines.
pub spec fn are_mutual(found: [List<Crossing>]) -> Bool {
  every line, crossings in found {
    every crossing in crossings {
      crossing.other < found.size and found[crossing.other].has(crossing.mirrored(line))
    }
  }
}

// Returns each line's crossings, in the order of its samples. So every crossing appears twice.
// A line's crossings with itself are left out, since its offset cancels there.
pub fn find(lines: [[Sample]], max_gap: MaxGap? = none) -> List<List<Crossing>> {
  claim are_real(result, lines, max_gap)
  claim are_mutual(result)

  tracks = lines.map(samples => Track.new(samples, max_gap))
  prove every line, each_track in tracks {
    each_track.samples == lines[line] and each_track.max_gap == max_gap
  }

  var found = List.filled(lines.size, List<Crossing>())
  for first in 0..tracks.size {
    invariant are_real(found, lines, max_gap) and are_mutual(found)

    for second in first + 1..tracks.size {
      invariant are_real(found, lines, max_gap) and are_mutual(found)

      tracks[first].each_meeting(tracks[second], (at, here, there) => {
        invariant are_real(found, lines, max_gap) and are_mutual(found)

        prove track.is_meeting(lines[first], lines[second], max_gap, here, there)
        proof track.meeting_is_mutual(lines[first], lines[second], max_gap, here, there)
        list_under_both(edit found, first, Crossing { other: second, at, here, there })
      })
    }
  }

  sort_each(edit found)
  found
}

fn list_under_both(edit found: [List<Crossing>], line: Size, crossing: Crossing) {
  claim if are_mutual(old found) { are_mutual(found) }

  found[line].push(crossing)
  found[crossing.other].push(crossing.mirrored(line))
}

fn sort_each(edit found: [List<Crossing>]) {
  claim every line, crossings in found { is_permutation(crossings, (old found)[line]) }

  for edit crossings in found {
    crossings.sort_by(crossing => (crossing.here.sample, crossing.other, crossing.there.sample))
  }
}
