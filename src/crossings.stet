// Finds every place where two different survey lines cross or touch.
import ./survey { Point, Sample }
import ./track { MaxGap, Reading, Track }

// A crossing as one of its two lines sees it. `other` is the other line's position in the list.
pub data Crossing { other: Size, at: Point, here: Reading, there: Reading }

// Returns each line's crossings, in the order of its samples. So every crossing appears twice.
// A line's crossings with itself are left out, since its offset cancels there.
pub fn find(lines: [[Sample]], max_gap: MaxGap? = none) -> List<List<Crossing>> {
  tracks = lines.map(samples => Track.new(samples, max_gap))
  var found = List.filled(lines.size, List<Crossing>())
  for first in 0..tracks.size {
    for second in first + 1..tracks.size {
      tracks[first].each_meeting(tracks[second], (at, here, there) => {
        found[first].push(Crossing { other: second, at, here, there })
        found[second].push(Crossing { other: first, at, here: there, there: here })
      })
    }
  }

  for edit crossings in found {
    crossings.sort_by(crossing => (crossing.here.sample, crossing.other, crossing.there.sample))
  }

  found
}
