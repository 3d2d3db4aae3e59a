// Groups a line's crossings into places, so that lingering somewhere adds no weight to its echoes.
import ./crossings { Crossing }
import ./geometry { Leg }
import ./survey { Sample }

// How far a crossing may be from the one before it, in meters, and still be at the same place.
pub type VoteDistance = Int where it >= 0, "can't be negative"

pub const default_distance: VoteDistance = 500

// A run of crossings with one other line. `members` are their positions in the line's list, and
// `number` counts from 1 along the line, afresh for each other line.
pub data Place { number: Size, members: List<Size> }

// Returns the places of the line that has these samples and crossings.
pub fn group(samples: [Sample], found: [Crossing], distance: VoteDistance) -> List<Place> {
  var places = List<Place>()
  for member in in_path_order(samples, found) {
    join_or_start(edit places, found, member, distance)
  }

  places
}

// The crossings' positions in the list, by the other line and then along this one's path. The list
// itself won't do, since it has those on one leg in the other line's order.
fn in_path_order(samples: [Sample], found: [Crossing]) -> List<Size> {
  List.filled_by(found.size, index => Size(index)).sorted_by(index => {
    crossing = found[index]
    leg = crossing.here.sample
    (crossing.other, leg, geometry.grid_distance(samples[leg].at, crossing.at))
  })
}

fn join_or_start(
  edit places: List<Place>,
  found: [Crossing],
  member: Size,
  distance: VoteDistance,
) {
  var number: Size = 1
  if edit places.last() is some(place) {
    (previous, crossing) = (found[place.members[place.members.size - 1]], found[member])
    if previous.other == crossing.other {
      if not Leg { from: previous.at, to: crossing.at }.is_longer_than(distance) {
        place.members.push(member)
        return
      }

      number = place.number + 1
    }
  }

  places.push(Place { number, members: [member] })
}

// The number of each crossing's place, in the order of the line's list.
pub fn numbers(places: [Place]) -> List<Size> {
  var by_member = List.filled(places.sum(place => place.members.size), Size(0))
  for place in places {
    for member in place.members { by_member[member] = place.number }
  }

  by_member
}
