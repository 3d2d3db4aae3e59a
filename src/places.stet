// Groups a line's crossings into places, so that lingering somewhere adds no weight to its echoes.
import ./crossings { Crossing }
import ./geometry { Leg }
import ./survey { Sample }

// How far a crossing may be from the one before it, in meters, and still be at the same place.
pub type VoteDistance = Int where it >= 0, "can't be negative"

pub const default_distance: VoteDistance = 500

// A run of crossings with the line `other`. `members` are their positions in the line's list, and
// `number` counts from 1 along the line, afresh for each other line.
pub data Place { other: Size, number: Size, members: List<Size> }

// The places' crossings, one place after another.
spec fn walk(places: [Place]) -> [Size] { places.flat_map(place => place.members) }

// Every crossing is there once, by the other line and then along this one's path.
spec fn is_path_order(order: [Size], samples: [Sample], found: [Crossing]) -> Bool {
  is_permutation(order, range_list(0, found.size)) and every step in 1..order.size {
    (found.get(order[step - 1]), found.get(order[step])) is (some(first), some(second))
      and may_precede(first, second, samples)
  }
}

spec fn may_precede(first: Crossing, second: Crossing, samples: [Sample]) -> Bool {
  if first.other != second.other { return first.other < second.other }
  if first.here.sample != second.here.sample { return first.here.sample < second.here.sample }
  samples.get(first.here.sample) is some(start)
    and geometry.grid_distance(start.at, first.at) <= geometry.grid_distance(start.at, second.at)
}

// How a crossing stands to the one before it.
spec type Step = near | far | other_line

spec fn step_between(found: [Crossing], previous: Size?, next: Size?, meters: Int) -> Step? {
  (first, second) = (try found.get(try previous), try found.get(try next))
  if first.other != second.other { return :other_line }
  if Leg { from: first.at, to: second.at }.squared_length() <= 100 * meters * meters {
    :near
  } else {
    :far
  }
}

spec fn holds_together(place: Place, found: [Crossing], meters: Int) -> Bool {
  place.members.size > 0 and every at in 1..place.members.size {
    step_between(found, place.members[at - 1], place.members[at], meters) is some(:near)
  }
}

spec fn starts_anew(before: Place, place: Place, found: [Crossing], meters: Int) -> Bool {
  match step_between(found, before.members.last(), place.members.first(), meters) {
    some(:far) => place.number == before.number + 1
    some(:other_line) => place.number == 1
    else => false
  }
}

// A new place starts exactly where a crossing isn't near the one before it.
spec fn are_split_right(places: [Place], found: [Crossing], meters: Int) -> Bool {
  (every place in places { holds_together(place, found, meters) })
    and (places.size == 0 or places[0].number == 1)
    and every at in 1..places.size { starts_anew(places[at - 1], places[at], found, meters) }
}

pub spec fn are_places_of(
  places: [Place],
  samples: [Sample],
  found: [Crossing],
  meters: Int,
) -> Bool {
  is_path_order(walk(places), samples, found) and are_split_right(places, found, meters)
}

// Returns the places of the line that has these samples and crossings.
pub fn group(samples: [Sample], found: [Crossing], distance: VoteDistance) -> List<Place> {
  claim are_places_of(result, samples, found, distance)

  order = in_path_order(samples, found)
  var places = List<Place>()
  for done, member in order {
    invariant walk(places) == order[..done] and are_split_right(places, found, distance)

    join_or_start(edit places, found, member, distance)
  }

  places
}

// The crossings' positions in the list, by the other line and then along this one's path. The list
// itself won't do, since it has those on one leg in the other line's order.
fn in_path_order(samples: [Sample], found: [Crossing]) -> List<Size> {
  claim is_path_order(result, samples, found)

  List.filled_by(found.size, index => Size(index)).sorted_by(index => {
    crossing = found[index]
    leg = crossing.here.sample
    (crossing.other, leg, geometry.grid_distance(samples[leg].at, crossing.at))
  })
}

fn join_or_start(
  edit places: List<Place>,
  found: [Crossing],
  member: Size,
  distance: VoteDistance,
) {
  claim walk(places) == walk(old places) + [member]
  claim if are_split_right(old places, found, distance) { are_split_right(places, found, distance) }

  var number: Size = 1
  if edit places.last() is some(place) {
    (previous, crossing) = (found[place.members[place.members.size - 1]], found[member])
    if previous.other == crossing.other {
      if not Leg { from: previous.at, to: crossing.at }.is_longer_than(distance) {
        place.members.push(member)
        return
      }

      number = place.number + 1
    }
  }

  places.push(Place { other: found[member].other, number, members: [member] })
}

// The number of each crossing's place, in the order of the line's list.
pub fn numbers(places: [Place]) -> List<Size> {
  var by_member = List.filled(places.sum(place => place.members.size), Size(0))
  for place in places {
    for member in place.members { by_member[member] = place.number }
  }

  by_member
}
