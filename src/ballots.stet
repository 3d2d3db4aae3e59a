// What a line's crossings say about its offset, given the lines that are settled so far.
import ./crossings { Crossing }
import ./median
import ./outcome { Outcome, known_before }
import ./places { Place }
import ./survey_line { Line }

// The offset that would make this line agree exactly with the other one at the crossing.
pub fn implied_offset(crossing: Crossing, other: Outcome) -> Int? {
  // A missing echo on either line is no evidence.
  claim if crossing.here.delay is none or crossing.there.delay is none { result is none }

  here = try crossing.here.delay
  there = try crossing.there.delay
  Int(here) - (Int(there) - try other.offset())
}

// Only lines from earlier rounds have a vote, so the order of the lines within a round can't
// matter, and two lines can't vouch for each other.
pub fn vote_in_round(crossing: Crossing, other: Outcome, round: Int) -> Int? {
  if try other.round() < round { implied_offset(crossing, other) } else { none }
}

// The offsets that a place's usable crossings imply, apart from any with a member of `left_out`.
pub fn implied_at(
  lines: [Line],
  line: Line,
  place: Place,
  outcomes: [Outcome],
  round: Int,
  left_out: Size?,
) -> List<Int> {
  spec known = known_outside(lines, left_out, known_before(outcomes, round))
  claim result == usable(line.crossings_at(place), known)

  var implied = List<Int>()
  for done, member in place.members {
    invariant implied
      == usable(place.members[..done].filter_map(at => line.crossings.get(at)), known)

    crossing = line.crossings[member]
    if left_out is not none and lines[crossing.other].campaign == left_out { continue }
    if vote_in_round(crossing, outcomes[crossing.other], round) is some(offset) {
      implied.push(offset)
    }
  }

  implied
}

// A crossing is usable if both lines have an echo there, and the other's offset is known.
pub spec fn ballot(crossing: Crossing, known: [Int?]) -> Int? {
  (some(here), some(there)) = (crossing.here.delay, crossing.there.delay) else return none
  some(some(other_offset)) = known.get(crossing.other) else return none
  here - (there - other_offset)
}

pub spec fn usable(listed: [Crossing], known: [Int?]) -> [Int] {
  listed.filter_map(crossing => ballot(crossing, known))
}

pub spec fn votes(line: Line, known: [Int?]) -> [List<Int>] {
  line.places.map(place => usable(line.crossings_at(place), known))
}

// The line has a usable crossing, whatever that says.
pub spec fn has_chain(line: Line, known: [Int?]) -> Bool {
  any crossing in line.crossings { ballot(crossing, known) is not none }
}

// What's known of the lines outside the campaign, or of all of them if there's none.
pub spec fn known_outside(lines: [Line], campaign: Size?, known: [Int?]) -> [Int?] {
  range_list(0, known.size).map(index => {
    is_member =
      campaign is not none and lines.get(index) is some(line) and line.campaign == campaign
    if is_member { none } else { known.get(index) else none }
  })
}

// The median of the places' values, each of which is the median of what its crossings imply.
pub spec fn median_by_place(cast: [List<Int>]) -> Int? {
  median.median_of(cast.filter_map(implied => median.median_of(implied)))
}

pub spec fn estimate_of(lines: [Line], index: Int, known: [Int?]) -> Int? {
  opaque
  line = try lines.get(index)
  median_by_place(votes(line, known_outside(lines, line.campaign, known)))
}
