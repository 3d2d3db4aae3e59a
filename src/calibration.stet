// Spreads trust outward from the trusted lines, one round of votes at a time.
import ./crossings { Crossing }
import ./vote { Doubt, Offset, Rules }

pub data Line { is_trusted: Bool, crossings: List<Crossing> }

// A line that's trusted or corrected is called settled.
pub type Outcome = trusted | corrected(offset: Offset, round: Size) | unresolved(Doubt)

// What to take off the line's delays.
pub fn Outcome.offset(self) -> Offset? {
  match self {
    :trusted => 0
    :corrected(offset, _) => offset
    :unresolved(_) => none
  }
}

// The round in which the line was settled.
pub fn Outcome.round(self) -> Size? {
  match self {
    :trusted => 0
    :corrected(_, round) => round
    :unresolved(_) => none
  }
}

// The offset that would make this line agree exactly with the other one at the crossing.
pub fn implied_offset(crossing: Crossing, other: Outcome) -> Int? {
  // A missing echo on either line is no evidence.
  claim if crossing.here.delay is none or crossing.there.delay is none { result is none }

  here = try crossing.here.delay
  there = try crossing.there.delay
  Int(here) - (Int(there) - try other.offset())
}

// Only lines from earlier rounds have a vote, so the order of the lines within a round can't
// matter, and two lines can't vouch for each other.
pub fn vote_in_round(crossing: Crossing, other: Outcome, round: Size) -> Int? {
  if try other.round() < round { implied_offset(crossing, other) } else { none }
}

// Both lines have an echo at the crossing, the other was settled before this round, and with this
// offset their corrected delays are within the tolerance.
spec fn vouches(
  crossing: Crossing,
  outcomes: [Outcome],
  offset: Int,
  round: Int,
  tolerance: Int,
) -> Bool {
  (some(here), some(there)) = (crossing.here.delay, crossing.there.delay) else return false
  match outcomes.get(crossing.other) {
    some(:trusted) => 0 < round and (here - offset - there).abs() <= tolerance
    some(:corrected(other_offset, other_round)) =>
      other_round < round and (here - offset - (there - other_offset)).abs() <= tolerance
    else => false
  }
}

spec fn is_justified(line: Line, outcome: Outcome, outcomes: [Outcome], rules: Rules) -> Bool {
  match outcome {
    :trusted => line.is_trusted
    :unresolved(_) => not line.is_trusted
    :corrected(offset, round) => not line.is_trusted
      and rules.offsets.has(offset)
      and any crossing in line.crossings {
        vouches(crossing, outcomes, offset, round, rules.tolerance)
      }
  }
}

spec fn all_justified(lines: [Line], outcomes: [Outcome], rules: Rules) -> Bool {
  outcomes.size == lines.size
    and every index, line in lines { is_justified(line, outcomes[index], outcomes, rules) }
}

// Returns each line's outcome.
pub fn calibrate(lines: [Line], rules: Rules) -> List<Outcome> {
  claim all_justified(lines, result, rules)

  var outcomes =
    lines.map(line => if line.is_trusted { Outcome.trusted } else { :unresolved(:no_chain) })
  var newly_settled = List<Size>()
  for index, line in lines {
    if line.is_trusted { newly_settled.push(index) }
  }

  var round: Size = 0
  while not newly_settled.is_empty() {
    round += 1
    candidates = neighbors(lines, newly_settled)
    newly_settled.clear()
    for index in candidates {
      if outcomes[index] is not :unresolved(_) { continue }
      outcome = decide(lines[index], outcomes, round, rules)
      outcomes[index] = outcome
      if outcome is :corrected(_, _) { newly_settled.push(index) }
    }
  }

  outcomes
}

// Only these lines have new evidence once the others are settled.
fn neighbors(lines: [Line], settled: [Size]) -> List<Size> {
  var found = Set<Size>()
  for index in settled {
    for crossing in lines[index].crossings { found.add(crossing.other) }
  }

  found.keys()
}

fn decide(line: Line, outcomes: [Outcome], round: Size, rules: Rules) -> Outcome {
  claim if not line.is_trusted { is_justified(line, result, outcomes, rules) }

  implied =
    line.crossings.filter_map(crossing => vote_in_round(crossing, outcomes[crossing.other], round))
  match rules.choose(implied) {
    :chosen(offset) => :corrected(offset, round)
    :undecided(doubt) => :unresolved(doubt)
  }
}

// No line of the group is trusted, and wherever one crosses a line outside it, an echo is missing.
spec fn is_cut_off(lines: [Line], group: Set<Size>) -> Bool {
  every index, line in lines {
    if group.has(index) {
      not line.is_trusted and every crossing in line.crossings {
        group.has(crossing.other) or crossing.here.delay is none or crossing.there.delay is none
      }
    }
  }
}

// However well such lines agree with each other, none of them gets an offset.
pub proof fn cut_off_lines_stay_unresolved(
  lines: [Line],
  rules: Rules,
  outcomes: [Outcome],
  group: Set<Size>,
  index: Size,
) {
  require is_cut_off(lines, group), group.has(index), index < lines.size
  require outcomes == calibrate(lines, rules)
  claim outcomes[index] is :unresolved(_)

  none_settled_by(lines, outcomes, rules, group, outcomes[index].round() else 0)
}

// By induction on the round: the first of the group to be settled would have nobody to vouch for
// it.
proof fn none_settled_by(
  lines: [Line],
  outcomes: [Outcome],
  rules: Rules,
  group: Set<Size>,
  last_round: Size,
) {
  require all_justified(lines, outcomes, rules), is_cut_off(lines, group)
  claim every index, outcome in outcomes {
    if group.has(index) and outcome.round() is some(round) { round > last_round }
  }

  if last_round > 0 {
    none_settled_by(lines, outcomes, rules, group, last_round - 1)
  }
}
