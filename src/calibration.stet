// Spreads trust outward from the trusted lines, one round of votes at a time.
import ./crossings { Crossing }
import ./vote { Doubt, Offset, Rules }

pub data Line { is_trusted: Bool, crossings: List<Crossing> }

// A line that's trusted or corrected is called settled.
pub type Outcome = trusted | corrected(offset: Offset, round: Size) | unresolved(Doubt)

// What to take off the line's delays.
pub fn Outcome.offset(self) -> Offset? {
  match self {
    :trusted => 0
    :corrected(offset, _) => offset
    :unresolved(_) => none
  }
}

// The round in which the line was settled.
pub fn Outcome.round(self) -> Size? {
  match self {
    :trusted => 0
    :corrected(_, round) => round
    :unresolved(_) => none
  }
}

// The offset that would make this line agree exactly with the other one at the crossing.
pub fn implied_offset(crossing: Crossing, other: Outcome) -> Int? {
  here = try crossing.here.delay
  there = try crossing.there.delay
  Int(here) - (Int(there) - try other.offset())
}

// Only lines from earlier rounds have a vote, so the order of the lines within a round can't
// matter, and two lines can't vouch for each other.
pub fn vote_in_round(crossing: Crossing, other: Outcome, round: Size) -> Int? {
  if try other.round() < round { implied_offset(crossing, other) } else { none }
}

// Returns each line's outcome.
pub fn calibrate(lines: [Line], rules: Rules) -> List<Outcome> {
  var outcomes =
    lines.map(line => if line.is_trusted { Outcome.trusted } else { :unresolved(:no_chain) })
  var newly_settled = List<Size>()
  for index, line in lines {
    if line.is_trusted { newly_settled.push(index) }
  }

  var round: Size = 0
  while not newly_settled.is_empty() {
    round += 1
    candidates = neighbors(lines, newly_settled)
    newly_settled.clear()
    for index in candidates {
      if outcomes[index] is not :unresolved(_) { continue }
      outcome = decide(lines[index], outcomes, round, rules)
      outcomes[index] = outcome
      if outcome is :corrected(_, _) { newly_settled.push(index) }
    }
  }

  outcomes
}

// Only these lines have new evidence once the others are settled.
fn neighbors(lines: [Line], settled: [Size]) -> List<Size> {
  var found = Set<Size>()
  for index in settled {
    for crossing in lines[index].crossings { found.add(crossing.other) }
  }

  found.keys()
}

fn decide(line: Line, outcomes: [Outcome], round: Size, rules: Rules) -> Outcome {
  implied =
    line.crossings.filter_map(crossing => vote_in_round(crossing, outcomes[crossing.other], round))
  match rules.choose(implied) {
    :chosen(offset) => :corrected(offset, round)
    :undecided(doubt) => :unresolved(doubt)
  }
}
