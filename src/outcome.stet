// What the rounds have made of a line.
import ./vote { Doubt, Offset }

// A line that's trusted or corrected is called settled.
pub type Outcome = trusted | corrected(offset: Offset, round: Size) | unresolved(Doubt)

// What to take off the line's delays.
pub fn Outcome.offset(self) -> Offset? {
  match self {
    :trusted => 0
    :corrected(offset, _) => offset
    :unresolved(_) => none
  }
}

// The round in which the line was settled.
pub fn Outcome.round(self) -> Size? {
  match self {
    :trusted => 0
    :corrected(_, round) => round
    :unresolved(_) => none
  }
}

// This is later than any round that a Size can hold, so every settled line has a vote in it.
pub const final_round = 1 << 57

// Each line's offset if it was settled before the round, and otherwise none.
pub spec fn known_before(outcomes: [Outcome], round: Int) -> [Int?] {
  outcomes.map(outcome => offset_before(outcome, round))
}

pub spec fn offset_before(outcome: Outcome, round: Int) -> Int? {
  match outcome {
    :trusted if 0 < round => 0
    :corrected(offset, settled) if settled < round => offset
    else => none
  }
}
