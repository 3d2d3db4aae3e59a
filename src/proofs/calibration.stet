// Why `calibrate` follows the votes, though only some lines vote in each round.
part of calibration

// What a vote in this round comes to.
spec fn is_result(outcome: Outcome, cast: [Int], round: Int, rules: Rules) -> Bool {
  match outcome {
    :trusted => false
    :corrected(offset, settled) =>
      settled == round and rules.offsets.has(offset) and rules.wins(cast, offset)
    :unresolved(doubt) => rules.leaves_doubt(cast, doubt)
  }
}

// The unresolved candidates have voted, and no other outcome has changed.
spec fn have_voted(
  lines: [Line],
  before: [Outcome],
  now: [Outcome],
  candidates: [Size],
  round: Int,
  rules: Rules,
) -> Bool {
  now.size == before.size and every index, outcome in now {
    if candidates.has(index) and before[index] is :unresolved(_) {
      index < lines.size
        and is_result(outcome, votes(lines[index], known_before(before, round)), round, rules)
    } else {
      outcome == before[index]
    }
  }
}

// No line was settled after this round, and `listed` has all that were settled in it.
spec fn lists_round(listed: [Size], outcomes: [Outcome], round: Int) -> Bool {
  every index, outcome in outcomes {
    if outcome.round() is some(settled) {
      settled < round or (settled == round and listed.has(index))
    }
  }
}

// The lines that aren't candidates have the same votes as in the round before.
spec fn is_news_covered(
  lines: [Line],
  outcomes: [Outcome],
  candidates: [Size],
  round: Int,
) -> Bool {
  every index, line in lines {
    candidates.has(index)
      or votes(line, known_before(outcomes, round))
        == votes(line, known_before(outcomes, round - 1))
  }
}

proof fn first_round(lines: [Line], outcomes: [Outcome], rules: Rules) {
  require outcomes.size == lines.size
  require every index, line in lines {
    outcomes[index] == if line.is_trusted { Outcome.trusted } else { :unresolved(:no_chain) }
  }

  claim all_follow_votes(lines, outcomes, rules, 0)

  prove every line in lines { votes(line, known_before(outcomes, 0)).size == 0 }
}

proof fn same_votes(line: Line, first: [Int?], second: [Int?]) {
  require every crossing in line.crossings {
    first.get(crossing.other) == second.get(crossing.other)
  }

  claim votes(line, first) == votes(line, second)
}

proof fn others_have_no_news(
  lines: [Line],
  outcomes: [Outcome],
  settled: [Size],
  candidates: [Size],
  round: Int,
) {
  require outcomes.size == lines.size, lists_round(settled, outcomes, round - 1)
  require every index in settled {
    index < lines.size
      and every crossing in lines[index].crossings { candidates.has(crossing.other) }
  }

  claim if are_linked(lines) { is_news_covered(lines, outcomes, candidates, round) }

  if not are_linked(lines) { return }
  (now, earlier) = (known_before(outcomes, round), known_before(outcomes, round - 1))
  prove every index, line in lines {
    if not candidates.has(index) { votes(line, now) == votes(line, earlier) }
  } by {
    prove every crossing in line.crossings { not settled.has(crossing.other) }
    same_votes(line, now, earlier)
  }
}

proof fn next_round(
  lines: [Line],
  before: [Outcome],
  now: [Outcome],
  candidates: [Size],
  rules: Rules,
  round: Int,
) {
  require round > 0, have_voted(lines, before, now, candidates, round, rules)
  claim if all_follow_votes(lines, before, rules, round - 1)
      and is_news_covered(lines, before, candidates, round) {
    all_follow_votes(lines, now, rules, round)
  }

  prove every earlier in 0..=round { known_before(now, earlier) == known_before(before, earlier) }
}

proof fn last_round_is_final(lines: [Line], outcomes: [Outcome], rules: Rules, round: Size) {
  require lists_round([], outcomes, round)
  claim if all_follow_votes(lines, outcomes, rules, round) {
    all_follow_votes(lines, outcomes, rules, final_round)
  }

  prove every later in round..=final_round {
    known_before(outcomes, later) == known_before(outcomes, round)
  }
}
