// Why `calibrate` follows the votes, though only some lines vote in each round.
part of calibration

// What a vote in this round comes to.
spec fn is_result(outcome: Outcome, cast: [List<Int>], round: Int, rules: Rules) -> Bool {
  match outcome {
    :trusted => false
    :corrected(offset, settled) =>
      settled == round and rules.offsets.has(offset) and rules.wins(cast, offset)
    :unresolved(doubt) => rules.leaves_doubt(cast, doubt)
  }
}

// The unresolved candidates have voted, and no other outcome has changed.
spec fn have_voted(
  lines: [Line],
  before: [Outcome],
  now: [Outcome],
  candidates: [Size],
  round: Int,
  rules: Rules,
) -> Bool {
  now.size == before.size and every index, outcome in now {
    if candidates.has(index) and before[index] is :unresolved(_) {
      index < lines.size
        and is_result(outcome, votes(lines[index], known_before(before, round)), round, rules)
    } else {
      outcome == before[index]
    }
  }
}

// No line was settled after this round, and `listed` has all that were settled in it.
spec fn lists_round(listed: [Size], outcomes: [Outcome], round: Int) -> Bool {
  every index, outcome in outcomes {
    if outcome.round() is some(settled) {
      settled < round or (settled == round and listed.has(index))
    }
  }
}

// The lines that aren't candidates have the same votes as in the round before.
spec fn is_news_covered(
  lines: [Line],
  outcomes: [Outcome],
  candidates: [Size],
  round: Int,
) -> Bool {
  every index, line in lines {
    candidates.has(index)
      or votes(line, known_before(outcomes, round))
        == votes(line, known_before(outcomes, round - 1))
  }
}

proof fn same_votes(line: Line, first: [Int?], second: [Int?]) {
  require every crossing in line.crossings {
    first.get(crossing.other) == second.get(crossing.other)
  }

  claim votes(line, first) == votes(line, second)

  prove every place in line.places {
    usable(line.crossings_at(place), first) == usable(line.crossings_at(place), second)
  } by {
    prove every crossing in line.crossings_at(place) {
      ballot(crossing, first) == ballot(crossing, second)
    }
  }
}

proof fn others_have_no_news(
  lines: [Line],
  outcomes: [Outcome],
  settled: [Size],
  candidates: [Size],
  round: Int,
) {
  require outcomes.size == lines.size, lists_round(settled, outcomes, round - 1)
  require every index in settled {
    index < lines.size
      and every crossing in lines[index].crossings { candidates.has(crossing.other) }
  }

  claim if are_linked(lines) { is_news_covered(lines, outcomes, candidates, round) }

  if not are_linked(lines) { return }
  (now, earlier) = (known_before(outcomes, round), known_before(outcomes, round - 1))
  prove every index, line in lines {
    if not candidates.has(index) { votes(line, now) == votes(line, earlier) }
  } by {
    // Had it crossed a newly settled line, that one would list it too, and it would be a candidate.
    prove every crossing in line.crossings { not settled.has(crossing.other) }
    same_votes(line, now, earlier)
  }
}

proof fn next_round(
  lines: [Line],
  before: [Outcome],
  now: [Outcome],
  candidates: [Size],
  rules: Rules,
  round: Int,
) {
  require round > 0, have_voted(lines, before, now, candidates, round, rules)
  claim if all_follow_votes(lines, before, rules, round - 1)
      and is_news_covered(lines, before, candidates, round) {
    all_follow_votes(lines, now, rules, round)
  }

  prove every earlier in 0..=round { known_before(now, earlier) == known_before(before, earlier) }
}

proof fn last_round_is_final(lines: [Line], outcomes: [Outcome], rules: Rules, round: Size) {
  require lists_round([], outcomes, round)
  claim if all_follow_votes(lines, outcomes, rules, round) {
    all_follow_votes(lines, outcomes, rules, final_round)
  }

  prove every later in round..=final_round {
    known_before(outcomes, later) == known_before(outcomes, round)
  }
}

// The rest shows that two runs which both follow the votes agree, one round at a time.
spec data Run { lines: [Line], rules: Rules, outcomes: [Outcome] }

spec fn are_twins(first: Run, second: Run, position: [Size]) -> Bool {
  are_linked(first.lines)
    and is_reordering(first.lines, second.lines, position)
    and are_same_rules(first.rules, second.rules)
    and all_follow_votes(first.lines, first.outcomes, first.rules, final_round)
    and all_follow_votes(second.lines, second.outcomes, second.rules, final_round)
}

spec fn agree_before(first: Run, second: Run, position: [Size], round: Int) -> Bool {
  every index, outcome in first.outcomes {
    position.get(index) is some(moved)
      and second.outcomes.get(moved) is some(twin)
      and offset_before(twin, round) == offset_before(outcome, round)
  }
}

spec fn are_alike(
  rules: Rules,
  cast: [List<Int>],
  twin_rules: Rules,
  twin_cast: [List<Int>],
) -> Bool {
  (every offset in rules.offsets {
    rules.wins(cast, offset) == twin_rules.wins(twin_cast, offset)
  })
    and rules.has_winner(cast) == twin_rules.has_winner(twin_cast)
    and every doubt: Doubt {
      rules.leaves_doubt(cast, doubt) == twin_rules.leaves_doubt(twin_cast, doubt)
    }
}

// `matched` is `twin_cast` with its places in the order of `cast`.
proof fn same_tally(
  rules: Rules,
  cast: [List<Int>],
  twin_rules: Rules,
  twin_cast: [List<Int>],
  matched: [List<Int>],
) {
  require are_same_rules(rules, twin_rules), is_permutation(twin_cast, matched)
  require matched.size == cast.size,
    every index, implied in cast { is_permutation(matched[index], implied) }
  claim are_alike(rules, cast, twin_rules, twin_cast)

  prove every index, implied in cast { matched[index].size == implied.size }
  prove vote.turnout(cast) == vote.turnout(matched)
  prove vote.turnout(matched) == vote.turnout(twin_cast)
  prove every offset in rules.offsets {
    rules.votes_for(cast, offset) == twin_rules.votes_for(twin_cast, offset)
  } by {
    prove every index, implied in cast {
      rules.is_supported(implied, offset) == twin_rules.is_supported(matched[index], offset)
    }

    prove rules.votes_for(cast, offset) == twin_rules.votes_for(matched, offset)
  }
}

proof fn moved_votes(
  listed: [Crossing],
  twin: [Crossing],
  position: [Size],
  known: [Int?],
  twin_known: [Int?],
) {
  require is_permutation(twin, listed.map(crossing => renumbered(crossing, position)))
  require every crossing in listed {
    ballot(renumbered(crossing, position), twin_known) == ballot(crossing, known)
  }

  claim is_permutation(usable(twin, twin_known), usable(listed, known))

  moved = listed.map(crossing => renumbered(crossing, position))
  prove ballots(moved, twin_known) == ballots(listed, known)
  votes_are_cast_ballots(listed, known)
}

spec fn ballots(listed: [Crossing], known: [Int?]) -> [Int?] {
  listed.map(crossing => ballot(crossing, known))
}

// std has lemmas on reordering a `filter` or a `map`, but not a `filter_map`.
proof fn votes_are_cast_ballots(listed: [Crossing], known: [Int?]) {
  claim usable(listed, known)
    == ballots(listed, known).filter(cast => cast is not none).map(cast => cast else 0)
}

proof fn alike_in_round(first: Run, second: Run, position: [Size], round: Int, index: Int) {
  require are_twins(first, second, position),
    agree_before(first, second, position, round),
    0 <= index < first.lines.size
  claim are_alike(
    first.rules,
    votes(first.lines[index], known_before(first.outcomes, round)),
    second.rules,
    votes(second.lines[position[index]], known_before(second.outcomes, round)),
  )

  (line, twin) = (first.lines[index], second.lines[position[index]])
  (known, twin_known) = (known_before(first.outcomes, round), known_before(second.outcomes, round))

  prove every matched: List<Place> {
    if are_matched(line, twin, matched, position) {
      are_alike(first.rules, votes(line, known), second.rules, votes(twin, twin_known))
    }
  } by {
    cast = matched.map(place => usable(twin.crossings_at(place), twin_known))
    prove every at, implied in votes(line, known) { is_permutation(cast[at], implied) } by {
      listed = line.crossings_at(line.places[at])
      moved_votes(listed, twin.crossings_at(matched[at]), position, known, twin_known)
    }

    same_tally(first.rules, votes(line, known), second.rules, votes(twin, twin_known), cast)
  }
}

proof fn agree_up_to(first: Run, second: Run, position: [Size], round: Int) {
  require are_twins(first, second, position), 0 <= round <= final_round
  claim agree_before(first, second, position, round)
  decreases round

  if round == 0 { return }
  agree_up_to(first, second, position, round - 1)
  prove every index, outcome in first.outcomes {
    offset_before(second.outcomes[position[index]], round) == offset_before(outcome, round)
  } by {
    alike_in_round(first, second, position, round - 1, index)
  }
}

proof fn same_outcomes(first: Run, second: Run, position: [Size]) {
  require are_twins(first, second, position)
  claim every index, outcome in first.outcomes { second.outcomes[position[index]] == outcome }

  prove every index, outcome in first.outcomes { second.outcomes[position[index]] == outcome } by {
    alike_in_round(first, second, position, final_round, index)
    if outcome is :corrected(_, round) {
      agree_up_to(first, second, position, round)
      agree_up_to(first, second, position, round + 1)
    }
  }
}
