// Why `calibrate` follows the votes, though only some lines vote in each round.
part of calibration

// What a vote in this round comes to.
spec fn is_result(outcome: Outcome, cast: [List<Int>], round: Int, rules: Rules) -> Bool {
  match outcome {
    :trusted => false
    :corrected(offset, settled) =>
      settled == round and rules.offsets.has(offset) and rules.wins(cast, offset)
    :unresolved(doubt) => rules.leaves_doubt(cast, doubt)
  }
}

proof fn winner_is_vouched_for(line: Line, outcomes: [Outcome], round: Int, rules: Rules) {
  spec known = known_before(outcomes, round)
  claim every offset in rules.offsets {
    if rules.wins(votes(line, known), offset) {
      any crossing in line.crossings { vouches(crossing, outcomes, offset, round, rules.tolerance) }
    }
  } by {
    prove any place in line.places {
      rules.is_supported(usable(line.crossings_at(place), known), offset)
    }
  }
}

proof fn chain_has_voter(lines: [Line], index: Int, known: [Int?]) {
  spec line = lines[index]

  require are_placed(lines), 0 <= index < lines.size

  claim has_chain(line, known) == (vote.turnout(votes(line, known)) > 0)
}

// The line has voted, or followed its campaign.
spec fn is_decided(
  line: Line,
  outcome: Outcome,
  decisions: [Decision],
  known: [Int?],
  round: Int,
  rules: Rules,
) -> Bool {
  match line.campaign {
    none => is_result(outcome, votes(line, known), round, rules)
    some(campaign) => decisions.get(campaign) is some(decision)
      and campaigns.is_followed(outcome, decision, vote.turnout(votes(line, known)) > 0, round)
  }
}

// The unresolved candidates have voted, and no other outcome has changed.
spec fn have_voted(
  lines: [Line],
  before: [Outcome],
  now: [Outcome],
  decisions: [Decision],
  candidates: [Size],
  round: Int,
  rules: Rules,
) -> Bool {
  now.size == before.size and every index, outcome in now {
    if candidates.has(index) and before[index] is :unresolved(_) {
      lines.get(index) is some(line)
        and is_decided(line, outcome, decisions, known_before(before, round), round, rules)
    } else {
      outcome == before[index]
    }
  }
}

// No line was settled after this round, and `listed` has just those that were settled in it.
spec fn lists_round(listed: [Size], outcomes: [Outcome], round: Int) -> Bool {
  every index, outcome in outcomes {
    listed.has(index) == (outcome.round() == round)
      and if outcome.round() is some(settled) { settled <= round }
  }
}

// The lines that aren't candidates have the same votes as in the round before.
spec fn is_news_covered(
  lines: [Line],
  outcomes: [Outcome],
  candidates: [Size],
  round: Int,
) -> Bool {
  every index, line in lines {
    candidates.has(index)
      or sees_the_same(line, known_before(outcomes, round), known_before(outcomes, round - 1))
  }
}

spec fn sees_the_same(line: Line, first: [Int?], second: [Int?]) -> Bool {
  votes(line, first) == votes(line, second) and has_chain(line, first) == has_chain(line, second)
}

proof fn same_votes(line: Line, first: [Int?], second: [Int?]) {
  require every crossing in line.crossings {
    first.get(crossing.other) == second.get(crossing.other)
  }

  claim votes(line, first) == votes(line, second)

  prove every place in line.places {
    usable(line.crossings_at(place), first) == usable(line.crossings_at(place), second)
  } by {
    prove every crossing in line.crossings_at(place) {
      ballot(crossing, first) == ballot(crossing, second)
    }
  }
}

proof fn others_have_no_news(
  lines: [Line],
  outcomes: [Outcome],
  settled: [Size],
  candidates: [Size],
  round: Int,
) {
  require outcomes.size == lines.size, lists_round(settled, outcomes, round - 1)
  require every index, line in lines {
    every place in line.places {
      if settled.has(place.other) { candidates.has(index) }
    }
  }

  claim if are_placed(lines) { is_news_covered(lines, outcomes, candidates, round) }

  if not are_placed(lines) { return }
  (now, earlier) = (known_before(outcomes, round), known_before(outcomes, round - 1))
  prove every index, line in lines {
    if not candidates.has(index) { sees_the_same(line, now, earlier) }
  } by {
    // Had it crossed a newly settled line, it would have a place with that one, and be a candidate.
    prove every crossing in line.crossings { not settled.has(crossing.other) }

    same_votes(line, now, earlier)
  }
}

proof fn next_round(
  lines: [Line],
  before: [Outcome],
  now: [Outcome],
  decisions: [Decision],
  candidates: [Size],
  rules: Rules,
  round: Int,
) {
  require round > 0, have_voted(lines, before, now, decisions, candidates, round, rules)
  claim if all_follow_votes(lines, before, rules, round - 1)
      and is_news_covered(lines, before, candidates, round) {
    all_follow_votes(lines, now, rules, round)
  }

  prove every earlier in 0..=round { known_before(now, earlier) == known_before(before, earlier) }
}

proof fn no_estimate(lines: [Line], index: Int, known: [Int?]) {
  require every offset in known { offset is none }
  claim estimate_of(lines, index, known) is none
}

proof fn nothing_is_known_at_first(lines: [Line], outcomes: [Outcome], poll: Poll, rules: Rules) {
  require poll.is_for(lines), outcomes.size == lines.size
  require every decision in poll.decisions { decision is :undecided(:no_chain) }
  claim campaigns.all_follow_votes(lines, outcomes, poll.decisions, rules, 0)

  known = known_before(outcomes, 0)
  prove every index in 0..lines.size { estimate_of(lines, index, known) is none } by {
    no_estimate(lines, index, known)
  }
}

// A campaign's decision is new only if it was undecided, and then its members are candidates.
spec fn are_changes_covered(
  lines: [Line],
  before: [Decision],
  now: [Decision],
  candidates: [Size],
  round: Int,
) -> Bool {
  now.size == before.size and every index, line in lines {
    if line.campaign is some(campaign)
        and campaign < now.size
        and now[campaign] != before[campaign] {
      before[campaign] is :undecided(_)
        and candidates.has(index)
        and if now[campaign] is :chosen(_, taken) { taken == round }
    }
  }
}

proof fn poll_is_right(
  lines: [Line],
  outcomes: [Outcome],
  ledger: Ledger,
  before: Poll,
  now: Poll,
  candidates: [Size],
  rules: Rules,
  round: Int,
) {
  spec known = known_before(outcomes, round)

  require round > 0, before.is_for(lines), campaigns.are_listed(before.decisions, rules)
  require ledger.is_exact(lines, known, rules)
  require now.is_decided(before, ledger, now.members.size, candidates, round, rules)

  claim now.is_for(lines) and campaigns.are_listed(now.decisions, rules)
  claim are_changes_covered(lines, before.decisions, now.decisions, candidates, round)
  claim if campaigns.all_follow_votes(lines, outcomes, before.decisions, rules, round - 1) {
    campaigns.all_follow_votes(lines, outcomes, now.decisions, rules, round)
  }

  prove every index, line in lines {
    if line.campaign is some(campaign) { campaigns.members_of(lines, campaign).has(index) }
  }

  // What the Ledger gives a campaign is what a fresh count would.
  prove every campaign, voters in before.members {
    ledger.estimates_of(voters) == campaigns.votes(lines, campaign, known)
  }
}

proof fn members_keep_up(
  lines: [Line],
  before: [Outcome],
  now: [Outcome],
  earlier: [Decision],
  decisions: [Decision],
  candidates: [Size],
  rules: Rules,
  round: Int,
) {
  require round > 0, have_voted(lines, before, now, decisions, candidates, round, rules)
  require are_changes_covered(lines, earlier, decisions, candidates, round)
  claim every past in 0..=round { known_before(now, past) == known_before(before, past) }
  claim if are_placed(lines)
      and campaigns.all_members_follow(lines, before, earlier, round - 1)
      and is_news_covered(lines, before, candidates, round)
      and (every decision in decisions {
        if decision is :chosen(_, taken) { taken <= round }
      }) {
    campaigns.all_members_follow(lines, now, decisions, round)
  }

  if not are_placed(lines) { return }
  known = known_before(before, round)
  prove every index, line in lines {
    has_chain(line, known) == (vote.turnout(votes(line, known)) > 0)
  } by {
    chain_has_voter(lines, index, known)
  }

  // A chain is never lost, so a member that had none in the last round never had one.
  prove every line in lines {
    every past in 0..round {
      if has_chain(line, known_before(before, past)) {
        has_chain(line, known_before(before, round - 1))
      }
    }
  }
}

proof fn last_round_is_final(
  lines: [Line],
  outcomes: [Outcome],
  decisions: [Decision],
  rules: Rules,
  round: Size,
) {
  require lists_round([], outcomes, round)
  claim if follows_rules(lines, outcomes, decisions, rules, round) {
    follows_rules(lines, outcomes, decisions, rules, final_round)
  }

  prove every later in round..=final_round {
    known_before(outcomes, later) == known_before(outcomes, round)
  }
}
