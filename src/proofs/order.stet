// Why order changes nothing: two runs that both follow the rules agree, one round at a time.
part of calibration

// `moved` has the same lines, with the one at `index` now at `position[index]`. Each has the same
// places in any order, and each of those has the same crossings in any order.
spec fn is_reordering(lines: [Line], moved: [Line], position: [Size]) -> Bool {
  position.size == lines.size and every index, line in lines {
    moved.get(position[index]) is some(twin)
      and twin.is_trusted == line.is_trusted
      and any matched: List<Place> { are_matched(line, twin, matched, position) }
  }
}

// `matched` is the twin's places, in the order of the line's.
spec fn are_matched(line: Line, twin: Line, matched: [Place], position: [Size]) -> Bool {
  is_permutation(twin.places, matched)
    and matched.size == line.places.size
    and every index, place in line.places {
      is_permutation(
        twin.crossings_at(matched[index]),
        line.crossings_at(place).map(crossing => renumbered(crossing, position)),
      )
    }
}

spec fn renumbered(crossing: Crossing, position: [Size]) -> Crossing {
  Crossing { ..crossing, other: position.get(crossing.other) else crossing.other }
}

spec fn are_same_rules(first: Rules, second: Rules) -> Bool {
  first.tolerance == second.tolerance
    and first.min_votes == second.min_votes
    and (every offset in first.offsets { second.offsets.has(offset) })
    and (every offset in second.offsets { first.offsets.has(offset) })
}

// The campaign that had the number `campaign` now has `numbering[campaign]`. It has the same
// members, and each of those has the same crossings in any order.
spec fn are_same_campaigns(
  lines: [Line],
  moved: [Line],
  position: [Size],
  numbering: [Size],
) -> Bool {
  (every campaign, number in numbering {
    number < numbering.size
      and (every earlier in 0..campaign { numbering[earlier] != number })
      and is_permutation(
        campaigns.members_of(moved, number),
        campaigns.members_of(lines, campaign).map(index => moved_to(position, index)),
      )
  })
    and every index, line in lines {
      moved.get(moved_to(position, index)) is some(twin) and match line.campaign {
        none => twin.campaign is none
        some(campaign) => campaign < numbering.size
          and twin.campaign == numbering[campaign]
          and is_permutation(
            twin.crossings,
            line.crossings.map(crossing => renumbered(crossing, position)),
          )
      }
    }
}

spec fn moved_to(position: [Size], index: Int) -> Int {
  if position.get(index) is some(moved) { Int(moved) } else { index }
}

// The order of the lines, of their places and crossings, of the campaigns and of the offsets
// changes no outcome or decision.
pub proof fn order_changes_nothing(
  lines: [Line],
  rules: Rules,
  found: Calibration,
  moved: [Line],
  moved_rules: Rules,
  moved_found: Calibration,
  position: [Size],
  numbering: [Size],
  campaign_count: Size,
) {
  require are_placed(lines), are_placed(moved)
  require is_reordering(lines, moved, position), are_same_rules(rules, moved_rules)
  require numbering.size == campaign_count, are_same_campaigns(lines, moved, position, numbering)
  require found == calibrate(lines, rules, campaign_count)
  require moved_found == calibrate(moved, moved_rules, campaign_count)
  claim every index, outcome in found.outcomes { moved_found.outcomes[position[index]] == outcome }
  claim every campaign, decision in found.decisions {
    moved_found.decisions[numbering[campaign]] == decision
  }

  same_outcomes(Twins {
    first: Run { lines, rules, outcomes: found.outcomes, decisions: found.decisions },
    second: Run {
      lines: moved,
      rules: moved_rules,
      outcomes: moved_found.outcomes,
      decisions: moved_found.decisions,
    },
    position,
    numbering,
  })
}

spec data Run { lines: [Line], rules: Rules, outcomes: [Outcome], decisions: [Decision] }

// `position` and `numbering` say where the first run's lines and campaigns are in the second.
spec data Twins { first: Run, second: Run, position: [Size], numbering: [Size] }

spec fn Run.is_sound(self) -> Bool {
  follows_rules(@lines, @outcomes, @decisions, @rules, final_round)
}

spec fn Run.known(self, round: Int) -> [Int?] { known_before(@outcomes, round) }

spec fn Twins.are_reordered(self) -> Bool {
  are_placed(@first.lines)
    and is_reordering(@first.lines, @second.lines, @position)
    and are_same_campaigns(@first.lines, @second.lines, @position, @numbering)
    and are_same_rules(@first.rules, @second.rules)
    and @first.decisions.size == @numbering.size
    and @second.decisions.size == @numbering.size
    and @first.outcomes.size == @first.lines.size
    and @second.outcomes.size == @second.lines.size
}

spec fn Twins.lines_agree_before(self, round: Int) -> Bool {
  every index, outcome in @first.outcomes {
    @position.get(index) is some(moved)
      and @second.outcomes.get(moved) is some(twin)
      and offset_before(twin, round) == offset_before(outcome, round)
  }
}

spec fn chosen_before(decision: Decision, round: Int) -> Int? {
  if decision is :chosen(offset, taken) and taken < round { offset } else { none }
}

spec fn Twins.campaigns_agree_before(self, round: Int) -> Bool {
  every campaign, decision in @first.decisions {
    @numbering.get(campaign) is some(number)
      and @second.decisions.get(number) is some(twin)
      and chosen_before(twin, round) == chosen_before(decision, round)
  }
}

spec fn are_alike(
  rules: Rules,
  cast: [List<Int>],
  twin_rules: Rules,
  twin_cast: [List<Int>],
) -> Bool {
  (every offset in rules.offsets {
    rules.wins(cast, offset) == twin_rules.wins(twin_cast, offset)
  })
    and rules.has_winner(cast) == twin_rules.has_winner(twin_cast)
    and every doubt: Doubt {
      rules.leaves_doubt(cast, doubt) == twin_rules.leaves_doubt(twin_cast, doubt)
    }
}

// `matched` is `twin_cast` with its places in the order of `cast`.
proof fn same_tally(
  rules: Rules,
  cast: [List<Int>],
  twin_rules: Rules,
  twin_cast: [List<Int>],
  matched: [List<Int>],
) {
  require are_same_rules(rules, twin_rules), is_permutation(twin_cast, matched)
  require matched.size == cast.size,
    every index, implied in cast { is_permutation(matched[index], implied) }
  claim are_alike(rules, cast, twin_rules, twin_cast)

  prove every index, implied in cast { matched[index].size == implied.size }
  prove vote.turnout(cast) == vote.turnout(matched)
  prove vote.turnout(matched) == vote.turnout(twin_cast)
  prove every offset in rules.offsets {
    rules.votes_for(cast, offset) == twin_rules.votes_for(twin_cast, offset)
  } by {
    prove every index, implied in cast {
      rules.is_supported(implied, offset) == twin_rules.is_supported(matched[index], offset)
    }

    prove rules.votes_for(cast, offset) == twin_rules.votes_for(matched, offset)
  }
}

proof fn moved_votes(
  listed: [Crossing],
  twin: [Crossing],
  position: [Size],
  known: [Int?],
  twin_known: [Int?],
) {
  require is_permutation(twin, listed.map(crossing => renumbered(crossing, position)))
  require every crossing in listed {
    ballot(renumbered(crossing, position), twin_known) == ballot(crossing, known)
  }

  claim is_permutation(usable(twin, twin_known), usable(listed, known))

  moved = listed.map(crossing => renumbered(crossing, position))
  same_results(
    listed,
    crossing => ballot(crossing, known),
    twin,
    moved,
    crossing => ballot(crossing, twin_known),
  )
}

// std has lemmas on reordering a `filter` or a `map`, but not a `filter_map`.
proof fn filter_map_in_steps<T: Exact>(items: [T], f: fn(T) -> Int?) {
  claim items.filter_map(f)
    == items.map(f).filter(value => value is not none).map(value => value else 0)

  if items.size > 0 { filter_map_in_steps(items[..items.size - 1], f) }
}

// `matched` is `twins` in the order of `items`, and each gives the same result as its item.
proof fn same_results<T: Exact>(
  items: [T],
  f: fn(T) -> Int?,
  twins: [T],
  matched: [T],
  g: fn(T) -> Int?,
) {
  require is_permutation(twins, matched), matched.size == items.size
  require every at, item in items { g(matched[at]) == f(item) }
  claim is_permutation(twins.filter_map(g), items.filter_map(f))

  prove matched.map(g) == items.map(f)

  filter_map_in_steps(items, f)

  // Both sides are then the same filter and map, of lists that are permutations of each other.
  filter_map_in_steps(twins, g)
}

proof fn alike_in_round(twins: Twins, round: Int, index: Int) {
  spec first = twins.first
  spec second = twins.second
  spec position = twins.position

  require twins.are_reordered(), twins.lines_agree_before(round), 0 <= index < first.lines.size

  claim are_alike(
    first.rules,
    votes(first.lines[index], first.known(round)),
    second.rules,
    votes(second.lines[position[index]], second.known(round)),
  )

  (line, twin) = (first.lines[index], second.lines[position[index]])
  (known, twin_known) = (first.known(round), second.known(round))

  prove every matched: List<Place> {
    if are_matched(line, twin, matched, position) {
      are_alike(first.rules, votes(line, known), second.rules, votes(twin, twin_known))
    }
  } by {
    cast = matched.map(place => usable(twin.crossings_at(place), twin_known))
    matched_votes(line, twin, matched, position, known, twin_known)
    same_tally(first.rules, votes(line, known), second.rules, votes(twin, twin_known), cast)
  }
}

spec fn are_same_ballots(line: Line, position: [Size], known: [Int?], twin_known: [Int?]) -> Bool {
  every crossing in line.crossings {
    ballot(renumbered(crossing, position), twin_known) == ballot(crossing, known)
  }
}

proof fn matched_votes(
  line: Line,
  twin: Line,
  matched: [Place],
  position: [Size],
  known: [Int?],
  twin_known: [Int?],
) {
  spec cast = matched.map(place => usable(twin.crossings_at(place), twin_known))

  require are_matched(line, twin, matched, position),
    are_same_ballots(line, position, known, twin_known)

  claim is_permutation(votes(twin, twin_known), cast)
  claim every at, implied in votes(line, known) { is_permutation(cast[at], implied) }

  prove every at, implied in votes(line, known) { is_permutation(cast[at], implied) } by {
    listed = line.crossings_at(line.places[at])
    moved_votes(listed, twin.crossings_at(matched[at]), position, known, twin_known)
  }
}

// `matched` is `twin_cast` with its places in the order of `cast`.
proof fn same_median_by_place(cast: [List<Int>], twin_cast: [List<Int>], matched: [List<Int>]) {
  require is_permutation(twin_cast, matched)
  require matched.size == cast.size,
    every index, implied in cast { is_permutation(matched[index], implied) }
  claim median_by_place(twin_cast) == median_by_place(cast)

  prove every index, implied in cast {
    median.median_of(matched[index]) == median.median_of(implied)
  } by {
    median.order_is_ignored(matched[index], implied)
  }

  same_results(
    cast,
    implied => median.median_of(implied),
    twin_cast,
    matched,
    implied => median.median_of(implied),
  )
}

proof fn same_estimate(twins: Twins, round: Int, index: Int) {
  spec first = twins.first
  spec second = twins.second
  spec position = twins.position

  require twins.are_reordered(), twins.lines_agree_before(round), 0 <= index < first.lines.size

  claim estimate_of(second.lines, position[index], second.known(round))
    == estimate_of(first.lines, index, first.known(round))

  (line, twin) = (first.lines[index], second.lines[position[index]])
  known = known_outside(first.lines, line.campaign, first.known(round))
  twin_known = known_outside(second.lines, twin.campaign, second.known(round))

  prove every matched: List<Place> {
    if are_matched(line, twin, matched, position) {
      median_by_place(votes(twin, twin_known)) == median_by_place(votes(line, known))
    }
  } by {
    cast = matched.map(place => usable(twin.crossings_at(place), twin_known))
    matched_votes(line, twin, matched, position, known, twin_known)
    same_median_by_place(votes(line, known), votes(twin, twin_known), cast)
  }
}

proof fn same_chain(twins: Twins, round: Int, index: Int) {
  spec line = twins.first.lines[index]
  spec twin = twins.second.lines[twins.position[index]]

  require twins.are_reordered(),
    twins.lines_agree_before(round),
    0 <= index < twins.first.lines.size

  claim if line.campaign is not none {
    has_chain(twin, twins.second.known(round)) == has_chain(line, twins.first.known(round))
  }

  if line.campaign is none { return }
  (known, twin_known) = (twins.first.known(round), twins.second.known(round))
  prove are_same_ballots(line, twins.position, known, twin_known)
}

spec fn fit_alike(rules: Rules, cast: [Int], twin_rules: Rules, twin_cast: [Int]) -> Bool {
  (every offset in rules.offsets {
    rules.is_only_fit(cast, offset) == twin_rules.is_only_fit(twin_cast, offset)
  })
    and rules.has_only_fit(cast) == twin_rules.has_only_fit(twin_cast)
    and every doubt: Doubt {
      rules.leaves_campaign_doubt(cast, doubt) == twin_rules.leaves_campaign_doubt(twin_cast, doubt)
    }
}

proof fn same_fit(rules: Rules, cast: [Int], twin_rules: Rules, twin_cast: [Int]) {
  require are_same_rules(rules, twin_rules)
  require cast.size == twin_cast.size, median.middle_of(cast) == median.middle_of(twin_cast)
  claim fit_alike(rules, cast, twin_rules, twin_cast)
}

proof fn campaigns_alike_in_round(twins: Twins, round: Int, campaign: Int) {
  spec first = twins.first
  spec second = twins.second
  spec cast = campaigns.votes(first.lines, campaign, first.known(round))
  spec twin_cast = campaigns.votes(second.lines, twins.numbering[campaign], second.known(round))

  require twins.are_reordered(),
    twins.lines_agree_before(round),
    0 <= campaign < twins.numbering.size

  claim fit_alike(first.rules, cast, second.rules, twin_cast)

  members = campaigns.members_of(first.lines, campaign)
  twin_members = campaigns.members_of(second.lines, twins.numbering[campaign])
  moved = members.map(index => moved_to(twins.position, index))
  (known, twin_known) = (first.known(round), second.known(round))
  prove every at, index in members {
    estimate_of(second.lines, moved[at], twin_known) == estimate_of(first.lines, index, known)
  } by {
    same_estimate(twins, round, index)
  }

  same_results(
    members,
    index => estimate_of(first.lines, index, known),
    twin_members,
    moved,
    index => estimate_of(second.lines, index, twin_known),
  )
  median.order_is_ignored(twin_cast, cast)
  same_fit(first.rules, cast, second.rules, twin_cast)
}

proof fn campaigns_agree_next(twins: Twins, round: Int) {
  require twins.are_reordered(),
    twins.first.is_sound(),
    twins.second.is_sound(),
    0 <= round < final_round
  require twins.lines_agree_before(round), twins.campaigns_agree_before(round)
  claim twins.campaigns_agree_before(round + 1)

  prove every campaign, decision in twins.first.decisions {
    chosen_before(twins.second.decisions[twins.numbering[campaign]], round + 1)
      == chosen_before(decision, round + 1)
  } by {
    campaigns_alike_in_round(twins, round, campaign)
  }
}

// A member is settled by the end of a round if it was before, or else has a chain and an offset.
proof fn member_step(run: Run, round: Int, index: Int, campaign: Size) {
  require run.is_sound(), 0 <= round < final_round, 0 <= index < run.lines.size
  require run.lines[index].campaign == campaign, campaign < run.decisions.size
  claim offset_before(run.outcomes[index], round + 1)
    == (offset_before(run.outcomes[index], round)
      else if has_chain(run.lines[index], run.known(round)) {
        chosen_before(run.decisions[campaign], round + 1)
      } else {
        none
      })
}

proof fn line_agrees_next(twins: Twins, round: Int, index: Int) {
  require twins.are_reordered(),
    twins.first.is_sound(),
    twins.second.is_sound(),
    0 <= round < final_round
  require twins.lines_agree_before(round),
    twins.campaigns_agree_before(round + 1),
    0 <= index < twins.first.lines.size
  claim offset_before(twins.second.outcomes[twins.position[index]], round + 1)
    == offset_before(twins.first.outcomes[index], round + 1)

  if twins.first.lines[index].campaign is some(campaign) {
    same_chain(twins, round, index)
    member_step(twins.first, round, index, campaign)
    member_step(twins.second, round, twins.position[index], twins.numbering[campaign])
  } else {
    alike_in_round(twins, round, index)
  }
}

proof fn agree_up_to(twins: Twins, round: Int) {
  require twins.are_reordered(),
    twins.first.is_sound(),
    twins.second.is_sound(),
    0 <= round <= final_round
  claim twins.lines_agree_before(round) and twins.campaigns_agree_before(round)
  decreases round

  if round == 0 { return }
  agree_up_to(twins, round - 1)
  campaigns_agree_next(twins, round - 1)
  prove every index, outcome in twins.first.outcomes {
    offset_before(twins.second.outcomes[twins.position[index]], round)
      == offset_before(outcome, round)
  } by {
    line_agrees_next(twins, round - 1, index)
  }
}

proof fn same_decision(twins: Twins, campaign: Int) {
  require twins.are_reordered(),
    twins.first.is_sound(),
    twins.second.is_sound(),
    0 <= campaign < twins.numbering.size
  claim twins.second.decisions[twins.numbering[campaign]] == twins.first.decisions[campaign]

  agree_up_to(twins, final_round)
  campaigns_alike_in_round(twins, final_round, campaign)
  if twins.first.decisions[campaign] is :chosen(_, round) {
    agree_up_to(twins, round)
    agree_up_to(twins, round + 1)
  }
}

proof fn same_outcome(twins: Twins, index: Int) {
  require twins.are_reordered(),
    twins.first.is_sound(),
    twins.second.is_sound(),
    0 <= index < twins.first.lines.size
  claim twins.second.outcomes[twins.position[index]] == twins.first.outcomes[index]

  if twins.first.outcomes[index] is :corrected(_, round) {
    agree_up_to(twins, round)
    agree_up_to(twins, round + 1)
  } else if twins.first.lines[index].campaign is some(campaign) {
    same_chain(twins, final_round, index)
    same_decision(twins, campaign)
  } else {
    alike_in_round(twins, final_round, index)
  }
}

proof fn same_outcomes(twins: Twins) {
  require twins.are_reordered(), twins.first.is_sound(), twins.second.is_sound()
  claim every index, outcome in twins.first.outcomes {
    twins.second.outcomes[twins.position[index]] == outcome
  } by {
    same_outcome(twins, index)
  }

  claim every campaign, decision in twins.first.decisions {
    twins.second.decisions[twins.numbering[campaign]] == decision
  } by {
    same_decision(twins, campaign)
  }
}
