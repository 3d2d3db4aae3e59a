// Spreads trust outward from the trusted lines, one round of votes at a time.
part proofs/calibration, proofs/order

import ./ballots { ballot, estimate_of, has_chain, known_outside, median_by_place, usable, votes }
import ./campaigns { Decision, Poll }
import ./crossings { Crossing }
import ./evidence { Evidence, Ledger }
import ./median
import ./outcome { Outcome, final_round, known_before, offset_before }
import ./places { Place }
import ./survey_line { Line, are_placed }
import ./vote { Doubt, Rules, Tally }

// Both lines have an echo at the crossing, the other was settled before this round, and with this
// offset their corrected delays are within the tolerance.
spec fn vouches(
  crossing: Crossing,
  outcomes: [Outcome],
  offset: Int,
  round: Int,
  tolerance: Int,
) -> Bool {
  (some(here), some(there)) = (crossing.here.delay, crossing.there.delay) else return false
  match outcomes.get(crossing.other) {
    some(:trusted) => 0 < round and (here - offset - there).abs() <= tolerance
    some(:corrected(other_offset, other_round)) =>
      other_round < round and (here - offset - (there - other_offset)).abs() <= tolerance
    else => false
  }
}

spec fn is_justified(line: Line, outcome: Outcome, outcomes: [Outcome], rules: Rules) -> Bool {
  match outcome {
    :trusted => line.is_trusted
    :unresolved(_) => not line.is_trusted
    :corrected(offset, round) => not line.is_trusted
      and rules.offsets.has(offset)
      and if line.campaign is none {
        any crossing in line.crossings {
          vouches(crossing, outcomes, offset, round, rules.tolerance)
        }
      } else {
        has_chain(line, known_before(outcomes, round))
      }
  }
}

pub spec fn all_justified(lines: [Line], outcomes: [Outcome], rules: Rules) -> Bool {
  outcomes.size == lines.size
    and every index, line in lines { is_justified(line, outcomes[index], outcomes, rules) }
}

// A corrected line's offset won in its round, and none won sooner. For an unresolved line, none won
// in any round up to `last_round`, and its doubt comes from that last vote.
spec fn follows_votes(
  line: Line,
  outcome: Outcome,
  outcomes: [Outcome],
  rules: Rules,
  last_round: Int,
) -> Bool {
  match outcome {
    :trusted => line.is_trusted
    :corrected(offset, round) => not line.is_trusted
      and 0 < round <= last_round
      and rules.offsets.has(offset)
      and rules.wins(votes(line, known_before(outcomes, round)), offset)
      and has_no_winner_before(line, outcomes, rules, round)
    :unresolved(doubt) => not line.is_trusted
      and rules.leaves_doubt(votes(line, known_before(outcomes, last_round)), doubt)
      and has_no_winner_before(line, outcomes, rules, last_round)
  }
}

spec fn has_no_winner_before(line: Line, outcomes: [Outcome], rules: Rules, round: Int) -> Bool {
  every earlier in 0..round {
    not rules.has_winner(votes(line, known_before(outcomes, earlier)))
  }
}

// This is about the lines that are in no campaign.
pub spec fn all_follow_votes(
  lines: [Line],
  outcomes: [Outcome],
  rules: Rules,
  last_round: Int,
) -> Bool {
  outcomes.size == lines.size and every index, line in lines {
    if line.campaign is none {
      follows_votes(line, outcomes[index], outcomes, rules, last_round)
    }
  }
}

// Each line's outcome, and each campaign's decision.
pub data Calibration { outcomes: List<Outcome>, decisions: List<Decision> }

// Every line's outcome and every campaign's decision is the one that the rules give.
pub spec fn follows_rules(
  lines: [Line],
  outcomes: [Outcome],
  decisions: [Decision],
  rules: Rules,
  last_round: Int,
) -> Bool {
  all_follow_votes(lines, outcomes, rules, last_round)
    and campaigns.all_follow_votes(lines, outcomes, decisions, rules, last_round)
    and campaigns.all_members_follow(lines, outcomes, decisions, last_round)
}

pub fn calibrate(lines: [Line], rules: Rules, campaign_count: Size = 0) -> Calibration {
  claim all_justified(lines, result.outcomes, rules)
  claim result.decisions.size == campaign_count
  claim if are_placed(lines) {
    follows_rules(lines, result.outcomes, result.decisions, rules, final_round)
  }

  var outcomes =
    lines.map(line => if line.is_trusted { Outcome.trusted } else { :unresolved(:no_chain) })
  var newly_settled = List<Size>()
  for index, line in lines {
    invariant every done in 0..index {
      if lines[done].is_trusted { newly_settled.has(done) }
    }

    invariant every listed in newly_settled { listed < index and lines[listed].is_trusted }

    if line.is_trusted { newly_settled.push(index) }
  }

  var round: Size = 0, ledger = Ledger(lines, rules), poll = Poll.new(lines, campaign_count)
  proof nothing_is_known_at_first(lines, outcomes, poll, rules)
  while not newly_settled.is_empty() {
    // No line is ahead of this round, and just those that were settled in it are listed.
    invariant lists_round(newly_settled, outcomes, round)

    // The places with lines from earlier rounds have been counted, and no others.
    invariant ledger.is_current(lines, known_before(outcomes, round), rules)
    invariant if are_placed(lines) {
      follows_rules(lines, outcomes, poll.decisions, rules, round)
        and poll.is_current(lines, known_before(outcomes, round))
    }

    spec before = outcomes
    spec earlier_poll = poll
    round += 1
    var candidates = ledger.count_news(lines, outcomes, newly_settled, round, rules)
    proof evidence.current_is_exact(ledger, lines, known_before(outcomes, round), rules)
    proof others_have_no_news(lines, outcomes, newly_settled, candidates, round)
    poll.collect(lines, ledger.by_line, candidates)
    spec collected = poll
    spec crossed = candidates
    candidates.append(poll.decide(round, rules))
    proof poll_is_right(
      lines, before, earlier_poll, collected, poll, crossed, candidates, rules, round,
    )
    newly_settled =
      hold_round(lines, edit outcomes, ledger.by_line, poll.decisions, candidates, round, rules)
    proof next_round(lines, before, outcomes, poll.decisions, candidates, rules, round)
    proof members_keep_up(
      lines, before, outcomes, earlier_poll.decisions, poll.decisions, candidates, rules, round,
    )
  }

  proof last_round_is_final(lines, outcomes, poll.decisions, rules, round)
  Calibration { outcomes, decisions: poll.decisions }
}

// Each candidate that's still unresolved votes, or follows its campaign. Returns those that this
// settles.
fn hold_round(
  lines: [Line],
  edit outcomes: [Outcome],
  counts: [Evidence],
  decisions: [Decision],
  candidates: [Size],
  round: Size,
  rules: Rules,
) -> List<Size> {
  proved require evidence.are_exact(counts, lines, known_before(outcomes, round), rules)
  claim if all_justified(lines, old outcomes, rules) and campaigns.are_listed(decisions, rules) {
    all_justified(lines, outcomes, rules)
  }

  claim have_voted(lines, old outcomes, outcomes, decisions, candidates, round, rules)
  claim every index, outcome in outcomes {
    outcome == (old outcomes)[index] or outcome is :unresolved(_) or result.has(index)
  }

  claim every index in result { index < outcomes.size and outcomes[index].round() == round }

  var newly_settled = List<Size>()
  for index in candidates {
    // What's settled in this round has no vote in it, so the order of the candidates can't matter.
    invariant known_before(outcomes, round) == known_before(old outcomes, round)

    if outcomes[index] is not :unresolved(_) { continue }
    outcome = decide(lines[index], counts[index].tally, decisions, outcomes, round, rules)
    outcomes[index] = outcome
    if outcome is :corrected(_, _) { newly_settled.push(index) }
  }

  newly_settled
}

fn decide(
  line: Line,
  tally: Tally,
  decisions: [Decision],
  outcomes: [Outcome],
  round: Size,
  rules: Rules,
) -> Outcome {
  spec known = known_before(outcomes, round)
  proved require rules.is_tally_of(votes(line, known), tally)
  claim is_decided(line, result, decisions, known, round, rules)
  claim if not line.is_trusted and campaigns.are_listed(decisions, rules) {
    is_justified(line, result, outcomes, rules)
  }

  if line.campaign is some(campaign) {
    return campaigns.follow(decisions[campaign], is_reached: tally.voters > 0, round: round)
  }

  proof winner_is_vouched_for(line, outcomes, round, rules)
  match rules.choose_by_tally(tally) {
    :chosen(offset) => :corrected(offset, round)
    :undecided(doubt) => :unresolved(doubt)
  }
}

// However their own crossings differ, two corrected members of a campaign have the same offset.
pub proof fn fellows_share_one_offset(
  lines: [Line],
  rules: Rules,
  campaign_count: Size,
  outcomes: [Outcome],
  first: Size,
  second: Size,
) {
  require are_placed(lines), first < lines.size, second < lines.size
  require lines[first].campaign is not none, lines[first].campaign == lines[second].campaign
  require outcomes == calibrate(lines, rules, campaign_count).outcomes
  claim if outcomes[first].offset() is some(one) and outcomes[second].offset() is some(other) {
    one == other
  }
}

// No line of the group is trusted, and wherever one crosses a line outside it, an echo is missing.
spec fn is_cut_off(lines: [Line], group: Set<Size>) -> Bool {
  every index, line in lines {
    if group.has(index) {
      not line.is_trusted and every crossing in line.crossings {
        group.has(crossing.other) or crossing.here.delay is none or crossing.there.delay is none
      }
    }
  }
}

// However well such lines agree with each other, and whatever their campaigns chose, none of them
// gets an offset.
pub proof fn cut_off_lines_stay_unresolved(
  lines: [Line],
  rules: Rules,
  campaign_count: Size,
  outcomes: [Outcome],
  group: Set<Size>,
  index: Size,
) {
  require is_cut_off(lines, group), group.has(index), index < lines.size
  require outcomes == calibrate(lines, rules, campaign_count).outcomes
  claim outcomes[index] is :unresolved(_)

  none_settled_by(lines, outcomes, rules, group, outcomes[index].round() else 0)
}

// By induction on the round: the first of the group to be settled would have nobody to vouch for
// it.
proof fn none_settled_by(
  lines: [Line],
  outcomes: [Outcome],
  rules: Rules,
  group: Set<Size>,
  last_round: Size,
) {
  require all_justified(lines, outcomes, rules), is_cut_off(lines, group)
  claim every index, outcome in outcomes {
    if group.has(index) and outcome.round() is some(round) { round > last_round }
  }

  if last_round > 0 {
    none_settled_by(lines, outcomes, rules, group, last_round - 1)
  }
}

// `moved` has the same lines, with the one at `index` now at `position[index]`. Each has the same
// places in any order, and each of those has the same crossings in any order.
spec fn is_reordering(lines: [Line], moved: [Line], position: [Size]) -> Bool {
  position.size == lines.size and every index, line in lines {
    moved.get(position[index]) is some(twin)
      and twin.is_trusted == line.is_trusted
      and any matched: List<Place> { are_matched(line, twin, matched, position) }
  }
}

// `matched` is the twin's places, in the order of the line's.
spec fn are_matched(line: Line, twin: Line, matched: [Place], position: [Size]) -> Bool {
  is_permutation(twin.places, matched)
    and matched.size == line.places.size
    and every index, place in line.places {
      is_permutation(
        twin.crossings_at(matched[index]),
        line.crossings_at(place).map(crossing => renumbered(crossing, position)),
      )
    }
}

spec fn renumbered(crossing: Crossing, position: [Size]) -> Crossing {
  Crossing { ..crossing, other: position.get(crossing.other) else crossing.other }
}

spec fn are_same_rules(first: Rules, second: Rules) -> Bool {
  first.tolerance == second.tolerance
    and first.min_votes == second.min_votes
    and (every offset in first.offsets { second.offsets.has(offset) })
    and (every offset in second.offsets { first.offsets.has(offset) })
}

// The campaign that had the number `campaign` now has `numbering[campaign]`. It has the same
// members, and each of those has the same crossings in any order.
spec fn are_same_campaigns(
  lines: [Line],
  moved: [Line],
  position: [Size],
  numbering: [Size],
) -> Bool {
  (every campaign, number in numbering {
    number < numbering.size
      and (every earlier in 0..campaign { numbering[earlier] != number })
      and is_permutation(
        campaigns.members_of(moved, number),
        campaigns.members_of(lines, campaign).map(index => moved_to(position, index)),
      )
  })
    and every index, line in lines {
      moved.get(moved_to(position, index)) is some(twin) and match line.campaign {
        none => twin.campaign is none
        some(campaign) => campaign < numbering.size
          and twin.campaign == numbering[campaign]
          and is_permutation(
            twin.crossings,
            line.crossings.map(crossing => renumbered(crossing, position)),
          )
      }
    }
}

spec fn moved_to(position: [Size], index: Int) -> Int {
  if position.get(index) is some(moved) { Int(moved) } else { index }
}

// The order of the lines, of their places and crossings, of the campaigns and of the offsets
// changes no outcome or decision.
pub proof fn order_changes_nothing(
  lines: [Line],
  rules: Rules,
  found: Calibration,
  moved: [Line],
  moved_rules: Rules,
  moved_found: Calibration,
  position: [Size],
  numbering: [Size],
  campaign_count: Size,
) {
  require are_placed(lines), are_placed(moved)
  require is_reordering(lines, moved, position), are_same_rules(rules, moved_rules)
  require numbering.size == campaign_count, are_same_campaigns(lines, moved, position, numbering)
  require found == calibrate(lines, rules, campaign_count)
  require moved_found == calibrate(moved, moved_rules, campaign_count)
  claim every index, outcome in found.outcomes { moved_found.outcomes[position[index]] == outcome }
  claim every campaign, decision in found.decisions {
    moved_found.decisions[numbering[campaign]] == decision
  }

  same_outcomes(Twins {
    first: Run { lines, rules, outcomes: found.outcomes, decisions: found.decisions },
    second: Run {
      lines: moved,
      rules: moved_rules,
      outcomes: moved_found.outcomes,
      decisions: moved_found.decisions,
    },
    position,
    numbering,
  })
}
