// What `calibrate` promises: the terms of its claims, and two theorems that follow from those.
part of calibration

// Every line's outcome and every campaign's decision is the one that the rules give.
pub spec fn follows_rules(
  lines: [Line],
  outcomes: [Outcome],
  decisions: [Decision],
  rules: Rules,
  last_round: Int,
) -> Bool {
  all_follow_votes(lines, outcomes, rules, last_round)
    and campaigns.all_follow_votes(lines, outcomes, decisions, rules, last_round)
    and campaigns.all_members_follow(lines, outcomes, decisions, last_round)
}

// Both lines have an echo at the crossing, the other was settled before this round, and with this
// offset their corrected delays are within the tolerance.
spec fn vouches(
  crossing: Crossing,
  outcomes: [Outcome],
  offset: Int,
  round: Int,
  tolerance: Int,
) -> Bool {
  (some(here), some(there)) = (crossing.here.delay, crossing.there.delay) else return false
  match outcomes.get(crossing.other) {
    some(:trusted) => 0 < round and (here - offset - there).abs() <= tolerance
    some(:corrected(other_offset, other_round)) =>
      other_round < round and (here - offset - (there - other_offset)).abs() <= tolerance
    else => false
  }
}

spec fn is_justified(line: Line, outcome: Outcome, outcomes: [Outcome], rules: Rules) -> Bool {
  match outcome {
    :trusted => line.is_trusted
    :unresolved(_) => not line.is_trusted
    :corrected(offset, round) => not line.is_trusted
      and rules.offsets.has(offset)
      and if line.campaign is none {
        any crossing in line.crossings {
          vouches(crossing, outcomes, offset, round, rules.tolerance)
        }
      } else {
        has_chain(line, known_before(outcomes, round))
      }
  }
}

pub spec fn all_justified(lines: [Line], outcomes: [Outcome], rules: Rules) -> Bool {
  outcomes.size == lines.size
    and every index, line in lines { is_justified(line, outcomes[index], outcomes, rules) }
}

// A corrected line's offset won in its round, and none won sooner. For an unresolved line, none won
// in any round up to `last_round`, and its doubt comes from that last vote.
spec fn follows_votes(
  line: Line,
  outcome: Outcome,
  outcomes: [Outcome],
  rules: Rules,
  last_round: Int,
) -> Bool {
  match outcome {
    :trusted => line.is_trusted
    :corrected(offset, round) => not line.is_trusted
      and 0 < round <= last_round
      and rules.offsets.has(offset)
      and rules.wins(votes(line, known_before(outcomes, round)), offset)
      and has_no_winner_before(line, outcomes, rules, round)
    :unresolved(doubt) => not line.is_trusted
      and rules.leaves_doubt(votes(line, known_before(outcomes, last_round)), doubt)
      and has_no_winner_before(line, outcomes, rules, last_round)
  }
}

spec fn has_no_winner_before(line: Line, outcomes: [Outcome], rules: Rules, round: Int) -> Bool {
  every earlier in 0..round {
    not rules.has_winner(votes(line, known_before(outcomes, earlier)))
  }
}

// This is about the lines that are in no campaign.
pub spec fn all_follow_votes(
  lines: [Line],
  outcomes: [Outcome],
  rules: Rules,
  last_round: Int,
) -> Bool {
  outcomes.size == lines.size and every index, line in lines {
    if line.campaign is none {
      follows_votes(line, outcomes[index], outcomes, rules, last_round)
    }
  }
}

// However their own crossings differ, two corrected members of a campaign have the same offset.
pub proof fn fellows_share_one_offset(
  lines: [Line],
  rules: Rules,
  campaign_count: Size,
  outcomes: [Outcome],
  first: Size,
  second: Size,
) {
  require are_placed(lines), first < lines.size, second < lines.size
  require lines[first].campaign is not none, lines[first].campaign == lines[second].campaign
  require outcomes == calibrate(lines, rules, campaign_count).outcomes
  claim if outcomes[first].offset() is some(one) and outcomes[second].offset() is some(other) {
    one == other
  }
}

// No line of the group is trusted, and wherever one crosses a line outside it, an echo is missing.
spec fn is_cut_off(lines: [Line], group: Set<Size>) -> Bool {
  every index, line in lines {
    if group.has(index) {
      not line.is_trusted and every crossing in line.crossings {
        group.has(crossing.other) or crossing.here.delay is none or crossing.there.delay is none
      }
    }
  }
}

// However well such lines agree with each other, and whatever their campaigns chose, none of them
// gets an offset.
pub proof fn cut_off_lines_stay_unresolved(
  lines: [Line],
  rules: Rules,
  campaign_count: Size,
  outcomes: [Outcome],
  group: Set<Size>,
  index: Size,
) {
  require is_cut_off(lines, group), group.has(index), index < lines.size
  require outcomes == calibrate(lines, rules, campaign_count).outcomes
  claim outcomes[index] is :unresolved(_)

  none_settled_by(lines, outcomes, rules, group, outcomes[index].round() else 0)
}

// By induction on the round: the first of the group to be settled would have nobody to vouch for
// it.
proof fn none_settled_by(
  lines: [Line],
  outcomes: [Outcome],
  rules: Rules,
  group: Set<Size>,
  last_round: Size,
) {
  require all_justified(lines, outcomes, rules), is_cut_off(lines, group)
  claim every index, outcome in outcomes {
    if group.has(index) and outcome.round() is some(round) { round > last_round }
  }

  if last_round > 0 {
    none_settled_by(lines, outcomes, rules, group, last_round - 1)
  }
}
