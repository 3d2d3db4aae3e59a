// Decides each campaign by one vote from each of its members. Campaigns are numbered from 0.
import ./ballots { estimate_of, has_chain }
import ./evidence { Ledger }
import ./outcome { Outcome, final_round, known_before }
import ./survey_line { Line }
import ./vote { Doubt, Offset, Rules }

pub type Decision = chosen(offset: Offset, round: Size) | undecided(Doubt)

// The round of the campaign's last vote. An undecided one has voted with every settled line.
pub fn Decision.last_vote(self) -> Int {
  if self is :chosen(_, round) { Int(round) } else { final_round }
}

pub spec fn members_of(lines: [Line], campaign: Int) -> [Int] {
  range_list(0, lines.size).filter(
    index => lines.get(index) is some(line) and line.campaign is some(own) and own == campaign
  )
}

// Each member's estimate is its one vote.
pub spec fn votes(lines: [Line], campaign: Int, known: [Int?]) -> [Int] {
  claim result.size <= members_of(lines, campaign).size

  members_of(lines, campaign).filter_map(index => estimate_of(lines, index, known))
}

// A campaign took the only offset that fit, in the first round in which there was one. For an
// undecided campaign there was none up to `last_round`, and its doubt comes from that last vote.
pub spec fn follows_votes(
  lines: [Line],
  campaign: Int,
  decision: Decision,
  outcomes: [Outcome],
  rules: Rules,
  last_round: Int,
) -> Bool {
  round = if decision is :chosen(_, taken) { Int(taken) } else { last_round }
  round <= last_round
    and is_result(decision, votes(lines, campaign, known_before(outcomes, round)), round, rules)
    and every earlier in 0..round {
      not rules.has_only_fit(votes(lines, campaign, known_before(outcomes, earlier)))
    }
}

// What a vote in this round comes to.
pub spec fn is_result(decision: Decision, cast: [Int], round: Int, rules: Rules) -> Bool {
  match decision {
    :chosen(offset, taken) =>
      0 < taken and taken == round and rules.offsets.has(offset) and rules.is_only_fit(cast, offset)
    :undecided(doubt) => rules.leaves_campaign_doubt(cast, doubt)
  }
}

pub spec fn all_follow_votes(
  lines: [Line],
  outcomes: [Outcome],
  decisions: [Decision],
  rules: Rules,
  last_round: Int,
) -> Bool {
  every campaign, decision in decisions {
    follows_votes(lines, campaign, decision, outcomes, rules, last_round)
  }
}

pub spec fn are_listed(decisions: [Decision], rules: Rules) -> Bool {
  every decision in decisions {
    if decision is :chosen(offset, _) { rules.offsets.has(offset) }
  }
}

// A member got its campaign's offset in the first round in which that was chosen and the member had
// a chain. One that's unresolved has no chain, or else has its campaign's doubt.
pub spec fn member_follows(
  member: Line,
  outcome: Outcome,
  decision: Decision?,
  outcomes: [Outcome],
  last_round: Int,
) -> Bool {
  match outcome {
    :trusted => false
    :corrected(offset, round) => decision is some(:chosen(shared_offset, taken))
      and offset == shared_offset
      and taken <= round <= last_round
      and has_chain(member, known_before(outcomes, round))
      and every earlier in taken..round { not has_chain(member, known_before(outcomes, earlier)) }
    :unresolved(doubt) => if has_chain(member, known_before(outcomes, last_round)) {
      decision == Decision.undecided(doubt)
    } else {
      doubt is :no_chain
    }
  }
}

pub spec fn all_members_follow(
  lines: [Line],
  outcomes: [Outcome],
  decisions: [Decision],
  last_round: Int,
) -> Bool {
  outcomes.size == lines.size and every index, line in lines {
    if line.campaign is some(campaign) {
      member_follows(line, outcomes[index], decisions.get(campaign), outcomes, last_round)
    }
  }
}

// The positions of the campaign's members among the lines.
pub fn members(lines: [Line], campaign: Size) -> List<Size> {
  claim result == members_of(lines, campaign)

  List
    .filled_by(lines.size, index => Size(index))
    .filter(index => lines[index].campaign == campaign)
}

// Each campaign's members, and its decision so far. Their votes are read from the Ledger.
pub data Poll { members: List<List<Size>>, decisions: List<Decision> }

pub spec fn Poll.is_for(self, lines: [Line]) -> Bool {
  @members.size == @decisions.size
    and every campaign, voters in @members { voters == members_of(lines, campaign) }
}

// The first `count` campaigns have voted, unless they had chosen already. `affected` has the
// members of each whose decision changed.
pub spec fn Poll.is_decided(
  self,
  before: Poll,
  ledger: Ledger,
  count: Int,
  affected: [Size],
  round: Int,
  rules: Rules,
) -> Bool {
  @members == before.members
    and @decisions.size == before.decisions.size
    and every campaign, decision in @decisions {
      if campaign < count
          and before.decisions[campaign] is :undecided(_)
          and @members.get(campaign) is some(voters) {
        is_result(decision, ledger.estimates_of(voters), round, rules)
          and (decision == before.decisions[campaign]
            or every index in voters { affected.has(index) })
      } else {
        decision == before.decisions[campaign]
      }
    }
}

pub fn Poll.new(lines: [Line], campaign_count: Size) -> Poll {
  claim result.is_for(lines) and result.decisions.size == campaign_count
  claim every decision in result.decisions { decision is :undecided(:no_chain) }

  Poll {
    members: List.filled_by(campaign_count, campaign => members(lines, campaign)),
    decisions: List.filled(campaign_count, Decision.undecided(:no_chain)),
  }
}

// Each undecided campaign votes. Returns the members of those whose decision or doubt this changes.
pub fn Poll.decide(edit self, ledger: Ledger, round: Size, rules: Rules) -> List<Size> {
  require round > 0
  claim @is_decided(old self, ledger, @members.size, result, round, rules)

  var affected = List<Size>()
  for campaign, voters in @members {
    // The campaigns before this one have voted, and the rest are as they were.
    invariant @is_decided(old self, ledger, campaign, affected, round, rules)

    if @decisions[campaign] is :chosen(_, _) { continue }
    decision: Decision = match rules.choose_by_middle(ledger.estimates(voters)) {
      :chosen(offset) => :chosen(offset, round)
      :undecided(doubt) => :undecided(doubt)
    }

    if decision != @decisions[campaign] { affected.extend(voters) }
    @decisions[campaign] = decision
  }

  affected
}

pub spec fn is_followed(
  outcome: Outcome,
  decision: Decision,
  is_reached: Bool,
  round: Int,
) -> Bool {
  match outcome {
    :trusted => false
    :corrected(offset, settled) => is_reached
      and settled == round
      and decision is :chosen(shared_offset, _)
      and offset == shared_offset
    :unresolved(doubt) => if is_reached {
      decision == :undecided(doubt)
    } else {
      doubt is :no_chain
    }
  }
}

// A member shares its campaign's offset or doubt once it has a usable crossing with a settled line,
// whatever that crossing says.
pub fn follow(decision: Decision, is_reached: Bool, round: Size) -> Outcome {
  claim is_followed(result, decision, is_reached, round)

  if not is_reached { return :unresolved(:no_chain) }
  match decision {
    :chosen(offset, _) => :corrected(offset, round)
    :undecided(doubt) => :unresolved(doubt)
  }
}
