// Decides each campaign by one vote from each of its members. Campaigns are numbered from 0.
import ./calibration { Line, Outcome }
import ./vote { Doubt, Offset, Rules }

pub type Decision = chosen(offset: Offset, round: Size) | undecided(Doubt)

// The round of the campaign's last vote. An undecided one has voted with every settled line.
pub fn Decision.last_vote(self) -> Int {
  if self is :chosen(_, round) { Int(round) } else { calibration.final_round }
}

// The positions of the campaign's members among the lines.
pub fn members(lines: [Line], campaign: Size) -> List<Size> {
  List
    .filled_by(lines.size, index => Size(index))
    .filter(index => lines[index].campaign == campaign)
}

// The campaigns' votes so far. `estimates` has each line's, and is kept from round to round, so
// that news for one member doesn't mean going through all of the others' crossings again.
pub data Poll { members: List<List<Size>>, estimates: List<Int?>, decisions: List<Decision> }

pub fn Poll.new(lines: [Line], campaign_count: Size) -> Poll {
  Poll {
    members: List.filled_by(campaign_count, campaign => members(lines, campaign)),
    estimates: lines.map(_ => none),
    decisions: List.filled(campaign_count, Decision.undecided(:no_chain)),
  }
}

// Takes a new estimate from each candidate whose campaign is still undecided.
pub fn Poll.collect(
  edit self,
  lines: [Line],
  outcomes: [Outcome],
  candidates: [Size],
  round: Size,
) {
  for index in candidates {
    if lines[index].campaign is some(campaign) and @decisions[campaign] is :undecided(_) {
      @estimates[index] = calibration.estimate(lines, index, outcomes, round)
    }
  }
}

// Each undecided campaign votes. Returns the members of those whose decision or doubt this changes.
pub fn Poll.decide(edit self, round: Size, rules: Rules) -> List<Size> {
  var affected = List<Size>()
  for campaign, voters in @members {
    if @decisions[campaign] is :chosen(_, _) { continue }
    decision: Decision = match rules.choose_by_middle(
      voters.filter_map(index => @estimates[index])
    ) {
      :chosen(offset) => :chosen(offset, round)
      :undecided(doubt) => :undecided(doubt)
    }

    if decision != @decisions[campaign] { affected.extend(voters) }
    @decisions[campaign] = decision
  }

  affected
}

// A member shares its campaign's offset or doubt once it has a usable crossing with a settled line,
// whatever that crossing says.
pub fn follow(member: Line, decision: Decision, outcomes: [Outcome], round: Size) -> Outcome {
  has_chain = member.crossings.any(crossing => {
    calibration.vote_in_round(crossing, outcomes[crossing.other], round) is not none
  })

  if not has_chain { return :unresolved(:no_chain) }
  match decision {
    :chosen(offset, _) => :corrected(offset, round)
    :undecided(doubt) => :unresolved(doubt)
  }
}
