// Looks back over a finished analysis, to judge its crossings and find the offsets that are in
// doubt. Nothing here changes an offset. It goes through all of a line's crossings each time, which
// would be too slow for the rounds.
import ./analysis { Analysis }
import ./ballots {
  ballot, estimate_of, implied_at, implied_offset, known_outside, vote_in_round, votes,
}
import ./campaigns
import ./crossings { Crossing }
import ./median
import ./outcome { Outcome, final_round, known_before }
import ./places { Place }
import ./survey_line { Line }
import ./vote { Choice, Offset, Rules }

// What a crossing says about the offset of the line that it's listed under.
pub type Verdict = supports | contradicts | no_echo | unresolved

// How far apart the two corrected delays are, if both lines have one there.
spec fn misfit(crossing: Crossing, own: Outcome, other: Outcome) -> Int? {
  (
    (try crossing.here.delay - try own.offset()) - (try crossing.there.delay - try other.offset())
  ).abs()
}

fn judge(crossing: Crossing, own: Outcome, other: Outcome, rules: Rules) -> Verdict {
  claim (result is :no_echo) == (crossing.here.delay is none or crossing.there.delay is none)
  claim match misfit(crossing, own, other) {
    some(gap) if gap <= rules.tolerance => result is :supports
    some(_) => result is :contradicts
    none => result is :no_echo | :unresolved
  }

  if crossing.here.delay is none or crossing.there.delay is none { return :no_echo }
  offset = own.offset() else return :unresolved
  implied = implied_offset(crossing, other) else return :unresolved
  if rules.agrees(implied, offset) { :supports } else { :contradicts }
}

pub fn of_crossing(analysis: Analysis, line: Size, crossing: Crossing) -> Verdict {
  judge(crossing, analysis.outcomes[line], analysis.outcomes[crossing.other], analysis.rules)
}

spec fn misfit_at(analysis: Analysis, line: Size, crossing: Crossing) -> Int? {
  misfit(crossing, try analysis.outcomes.get(line), try analysis.outcomes.get(crossing.other))
}

// Whether more than half of the place's usable crossings are within the tolerance, if it has any.
spec fn fits_at(analysis: Analysis, line: Size, place: Place) -> Bool? {
  listed = (try analysis.lines.get(line)).crossings_at(place)
  within = listed.count(
    crossing => misfit_at(analysis, line, crossing) is some(gap) and gap <= analysis.rules.tolerance
  )
  beyond = listed.count(
    crossing => misfit_at(analysis, line, crossing) is some(gap) and gap > analysis.rules.tolerance
  )
  if within + beyond > 0 { 2 * within > within + beyond } else { none }
}

fn of_place(analysis: Analysis, line: Size, place: Place) -> Verdict? {
  claim result == fits_at(analysis, line, place)
    .map(fits => if fits { Verdict.supports } else { :contradicts })

  own = analysis.lines[line]
  verdicts = place.members.map(member => of_crossing(analysis, line, own.crossings[member]))
  prove own.crossings_at(place) == place.members.map(member => own.crossings[member])
  supporting = verdicts.count(verdict => verdict is :supports)
  contradicting = verdicts.count(verdict => verdict is :contradicts)
  spec listed = own.crossings_at(place)
  prove supporting == listed.count(
    crossing => misfit_at(analysis, line, crossing) is some(gap) and gap <= analysis.rules.tolerance
  )
  prove contradicting == listed.count(
    crossing => misfit_at(analysis, line, crossing) is some(gap) and gap > analysis.rules.tolerance
  )
  if supporting + contradicting == 0 { return none }
  if supporting > contradicting { :supports } else { :contradicts }
}

// How many of the line's places have this verdict.
pub fn count_places(analysis: Analysis, line: Size, verdict: Verdict) -> Size {
  claim if verdict is :supports | :contradicts {
    result == analysis.lines[line].places.count(
      place => fits_at(analysis, line, place) == (verdict is :supports)
    )
  }

  analysis.lines[line].places.count(place => of_place(analysis, line, place) == verdict)
}

// The line is settled, but now that every line is, its offset lacks a majority.
fn is_outvoted(analysis: Analysis, line: Size) -> Bool {
  spec listed = analysis.lines[line].places
  spec within = listed.count(place => fits_at(analysis, line, place) == true)
  spec beyond = listed.count(place => fits_at(analysis, line, place) == false)
  claim result == (within + beyond > 0 and 2 * within <= within + beyond)

  against = count_places(analysis, line, :contradicts)
  against > 0 and against >= count_places(analysis, line, :supports)
}

// The offset that the lines which were settled before a corrected member give it, if that isn't its
// own. The lines that it went on to mislead have no say in this, so they can't hide a misfile.
fn rival_offset(analysis: Analysis, line: Size) -> Offset? {
  claim every rival: Offset {
    (result == rival)
      == (analysis.lines[line].campaign is not none
        and analysis.outcomes[line] is :corrected(own, round)
        and rival != own
        and analysis.rules.offsets.has(rival)
        and Rules { ..analysis.rules, min_votes: 1 }.wins(
          votes(analysis.lines[line], known_before(analysis.outcomes, round)),
          rival,
        ))
  }

  if analysis.lines[line].campaign is none { return none }
  :corrected(own, round) = analysis.outcomes[line] else return none
  rules = Rules { ..analysis.rules, min_votes: 1 }
  choice = vote_alone(analysis.lines, analysis.lines[line], analysis.outcomes, round, rules)
  if choice is :chosen(winner) and winner != own { winner } else { none }
}

// The line's vote in this round, as if it were in no campaign.
fn vote_alone(lines: [Line], line: Line, outcomes: [Outcome], round: Size, rules: Rules) -> Choice {
  claim rules.is_choice(votes(line, known_before(outcomes, round)), result)

  prove known_outside(lines, none, known_before(outcomes, round)) == known_before(outcomes, round)
  rules.choose(
    line.places.map(place => implied_at(lines, line, place, outcomes, round, left_out: none))
  )
}

// Why a settled line's offset is in doubt.
pub type Dispute = outvoted | rival(Offset)

pub fn dispute(analysis: Analysis, line: Size) -> Dispute? {
  claim (result == Dispute.outvoted) == is_outvoted(analysis, line)
  claim if not is_outvoted(analysis, line) {
    result == rival_offset(analysis, line).map(offset => Dispute.rival(offset))
  }

  if is_outvoted(analysis, line) { :outvoted } else { :rival(try rival_offset(analysis, line)) }
}

// The round of the line's last vote, which for a member is its campaign's. A line that stays
// unresolved has voted again after each of its neighbors was settled.
fn last_vote(analysis: Analysis, line: Size) -> Int {
  if analysis.lines[line].campaign is some(campaign) {
    analysis.decisions[campaign].last_vote()
  } else {
    analysis.outcomes[line].round() else final_round
  }
}

// Whether the crossing took part in the line's last vote.
pub fn has_voted(analysis: Analysis, line: Size, crossing: Crossing) -> Bool {
  spec campaign = analysis.lines[line].campaign
  spec round = match (campaign, analysis.outcomes[line]) {
    (some(number), _) => analysis.decisions[number].last_vote()
    (none, :trusted) => 0
    (none, :corrected(_, settled)) => Int(settled)
    (none, :unresolved(_)) => final_round
  }

  spec known = known_before(analysis.outcomes, round)
  claim result == (ballot(crossing, known_outside(analysis.lines, campaign, known)) is not none)

  // Fellow members needn't be left out, since none was settled before its campaign's last vote.
  other = analysis.outcomes[crossing.other]
  vote_in_round(crossing, other, last_vote(analysis, line)) is not none
}

pub fn final_estimate(analysis: Analysis, line: Size) -> Int? {
  estimate(analysis.lines, line, analysis.outcomes, final_round)
}

// What the lines outside its campaign that were settled before the round make of this one's offset.
fn estimate(lines: [Line], index: Size, outcomes: [Outcome], round: Int) -> Int? {
  claim result == estimate_of(lines, index, known_before(outcomes, round))

  line = lines[index]
  spec cast = votes(line, known_outside(lines, line.campaign, known_before(outcomes, round)))
  var values = List<Int>()
  for done, place in line.places {
    invariant values == cast[..done].filter_map(implied => median.median_of(implied))

    implied = implied_at(lines, line, place, outcomes, round, left_out: line.campaign)
    if median.of(implied) is some(value) { values.push(value) }
  }

  median.of(values)
}

// What a campaign has come to, now that every line is settled that can be.
pub data Standing { members: Size, corrected: Size, estimates: List<Int>, is_disputed: Bool }

pub fn standing(analysis: Analysis, campaign: Size) -> Standing {
  spec known = known_before(analysis.outcomes, final_round)
  claim result.estimates == campaigns.votes(analysis.lines, campaign, known)
  claim result.is_disputed
    == (analysis.decisions[campaign] is :chosen(offset, _)
      and not analysis.rules.is_fit(result.estimates, offset))

  members = campaigns.members(analysis.lines, campaign)
  estimates = members.filter_map(line => final_estimate(analysis, line))
  Standing {
    members: members.size,
    corrected: members.count(line => analysis.outcomes[line] is :corrected(_, _)),
    is_disputed: analysis.decisions[campaign] is :chosen(offset, _)
      and not analysis.rules.fitting(estimates).has(offset),
    estimates,
  }
}
