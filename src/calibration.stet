// Spreads trust outward from the trusted lines, one round of votes at a time.
part proofs/promises, proofs/calibration, proofs/order

import ./ballots { ballot, estimate_of, has_chain, known_outside, median_by_place, usable, votes }
import ./campaigns { Decision, Poll }
import ./crossings { Crossing }
import ./evidence { Ledger }
import ./median
import ./outcome { Outcome, final_round, known_before, offset_before }
import ./places { Place }
import ./survey_line { Line, are_placed }
import ./vote { Doubt, Rules, Tally }

// Each line's outcome, and each campaign's decision.
pub data Calibration { outcomes: List<Outcome>, decisions: List<Decision> }

pub fn calibrate(lines: [Line], rules: Rules, campaign_count: Size = 0) -> Calibration {
  claim all_justified(lines, result.outcomes, rules)
  claim result.decisions.size == campaign_count
  claim if are_placed(lines) {
    follows_rules(lines, result.outcomes, result.decisions, rules, final_round)
  }

  var outcomes =
    lines.map(line => if line.is_trusted { Outcome.trusted } else { :unresolved(:no_chain) })
  var newly_settled = List<Size>()
  for index, line in lines {
    invariant every done in 0..index {
      if lines[done].is_trusted { newly_settled.has(done) }
    }

    invariant every listed in newly_settled { listed < index and lines[listed].is_trusted }

    if line.is_trusted { newly_settled.push(index) }
  }

  var round: Size = 0, ledger = Ledger(lines, rules), poll = Poll.new(lines, campaign_count)
  proof nothing_is_known_at_first(lines, outcomes, poll, rules)
  while not newly_settled.is_empty() {
    // No line is ahead of this round, and just those that were settled in it are listed.
    invariant lists_round(newly_settled, outcomes, round)

    // The places with lines from earlier rounds have been counted, and no others.
    invariant ledger.is_current(lines, known_before(outcomes, round), rules)
    invariant if are_placed(lines) { follows_rules(lines, outcomes, poll.decisions, rules, round) }

    spec before = outcomes
    spec earlier_poll = poll
    round += 1

    // A line is a candidate if it has new evidence, or if its campaign's decision has just changed.
    var candidates = ledger.count_news(lines, outcomes, newly_settled, round, rules)
    proof evidence.current_is_exact(ledger, lines, known_before(outcomes, round), rules)
    proof others_have_no_news(lines, outcomes, newly_settled, candidates, round)
    candidates.append(poll.decide(ledger, round, rules))
    proof poll_is_right(lines, before, ledger, earlier_poll, poll, candidates, rules, round)

    newly_settled =
      hold_round(lines, edit outcomes, ledger, poll.decisions, candidates, round, rules)
    proof next_round(lines, before, outcomes, poll.decisions, candidates, rules, round)
    proof members_keep_up(
      lines, before, outcomes, earlier_poll.decisions, poll.decisions, candidates, rules, round,
    )
  }

  proof last_round_is_final(lines, outcomes, poll.decisions, rules, round)
  Calibration { outcomes, decisions: poll.decisions }
}

// Each candidate that's still unresolved votes, or follows its campaign. Returns those that this
// settles.
fn hold_round(
  lines: [Line],
  edit outcomes: [Outcome],
  ledger: Ledger,
  decisions: [Decision],
  candidates: [Size],
  round: Size,
  rules: Rules,
) -> List<Size> {
  proved require ledger.is_exact(lines, known_before(outcomes, round), rules)
  claim if all_justified(lines, old outcomes, rules) and campaigns.are_listed(decisions, rules) {
    all_justified(lines, outcomes, rules)
  }

  claim have_voted(lines, old outcomes, outcomes, decisions, candidates, round, rules)
  claim every index, outcome in outcomes {
    outcome == (old outcomes)[index] or outcome is :unresolved(_) or result.has(index)
  }

  claim every index in result { index < outcomes.size and outcomes[index].round() == round }

  var newly_settled = List<Size>()
  for index in candidates {
    // What's settled in this round has no vote in it, so the order of the candidates can't matter.
    invariant known_before(outcomes, round) == known_before(old outcomes, round)

    if outcomes[index] is not :unresolved(_) { continue }
    outcome = decide(lines[index], ledger.tally(index), decisions, outcomes, round, rules)
    outcomes[index] = outcome
    if outcome is :corrected(_, _) { newly_settled.push(index) }
  }

  newly_settled
}

fn decide(
  line: Line,
  tally: Tally,
  decisions: [Decision],
  outcomes: [Outcome],
  round: Size,
  rules: Rules,
) -> Outcome {
  spec known = known_before(outcomes, round)
  proved require rules.is_tally_of(votes(line, known), tally)
  claim is_decided(line, result, decisions, known, round, rules)
  claim if not line.is_trusted and campaigns.are_listed(decisions, rules) {
    is_justified(line, result, outcomes, rules)
  }

  if line.campaign is some(campaign) {
    return campaigns.follow(decisions[campaign], is_reached: tally.voters > 0, round: round)
  }

  proof winner_is_vouched_for(line, outcomes, round, rules)
  match rules.choose_by_tally(tally) {
    :chosen(offset) => :corrected(offset, round)
    :undecided(doubt) => :unresolved(doubt)
  }
}
