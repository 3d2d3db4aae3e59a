import random
import ./survey { Delay, Point }
import ./track { Reading }
import ./vote { MinVotes, Offset }

const rules = Rules { offsets: [0, 500, -300], tolerance: 50 }

// A place where two lines cross, and the delay that each recorded at each crossing there.
pub data Tie { first: Size, second: Size, delays: List<(Delay?, Delay?)> }

pub fn tie(first: Size, first_delay: Delay?, second: Size, second_delay: Delay?) -> Tie {
  Tie { first, second, delays: [(first_delay, second_delay)] }
}

fn add_place(edit line: Line, other: Size, delays: [(Delay?, Delay?)]) {
  members = List.filled_by(delays.size, index => Size(line.crossings.size + index))
  for (ours, theirs) in delays {
    (here, there) = (Reading { sample: 0, delay: ours }, Reading { sample: 0, delay: theirs })
    line.crossings.push(Crossing { other, at: Point { x: 0, y: 0 }, here, there })
  }

  line.places.push(Place { other, number: 1, members })
}

// Lines past the end of `member_of` are in no campaign.
fn network(is_trusted: [Bool], ties: [Tie], member_of: [Size?] = []) -> List<Line> {
  var lines = List.filled_by(is_trusted.size, index => Line {
    is_trusted: is_trusted[index],
    crossings: [],
    places: [],
    campaign: if index < member_of.size { member_of[index] } else { none },
  })

  for link in ties {
    add_place(edit lines[link.first], link.second, link.delays)
    add_place(edit lines[link.second], link.first, link.delays.map(((one, two)) => (two, one)))
  }

  lines
}

test "an offset passes down a chain, by corrected delays" {
  lines = network([true, false, false], [tie(0, 1000, 1, 1500), tie(1, 2500, 2, 1700)])
  expect calibrate(lines, rules).outcomes == [:trusted, :corrected(500, 1), :corrected(-300, 2)]
}

test "trusted lines stay as they are, even if they disagree" {
  lines = network([true, true], [tie(0, 1000, 1, 1500)])
  expect calibrate(lines, rules).outcomes == [:trusted, :trusted]
}

test "lines that only cross each other stay unresolved" {
  lines = network([true, false, false], [tie(1, 1000, 2, 1000)])
  expect calibrate(lines, rules).outcomes
    == [:trusted, :unresolved(:no_chain), :unresolved(:no_chain)]
}

test "a missing echo is no link, though a zero there would agree" {
  lines = network([true, false, false], [tie(0, none, 1, 500), tie(0, 300, 2, none)])
  expect calibrate(lines, rules).outcomes
    == [:trusted, :unresolved(:no_chain), :unresolved(:no_chain)]
}

test "missing echoes don't count against a majority" {
  lines = network([true, false], [tie(0, none, 1, 9), tie(0, 9, 1, none), tie(0, 1000, 1, 1500)])
  expect calibrate(lines, rules).outcomes == [:trusted, :corrected(500, 1)]
}

test "a chain stops at a line that fits no known offset" {
  lines = network([true, false, false], [tie(0, 1000, 1, 1200), tie(1, 1000, 2, 1000)])
  expect calibrate(lines, rules).outcomes
    == [:trusted, :unresolved(:no_majority), :unresolved(:no_chain)]
}

test "a split vote is taken again when another line is settled" {
  ties = [tie(0, 1000, 1, 1000), tie(0, 1000, 1, 1500), tie(0, 900, 2, 900), tie(2, 700, 1, 1200)]
  expect calibrate(network([true, false, false], ties), rules).outcomes
    == [:trusted, :corrected(500, 2), :corrected(0, 1)]
}

test "a line that's settled in the same round has no vote" {
  ties = [tie(0, 1000, 1, 1000), tie(0, 1000, 2, 1000), tie(1, 1000, 2, 1500)]
  expect calibrate(network([true, false, false], ties), rules).outcomes
    == [:trusted, :corrected(0, 1), :corrected(0, 1)]
}

test "a line with too few votes waits for more" {
  ties = [tie(0, 9, 1, 9), tie(0, 9, 1, 9), tie(0, 9, 2, 9), tie(1, 9, 2, 9), tie(2, 9, 3, 9)]
  expect calibrate(network([true, false, false, false], ties), Rules {
    ..rules,
    min_votes: 2,
  }).outcomes == [:trusted, :corrected(0, 1), :corrected(0, 2), :unresolved(:too_few)]
}

// Line 0 is trusted, and the next `size` lines are campaign 0. Any after those are on their own.
pub fn with_campaign(size: Size, ties: [Tie]) -> List<Line> {
  count = 1 + (ties.map(link => max(link.first, link.second)).max() else 0)
  member_of = List.filled_by(size + 1, index => if index > 0 { some(Size(0)) } else { none })
  network(List.filled_by(count, index => index == 0), ties, member_of)
}

test "a member gets its campaign's offset though it disagrees, and is then evidence" {
  ties = [tie(0, 0, 1, 510), tie(0, 0, 2, 490), tie(0, 0, 3, 0), tie(3, 500, 4, 0)]
  expect calibrate(with_campaign(3, ties), rules, 1) == Calibration {
    outcomes: [
      :trusted,
      :corrected(500, 1),
      :corrected(500, 1),
      :corrected(500, 1),
      :corrected(0, 2),
    ],
    decisions: [:chosen(500, 1)],
  }
}

test "a member has one vote, however many places it has" {
  ties = List.filled(9, tie(0, 0, 1, 0)) + [tie(0, 0, 2, 500), tie(0, 0, 3, 500)]
  expect calibrate(with_campaign(3, ties), rules, 1).decisions == [:chosen(500, 1)]
}

test "a member is reached through a fellow, but not through a missing echo" {
  ties = [tie(0, 0, 1, 500), tie(1, 0, 2, 9000), tie(2, 0, 3, none), tie(3, 0, 4, 0)]
  expect calibrate(with_campaign(4, ties), rules, 1).outcomes == [
    :trusted,
    :corrected(500, 1),
    :corrected(500, 2),
    :unresolved(:no_chain),
    :unresolved(:no_chain),
  ]
}

test "a campaign tries again, and settles members that have no news of their own" {
  ties = [tie(0, 0, 1, 500), tie(0, 0, 2, 0), tie(0, 0, 4, 0), tie(4, 0, 3, 500)]
  expect calibrate(with_campaign(3, ties), rules, 1) == Calibration {
    outcomes: [
      :trusted,
      :corrected(500, 2),
      :corrected(500, 2),
      :corrected(500, 2),
      :corrected(0, 1),
    ],
    decisions: [:chosen(500, 2)],
  }
}

test "a campaign keeps its offset, whatever later votes would say" {
  ties = [tie(0, 0, 1, 500), tie(0, 0, 4, 0), tie(4, 0, 2, 0), tie(4, 0, 3, 0)]
  expect calibrate(with_campaign(3, ties), rules, 1) == Calibration {
    outcomes: [
      :trusted,
      :corrected(500, 1),
      :corrected(500, 2),
      :corrected(500, 2),
      :corrected(0, 1),
    ],
    decisions: [:chosen(500, 1)],
  }
}

test "an unresolved member has its campaign's last doubt, if it has a chain" {
  ties = [tie(0, 0, 1, 500), tie(0, 0, 4, 0), tie(0, 0, 4, 0), tie(4, 0, 2, 0), tie(1, 0, 3, 0)]
  expect calibrate(with_campaign(3, ties), Rules { ..rules, min_votes: 2 }, 2) == Calibration {
    outcomes: [
      :trusted,
      :unresolved(:no_fit),
      :unresolved(:no_fit),
      :unresolved(:no_chain),
      :corrected(0, 1),
    ],
    decisions: [:undecided(:no_fit), :undecided(:no_chain)],
  }
}

// A drawn network, with a slow model of it. In the model, every line and campaign votes in every
// round, on the offsets from the round before.
data Model { is_trusted: List<Bool>, member_of: List<Size?>, ties: List<Tie>, rules: Rules }

const campaign_count = 3

// The offsets that a tie implies for the line, if it's one of the line's places.
fn implied_for(line: Size, link: Tie, before: [Offset?]) -> List<Int> {
  var errors = List<Int>()
  for pair in link.delays {
    (some(first), some(second)) = pair else continue
    if link.first == line and before[link.second] is some(shift) {
      errors.push(first - second + shift)
    }

    if link.second == line and before[link.first] is some(shift) {
      errors.push(second - first + shift)
    }
  }

  errors
}

fn Model.line_choice(self, line: Size, before: [Offset?]) -> Offset? {
  var voters = 0, votes = @rules.offsets.map(_ => 0)
  for link in @ties {
    errors = implied_for(line, link, before)
    if not errors.is_empty() { voters += 1 }
    for index, offset in @rules.offsets {
      agreeing = errors.count(error => (error - offset).abs() <= @rules.tolerance)
      if 2 * agreeing > errors.size { votes[index] += 1 }
    }
  }

  if voters < @rules.min_votes { return none }
  for index, count in votes {
    if 2 * count > voters and votes.count(other => other >= count) == 1 {
      return @rules.offsets[index]
    }
  }

  none
}

// The values that have no more than half on either side of them.
fn central(values: [Int]) -> List<Int> {
  values.filter(value => {
    2 * max(values.count(other => other < value), values.count(other => other > value))
      <= values.size
  })
}

fn plain_median(values: [Int]) -> Int? {
  (try central(values).min() + try central(values).max() + 1).floor_div(2)
}

fn Model.campaign_choice(self, campaign: Size, before: [Offset?]) -> Offset? {
  outward = @ties.filter(link => @member_of[link.first] != @member_of[link.second])
  var votes = List<Int>()
  for line, its_campaign in @member_of {
    values = outward.filter_map(link => plain_median(implied_for(line, link, before)))
    if its_campaign == campaign and plain_median(values) is some(found) { votes.push(found) }
  }

  fits = @rules.offsets.filter(offset => {
    central(votes).all(value => (value - offset).abs() <= @rules.tolerance)
  })

  if votes.size >= @rules.min_votes and fits.size == 1 { fits[0] } else { none }
}

fn Model.offsets(self) -> List<Offset?> {
  var offsets = @is_trusted.map(trusted => if trusted { some(Offset(0)) } else { none })
  var taken: List<Offset?> = List.filled(campaign_count, none)
  for _ in @is_trusted {
    before = copy offsets
    for campaign in 0..campaign_count {
      if taken[campaign] is none { taken[campaign] = @campaign_choice(campaign, before) }
    }

    for line in 0..offsets.size {
      if before[line] is not none { continue }
      if @member_of[line] is some(campaign) {
        has_chain = @ties.any(link => not implied_for(line, link, before).is_empty())
        if has_chain { offsets[line] = taken[campaign] }
      } else {
        offsets[line] = @line_choice(line, before)
      }
    }
  }

  offsets
}

fn random_delay(edit rng: random.Rng) -> Delay? {
  if rng.below(8) == 0 { none } else { Delay(rng.below(7)) }
}

fn random_model(edit rng: random.Rng, has_campaigns: Bool) -> Model {
  count = 8
  is_trusted = List.filled_by(count, _ => rng.below(5) == 0)
  var ties = List<Tie>()
  for _ in 0..rng.below(25) {
    first = rng.below(count)
    second = (first + 1 + rng.below(count - 1)) % count
    size = if rng.below(2) == 0 { 1 } else { 2 + rng.below(3) }
    delays = List.filled_by(size, _ => (random_delay(edit rng), random_delay(edit rng)))
    ties.push(Tie { first, second, delays })
  }

  in_use = 1 + rng.below(campaign_count)
  member_of = is_trusted.map(trusted => {
    if has_campaigns and not trusted and rng.below(4) > 0 {
      some(Size(rng.below(in_use)))
    } else {
      none
    }
  })

  min_votes = MinVotes(if rng.below(3) == 0 { 2 + rng.below(2) } else { 1 })
  Model {
    is_trusted,
    member_of,
    ties,
    rules: Rules { offsets: [0, 2, -3], tolerance: 1, min_votes },
  }
}

// The same network, with its lines, campaigns, ties, crossings and offsets in the opposite order.
fn Model.flipped(self) -> Model {
  last = @is_trusted.size - 1
  Model {
    is_trusted: @is_trusted.reversed(),
    member_of: @member_of.reversed()
      .map(campaign => campaign.map(at => Size(campaign_count - 1 - at))),
    ties: @ties.reversed().map(link => {
      Tie { first: last - link.first, second: last - link.second, delays: link.delays.reversed() }
    }),
    rules: Rules { ..@rules, offsets: @rules.offsets.reversed() },
  }
}

fn Model.calibrated(self) -> Calibration {
  calibrate(network(@is_trusted, @ties, @member_of), @rules, campaign_count)
}

test "a slow model agrees, and the order of lines and offsets doesn't matter" (seed: u64) {
  var rng = random.new(seed)
  model = random_model(edit rng, has_campaigns: each(false, true))
  found = model.calibrated()
  expect found.outcomes.map(outcome => outcome.offset()) == model.offsets()

  backward = model.flipped().calibrated()
  expect backward.outcomes.reversed() == found.outcomes
  expect backward.decisions.reversed() == found.decisions
}

test "what fellow members recorded where they cross changes no choice" (seed: u64) {
  var rng = random.new(seed), model = random_model(edit rng, has_campaigns: true)
  before = model.calibrated()
  for edit link in model.ties {
    campaign = model.member_of[link.first] else continue
    if model.member_of[link.second] != campaign { continue }
    link.delays = link.delays.map(((one, two)) => (one.map(_ => Delay(rng.below(99))), two))
  }

  expect model.calibrated() == before
}
