import random
import ./survey { Delay, Point }
import ./track { Reading }
import ./vote { MinVotes }

const rules = Rules { offsets: [0, 500, -300], tolerance: 50 }

// A place where two lines cross, and the delay that each recorded at each crossing there.
data Tie { first: Size, second: Size, delays: List<(Delay?, Delay?)> }

fn tie(first: Size, first_delay: Delay?, second: Size, second_delay: Delay?) -> Tie {
  Tie { first, second, delays: [(first_delay, second_delay)] }
}

fn add_place(edit line: Line, other: Size, delays: [(Delay?, Delay?)]) {
  members = List.filled_by(delays.size, index => Size(line.crossings.size + index))
  for (ours, theirs) in delays {
    (here, there) = (Reading { sample: 0, delay: ours }, Reading { sample: 0, delay: theirs })
    line.crossings.push(Crossing { other, at: Point { x: 0, y: 0 }, here, there })
  }

  line.places.push(Place { number: 1, members })
}

// Lines past the end of `member_of` are in no campaign.
fn network(is_trusted: [Bool], ties: [Tie], member_of: [Size?] = []) -> List<Line> {
  var lines = List.filled_by(is_trusted.size, index => Line {
    is_trusted: is_trusted[index],
    crossings: [],
    places: [],
    campaign: if index < member_of.size { member_of[index] } else { none },
  })

  for link in ties {
    add_place(edit lines[link.first], link.second, link.delays)
    add_place(edit lines[link.second], link.first, link.delays.map(((one, two)) => (two, one)))
  }

  lines
}

test "an offset passes down a chain, by corrected delays" {
  lines = network([true, false, false], [tie(0, 1000, 1, 1500), tie(1, 2500, 2, 1700)])
  expect calibrate(lines, rules).outcomes == [:trusted, :corrected(500, 1), :corrected(-300, 2)]
}

test "trusted lines stay as they are, even if they disagree" {
  lines = network([true, true], [tie(0, 1000, 1, 1500)])
  expect calibrate(lines, rules).outcomes == [:trusted, :trusted]
}

test "lines that only cross each other stay unresolved" {
  lines = network([true, false, false], [tie(1, 1000, 2, 1000)])
  expect calibrate(lines, rules).outcomes
    == [:trusted, :unresolved(:no_chain), :unresolved(:no_chain)]
}

test "a missing echo is no link, though a zero there would agree" {
  lines = network([true, false, false], [tie(0, none, 1, 500), tie(0, 300, 2, none)])
  expect calibrate(lines, rules).outcomes
    == [:trusted, :unresolved(:no_chain), :unresolved(:no_chain)]
}

test "missing echoes don't count against a majority" {
  lines = network([true, false], [tie(0, none, 1, 9), tie(0, 9, 1, none), tie(0, 1000, 1, 1500)])
  expect calibrate(lines, rules).outcomes == [:trusted, :corrected(500, 1)]
}

test "a chain stops at a line that fits no known offset" {
  lines = network([true, false, false], [tie(0, 1000, 1, 1200), tie(1, 1000, 2, 1000)])
  expect calibrate(lines, rules).outcomes
    == [:trusted, :unresolved(:no_majority), :unresolved(:no_chain)]
}

test "a split vote is taken again when another line is settled" {
  ties = [tie(0, 1000, 1, 1000), tie(0, 1000, 1, 1500), tie(0, 900, 2, 900), tie(2, 700, 1, 1200)]
  expect calibrate(network([true, false, false], ties), rules).outcomes
    == [:trusted, :corrected(500, 2), :corrected(0, 1)]
}

test "a line that's settled in the same round has no vote" {
  ties = [tie(0, 1000, 1, 1000), tie(0, 1000, 2, 1000), tie(1, 1000, 2, 1500)]
  expect calibrate(network([true, false, false], ties), rules).outcomes
    == [:trusted, :corrected(0, 1), :corrected(0, 1)]
}

test "a line with too few votes waits for more" {
  ties = [tie(0, 9, 1, 9), tie(0, 9, 1, 9), tie(0, 9, 2, 9), tie(1, 9, 2, 9), tie(2, 9, 3, 9)]
  expect calibrate(network([true, false, false, false], ties), Rules {
    ..rules,
    min_votes: 2,
  }).outcomes == [:trusted, :corrected(0, 1), :corrected(0, 2), :unresolved(:too_few)]
}

// Line 0 is trusted, and the next `size` lines are campaign 0. Any after those are on their own.
fn with_campaign(size: Size, ties: [Tie]) -> List<Line> {
  count = 1 + (ties.map(link => max(link.first, link.second)).max() else 0)
  member_of = List.filled_by(size + 1, index => if index > 0 { some(Size(0)) } else { none })
  network(List.filled_by(count, index => index == 0), ties, member_of)
}

test "a member gets its campaign's offset though it disagrees, and is then evidence" {
  ties = [tie(0, 0, 1, 510), tie(0, 0, 2, 490), tie(0, 0, 3, 0), tie(3, 500, 4, 0)]
  expect calibrate(with_campaign(3, ties), rules, 1) == Calibration {
    outcomes: [
      :trusted,
      :corrected(500, 1),
      :corrected(500, 1),
      :corrected(500, 1),
      :corrected(0, 2),
    ],
    decisions: [:chosen(500, 1)],
  }
}

test "a member has one vote, however many places it has" {
  ties = List.filled(9, tie(0, 0, 1, 0)) + [tie(0, 0, 2, 500), tie(0, 0, 3, 500)]
  expect calibrate(with_campaign(3, ties), rules, 1).decisions == [:chosen(500, 1)]
}

test "a member is reached through a fellow, but not through a missing echo" {
  ties = [tie(0, 0, 1, 500), tie(1, 0, 2, 9000), tie(2, 0, 3, none), tie(3, 0, 4, 0)]
  expect calibrate(with_campaign(4, ties), rules, 1).outcomes == [
    :trusted,
    :corrected(500, 1),
    :corrected(500, 2),
    :unresolved(:no_chain),
    :unresolved(:no_chain),
  ]
}

test "a campaign tries again, and settles members that have no news of their own" {
  ties = [tie(0, 0, 1, 500), tie(0, 0, 2, 0), tie(0, 0, 4, 0), tie(4, 0, 3, 500)]
  expect calibrate(with_campaign(3, ties), rules, 1) == Calibration {
    outcomes: [
      :trusted,
      :corrected(500, 2),
      :corrected(500, 2),
      :corrected(500, 2),
      :corrected(0, 1),
    ],
    decisions: [:chosen(500, 2)],
  }
}

test "a campaign keeps its offset, whatever later votes would say" {
  ties = [tie(0, 0, 1, 500), tie(0, 0, 4, 0), tie(4, 0, 2, 0), tie(4, 0, 3, 0)]
  expect calibrate(with_campaign(3, ties), rules, 1) == Calibration {
    outcomes: [
      :trusted,
      :corrected(500, 1),
      :corrected(500, 2),
      :corrected(500, 2),
      :corrected(0, 1),
    ],
    decisions: [:chosen(500, 1)],
  }
}

test "an unresolved member has its campaign's last doubt, if it has a chain" {
  ties = [tie(0, 0, 1, 500), tie(0, 0, 4, 0), tie(0, 0, 4, 0), tie(4, 0, 2, 0), tie(1, 0, 3, 0)]
  expect calibrate(with_campaign(3, ties), Rules { ..rules, min_votes: 2 }, 2) == Calibration {
    outcomes: [
      :trusted,
      :unresolved(:no_fit),
      :unresolved(:no_fit),
      :unresolved(:no_chain),
      :corrected(0, 1),
    ],
    decisions: [:undecided(:no_fit), :undecided(:no_chain)],
  }
}

test "an estimate leaves out fellow members, and gives each place one value" {
  camp = Tie { first: 0, second: 1, delays: [(0, 100), (0, 9000), (0, 100), (none, 7)] }
  lines = with_campaign(2, [camp, tie(0, 0, 1, 201), tie(1, 7000, 2, 0)])
  outcomes: List<Outcome> = [:trusted, :corrected(500, 1), :corrected(500, 2)]
  expect estimate(lines, 1, outcomes, final_round) == 151
  expect estimate(lines, 2, outcomes, final_round) is none
}

// A slow model, in which every line votes in every round on the offsets from the round before.
fn model_offsets(is_trusted: [Bool], ties: [Tie], given: Rules) -> List<Offset?> {
  (known, tolerance) = (given.offsets, given.tolerance)
  var offsets = is_trusted.map(trusted => if trusted { some(Offset(0)) } else { none })
  for _ in is_trusted {
    before = copy offsets
    for line in 0..is_trusted.size {
      if before[line] is not none { continue }

      var voters = 0, votes = known.map(_ => 0)
      for link in ties {
        var errors = List<Int>()
        for pair in link.delays {
          (some(first), some(second)) = pair else continue
          if link.first == line and before[link.second] is some(shift) {
            errors.push(first - second + shift)
          }

          if link.second == line and before[link.first] is some(shift) {
            errors.push(second - first + shift)
          }
        }

        if not errors.is_empty() { voters += 1 }
        for index, offset in known {
          agreeing = errors.count(error => (error - offset).abs() <= tolerance)
          if 2 * agreeing > errors.size { votes[index] += 1 }
        }
      }

      if voters < given.min_votes { continue }
      for index, count in votes {
        if 2 * count > voters and votes.count(other => other >= count) == 1 {
          offsets[line] = known[index]
        }
      }
    }
  }

  offsets
}

fn random_delay(edit rng: random.Rng) -> Delay? {
  if rng.below(8) == 0 { none } else { Delay(rng.below(7)) }
}

test "a slow model agrees, and the order of lines and offsets doesn't matter" (seed: u64) {
  var rng = random.new(seed), ties = List<Tie>()
  count = 8
  is_trusted = List.filled_by(count, _ => rng.below(5) == 0)
  for _ in 0..rng.below(25) {
    first = rng.below(count)
    second = (first + 1 + rng.below(count - 1)) % count
    size = if rng.below(2) == 0 { 1 } else { 2 + rng.below(3) }
    delays = List.filled_by(size, _ => (random_delay(edit rng), random_delay(edit rng)))
    ties.push(Tie { first, second, delays })
  }

  min_votes = MinVotes(if rng.below(3) == 0 { 2 + rng.below(2) } else { 1 })
  drawn = Rules { offsets: [0, 2, -3], tolerance: 1, min_votes }
  outcomes = calibrate(network(is_trusted, ties), drawn).outcomes
  expect outcomes.map(outcome => outcome.offset()) == model_offsets(is_trusted, ties, drawn)

  flipped = ties.reversed().map(link => {
    Tie {
      first: count - 1 - link.first,
      second: count - 1 - link.second,
      delays: link.delays.reversed(),
    }
  })

  backward = network(is_trusted.reversed(), flipped)
  expect calibrate(backward, Rules { ..drawn, offsets: [-3, 2, 0] }).outcomes.reversed() == outcomes
}
