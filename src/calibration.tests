import random
import ./survey { Delay, Point }
import ./track { Reading }

const rules = Rules { offsets: [0, 500, -300], tolerance: 50 }

// Two lines that cross, and the delay that each recorded there.
data Tie { first: Size, second: Size, first_delay: Delay?, second_delay: Delay? }

fn tie(first: Size, first_delay: Delay?, second: Size, second_delay: Delay?) -> Tie {
  Tie { first, second, first_delay, second_delay }
}

fn network(is_trusted: [Bool], ties: [Tie]) -> List<Line> {
  var lines = is_trusted.map(trusted => Line { is_trusted: trusted, crossings: [], places: [] })
  for link in ties {
    at = Point { x: 0, y: 0 }
    here = Reading { sample: 0, delay: link.first_delay }
    there = Reading { sample: 0, delay: link.second_delay }
    lines[link.first].crossings.push(Crossing { other: link.second, at, here, there })
    lines[link.second].crossings.push(Crossing { other: link.first, at, here: there, there: here })
  }

  lines
}

test "an offset passes down a chain, by corrected delays" {
  lines = network([true, false, false], [tie(0, 1000, 1, 1500), tie(1, 2500, 2, 1700)])
  expect calibrate(lines, rules) == [:trusted, :corrected(500, 1), :corrected(-300, 2)]
}

test "trusted lines stay as they are, even if they disagree" {
  lines = network([true, true], [tie(0, 1000, 1, 1500)])
  expect calibrate(lines, rules) == [:trusted, :trusted]
}

test "lines that only cross each other stay unresolved" {
  lines = network([true, false, false], [tie(1, 1000, 2, 1000)])
  expect calibrate(lines, rules) == [:trusted, :unresolved(:no_chain), :unresolved(:no_chain)]
}

test "a missing echo is no link, though a zero there would agree" {
  lines = network([true, false, false], [tie(0, none, 1, 500), tie(0, 300, 2, none)])
  expect calibrate(lines, rules) == [:trusted, :unresolved(:no_chain), :unresolved(:no_chain)]
}

test "missing echoes don't count against a majority" {
  lines = network([true, false], [tie(0, none, 1, 9), tie(0, 9, 1, none), tie(0, 1000, 1, 1500)])
  expect calibrate(lines, rules) == [:trusted, :corrected(500, 1)]
}

test "a chain stops at a line that fits no known offset" {
  lines = network([true, false, false], [tie(0, 1000, 1, 1200), tie(1, 1000, 2, 1000)])
  expect calibrate(lines, rules) == [:trusted, :unresolved(:no_majority), :unresolved(:no_chain)]
}

test "a split vote is taken again when another line is settled" {
  ties = [tie(0, 1000, 1, 1000), tie(0, 1000, 1, 1500), tie(0, 900, 2, 900), tie(2, 700, 1, 1200)]
  expect calibrate(network([true, false, false], ties), rules)
    == [:trusted, :corrected(500, 2), :corrected(0, 1)]
}

test "a line that's settled in the same round has no vote" {
  ties = [tie(0, 1000, 1, 1000), tie(0, 1000, 2, 1000), tie(1, 1000, 2, 1500)]
  expect calibrate(network([true, false, false], ties), rules)
    == [:trusted, :corrected(0, 1), :corrected(0, 1)]
}

// A slow model, in which every line votes in every round on the offsets from the round before.
fn model_offsets(
  is_trusted: [Bool],
  ties: [Tie],
  known: [Offset],
  tolerance: Int,
) -> List<Offset?> {
  var offsets = is_trusted.map(trusted => if trusted { some(Offset(0)) } else { none })
  for _ in is_trusted {
    before = copy offsets
    for line in 0..is_trusted.size {
      if before[line] is not none { continue }

      var errors = List<Int>()
      for link in ties {
        (some(first), some(second)) = (link.first_delay, link.second_delay) else continue
        if link.first == line and before[link.second] is some(shift) {
          errors.push(first - second + shift)
        }

        if link.second == line and before[link.first] is some(shift) {
          errors.push(second - first + shift)
        }
      }

      votes = known.map(offset => errors.count(error => (error - offset).abs() <= tolerance))
      for index, count in votes {
        if 2 * count > errors.size and votes.count(other => other >= count) == 1 {
          offsets[line] = known[index]
        }
      }
    }
  }

  offsets
}

fn random_delay(edit rng: random.Rng) -> Delay? {
  if rng.below(8) == 0 { none } else { Delay(rng.below(7)) }
}

test "a slow model agrees, and the order of lines and offsets doesn't matter" (seed: u64) {
  var rng = random.new(seed), ties = List<Tie>()
  count = 8
  is_trusted = List.filled_by(count, _ => rng.below(5) == 0)
  for _ in 0..rng.below(25) {
    first = rng.below(count)
    second = (first + 1 + rng.below(count - 1)) % count
    ties.push(tie(first, random_delay(edit rng), second, random_delay(edit rng)))
  }

  outcomes = calibrate(network(is_trusted, ties), Rules { offsets: [0, 2, -3], tolerance: 1 })
  expect outcomes.map(outcome => outcome.offset()) == model_offsets(is_trusted, ties, [0, 2, -3], 1)

  flipped = ties.reversed().map(link => {
    Tie { ..link, first: count - 1 - link.first, second: count - 1 - link.second }
  })

  backward = network(is_trusted.reversed(), flipped)
  expect calibrate(backward, Rules { offsets: [-3, 2, 0], tolerance: 1 }).reversed() == outcomes
}
