// Keeps what each line's places have said so far. A place is counted once, when its other line is
// settled, so a line that waits through many rounds isn't gone through again in each.
//
// The Ledger holds all of the evidence, and decides nothing. It answers two questions about a line:
// - Its Tally is how many of its places support each offset, which decides a line in no campaign.
// - Its estimate is a member's one vote, which `campaigns.Poll` asks for to decide the campaign.
part proofs/evidence

import ./ballots { estimate_of, implied_at, known_outside, usable, votes }
import ./median
import ./outcome { Outcome, known_before }
import ./survey_line { Line }
import ./vote { Rules, Tally }

// What one line's counted places say. Only a member has `values`, which are those of its places
// outside its campaign. Their median is its estimate.
type Evidence { is_counted: List<Bool>, tally: Tally, values: median.Running }

fn Evidence.new(line: Line, rules: Rules) -> Evidence {
  claim result.is_counted == List.filled(line.places.size, false)
  claim every lines: [Line] {
    every known: [Int?] { result.is_sound(lines, line, known, rules) }
  }

  Evidence {
    is_counted: List.filled(line.places.size, false),
    tally: Tally(rules),
    values: median.Running(),
  }
}

fn Evidence.count_place(
  edit self,
  lines: [Line],
  line: Line,
  at: Size,
  outcomes: [Outcome],
  round: Size,
  rules: Rules,
) {
  spec known = known_before(outcomes, round)
  require not @is_counted[at]
  proved require @is_sound(lines, line, known, rules)
  claim @is_sound(lines, line, known, rules)
  claim @is_counted == (old @is_counted).with_item_at(at, true)

  spec cast = votes(line, known)
  spec cast_outside = votes(line, known_outside(lines, line.campaign, known))
  prove known_outside(lines, none, known) == known
  proof one_more_counted(cast, @is_counted, at)
  proof tally_grows(masked(cast, @is_counted), at, cast[at], rules)
  proof one_more_counted(cast_outside, @is_counted, at)
  proof values_grow(masked(cast_outside, @is_counted), at, cast_outside[at])

  @is_counted[at] = true
  place = line.places[at]
  @tally.add(rules, implied_at(lines, line, place, outcomes, round, left_out: none))
  if line.campaign is none { return }
  outside = implied_at(lines, line, place, outcomes, round, left_out: line.campaign)
  if median.of(outside) is some(value) { @values.add(value) }
}

// Both lists are in the order of the lines. `places_with` has the places that others have with
// each, as the position of their line and their position in that.
pub type Ledger { by_line: List<Evidence>, places_with: List<List<(Size, Size)>> }

pub fn Ledger.new(lines: [Line], rules: Rules) -> Ledger {
  claim every known: [Int?] {
    if known.all(offset => offset is none) { result.is_current(lines, known, rules) }
  }

  Ledger { by_line: lines.map(line => Evidence(line, rules)), places_with: places_by_other(lines) }
}

pub fn Ledger.tally(self, line: Size) -> read Tally { @by_line[line].tally }

// The estimate of each of these members that has one.
pub fn Ledger.estimates(self, members: [Size]) -> List<Int> {
  claim result == @estimates_of(members)

  members.filter_map(member => @by_line[member].values.median())
}

fn places_by_other(lines: [Line]) -> List<List<(Size, Size)>> {
  claim lists_places(result, lines)

  var places_with = List.filled(lines.size, List<(Size, Size)>())
  for index, line in lines {
    for at, place in line.places { places_with[place.other].push((index, at)) }
  }

  places_with
}

// Counts the places with the lines that were settled in the round before. Returns the lines that
// have such a place, since only those have new evidence.
pub fn Ledger.count_news(
  edit self,
  lines: [Line],
  outcomes: [Outcome],
  settled: [Size],
  round: Size,
  rules: Rules,
) -> List<Size> {
  spec known = known_before(outcomes, round)
  proved require @is_current(lines, known_before(outcomes, round - 1), rules)
  proved require outcomes.size == lines.size
    and every other, outcome in outcomes { settled.has(other) == (outcome.round() == round - 1) }

  claim @is_current(lines, known, rules)
  claim every index, line in lines {
    every place in line.places {
      if settled.has(place.other) { result.has(index) }
    }
  }

  proof stays_sound(self, lines, known_before(outcomes, round - 1), known, rules)
  var informed = Set<Size>()
  spec before = self
  for done, other in settled {
    invariant every index, line in lines {
      every at, place in line.places {
        is_new = settled[..done].has(place.other)
        @by_line[index].is_counted[at] == (before.by_line[index].is_counted[at] or is_new)
          and if is_new { informed.has(index) }
      }
    }

    @count_places_with(other, lines, outcomes, round, rules)
    for (index, _) in @places_with[other] { informed.add(index) }
  }

  informed.keys()
}

fn Ledger.count_places_with(
  edit self,
  other: Size,
  lines: [Line],
  outcomes: [Outcome],
  round: Size,
  rules: Rules,
) {
  spec known = known_before(outcomes, round)
  proved require lists_places(@places_with, lines) and @is_sound(lines, known, rules)
  claim @places_with == old @places_with and @is_sound(lines, known, rules)
  claim every index, line in lines {
    every at, place in line.places {
      @by_line[index].is_counted[at]
        == ((old @by_line)[index].is_counted[at] or place.other == other)
    }
  }

  for done, (index, at) in @places_with[other] {
    invariant @is_sound(lines, known, rules) and every own, line in lines {
      every place in 0..line.places.size {
        @by_line[own].is_counted[place]
          == ((old @by_line)[own].is_counted[place]
            or @places_with[other][..done].has((own, place)))
      }
    }

    @by_line[index].count_place(lines, lines[index], at, outcomes, round, rules)
  }
}
