// Keeps what each line's places have said so far. A place is counted once, when its other line is
// settled, so a line that waits through many rounds isn't gone through again in each.
import ./calibration { Line, Outcome, implied_at }
import ./median
import ./vote { Rules, Tally }

// One line's count. Only a member needs `values`, which are those of its places outside its
// campaign.
pub type Evidence {
  is_counted: List<Bool>,
  pub readonly tally: Tally,
  pub readonly values: median.Running,
}

fn Evidence.new(line: Line, rules: Rules) -> Evidence {
  Evidence {
    is_counted: List.filled(line.places.size, false),
    tally: Tally(rules),
    values: median.Running(),
  }
}

fn Evidence.count(
  edit self,
  lines: [Line],
  line: Line,
  at: Size,
  outcomes: [Outcome],
  round: Size,
  rules: Rules,
) {
  require not @is_counted[at]

  @is_counted[at] = true
  place = line.places[at]
  @tally.add(rules, implied_at(lines, line, place, outcomes, round, left_out: none))
  if line.campaign is none { return }
  outside = implied_at(lines, line, place, outcomes, round, left_out: line.campaign)
  if median.of(outside) is some(value) { @values.add(value) }
}

// Both lists are in the order of the lines. `places_with` has the places that others have with
// each, as the position of their line and their position in that.
pub type Ledger { pub readonly by_line: List<Evidence>, places_with: List<List<(Size, Size)>> }

pub fn Ledger.new(lines: [Line], rules: Rules) -> Ledger {
  var places_with = List.filled(lines.size, List<(Size, Size)>())
  for index, line in lines {
    for at, place in line.places { places_with[place.other].push((index, at)) }
  }

  Ledger { by_line: lines.map(line => Evidence(line, rules)), places_with }
}

// Counts the places with the lines that were settled in the round before. Returns the lines that
// have such a place, since only those have new evidence.
pub fn Ledger.count_news(
  edit self,
  lines: [Line],
  outcomes: [Outcome],
  settled: [Size],
  round: Size,
  rules: Rules,
) -> List<Size> {
  var informed = Set<Size>()
  for other in settled {
    for (index, at) in @places_with[other] {
      @by_line[index].count(lines, lines[index], at, outcomes, round, rules)
      informed.add(index)
    }
  }

  informed.keys()
}
