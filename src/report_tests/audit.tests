// Works out every place, choice, verdict and thickness again from the reports, as a reader could.
// It's a slow model, so it shares no logic with the program.
import csv
import ../survey { Sample }
import ../thickness
import ../vote { Rules }
import ./generators { Survey }
import ./helpers { printed, rows_of }

pub data LineRow {
  file: Text,
  status: Text,
  offset_ns: Int?,
  round: Int?,
  crossings: Int,
  supporting: Int,
  contradicting: Int,
  note: Text,
  campaign: Text,
  estimate_ns: Int?,
}

type Position = Decimal(1)

data CrossingRow {
  file: Text,
  sample: Size,
  other_file: Text,
  x_m: Position,
  y_m: Position,
  delay_ns: Int?,
  other_delay_ns: Int?,
  implied_offset_ns: Int?,
  verdict: Text,
  voted: Bool,
  place: Int,
}

data ThicknessRow { file: Text, delay_ns: Int?, thickness_m: thickness.Meters?, status: Text }

pub LineRow is csv.Csv
CrossingRow is csv.Csv
ThicknessRow is csv.Csv

fn are_fellows(first: LineRow, second: LineRow) -> Bool {
  first.campaign != "" and first.campaign == second.campaign
}

fn line_named(lines: [LineRow], file: Str) -> LineRow {
  lines.first_where(line => line.file == file) else panic("no such line")
}

// `last_vote` is the round in which the line or its campaign was decided, if it was.
fn audit_crossing(row: CrossingRow, own: LineRow, other: LineRow, tolerance: Int, last_vote: Int?) {
  (some(here), some(there)) = (row.delay_ns, row.other_delay_ns) else {
    expect row.verdict == "no_echo" and row.implied_offset_ns is none and not row.voted
    return
  }

  (some(other_offset), some(other_round)) = (other.offset_ns, other.round) else {
    expect row.verdict == "unresolved" and row.implied_offset_ns is none and not row.voted
    return
  }

  expect row.implied_offset_ns == here - there + other_offset
  (some(offset), some(round)) = (own.offset_ns, last_vote) else {
    expect row.verdict == "unresolved" and row.voted
    return
  }

  misfit = ((here - offset) - (there - other_offset)).abs()
  expect row.verdict == if misfit <= tolerance { "supports" } else { "contradicts" }
  expect row.voted == (other_round < round)
  if are_fellows(own, other) { expect not row.voted }
}

// How far the row's position is in the direction of its leg.
fn headway(row: CrossingRow, samples: [Sample]) -> Int {
  (from, to) = (samples[row.sample - 1].at, samples[min(row.sample, samples.size - 1)].at)
  row.x_m.units * (to.x - from.x) + row.y_m.units * (to.y - from.y)
}

// Walks the line's path once for each other line, and numbers the places again.
fn audit_places(rows: [CrossingRow], samples: [Sample], meters: Int) {
  for _, shared_rows in rows.group_by(row => row.other_file) {
    walk = shared_rows.sorted_by(row => (row.sample, headway(row, samples)))
    var place = 1, previous = walk[0]
    for row in walk {
      (east, north) = (row.x_m.units - previous.x_m.units, row.y_m.units - previous.y_m.units)
      if east * east + north * north > 100 * meters * meters { place += 1 }
      expect row.place == place
      previous = row
    }
  }
}

fn by_place(rows: [CrossingRow]) -> List<List<CrossingRow>> {
  rows.group_by(row => (row.other_file, row.place)).values()
}

// In how many of the groups more than half of the rows pass.
fn majorities(groups: [List<CrossingRow>], passes: fn(CrossingRow) -> Bool) -> Size {
  groups.count(rows => 2 * rows.count(passes) > rows.size)
}

// Drops the least and the greatest until one or two are left.
fn middle_values(values: [Int]) -> List<Int> {
  var left = values.sorted()
  while left.size > 2 { left = copy left[1..left.size - 1] }
  left
}

fn plain_median(values: [Int]) -> Int? {
  left = middle_values(values)
  (try left.first() + try left.last() + 1).floor_div(2)
}

fn estimate_of(rows: [CrossingRow]) -> Int? {
  implied = by_place(rows).map(place => place.filter_map(row => row.implied_offset_ns))
  plain_median(implied.filter_map(values => plain_median(values)))
}

// How many of the places support each of the offsets.
fn tally_of(votes: [List<CrossingRow>], rules: Rules) -> List<Size> {
  rules.offsets.map(offset => majorities(votes, row => {
    row.implied_offset_ns is some(implied) and (implied - offset).abs() <= rules.tolerance
  }))
}

// Why the line should be disputed, in the words that are printed.
fn dispute_of(line: LineRow, lines: [LineRow], rows: [CrossingRow], rules: Rules) -> Text? {
  if line.contradicting > 0 and line.supporting <= line.contradicting {
    return "its places are {line.supporting} for and {line.contradicting} against"
  }

  if line.campaign == "" { return none }
  votes = by_place(usable_rows(line, lines, rows, try line.round))
  tally = tally_of(votes, rules)
  winner = try tally.find_where(count => {
    2 * count > votes.size and tally.count(other => other >= count) == 1
  })

  offset = rules.offsets[winner]
  if line.offset_ns == Int(offset) { none } else { "earlier lines give it {offset}" }
}

// Takes the line's vote again, from the rows that say they had a part in it.
fn audit_line(
  line: LineRow,
  is_trusted: Bool,
  is_disputed: Bool,
  rows: [CrossingRow],
  rules: Rules,
) {
  expect line.crossings == rows.size
  judged = by_place(rows.filter(row => row.verdict is "supports" | "contradicts"))
  expect line.supporting == majorities(judged, row => row.verdict == "supports")
  expect line.contradicting == judged.size - line.supporting

  votes = by_place(rows.filter(row => row.voted))
  tally = tally_of(votes, rules)
  most = tally.max() else 0
  dispute = if is_disputed { "disputed" } else { "" }
  choice = "{line.status},{line.offset_ns.map(offset => "{offset}") else ""},{line.note}"
  if is_trusted {
    expect choice == "trusted,0,{dispute}"
  } else if line.campaign != "" {
    // The rest of a member's choice is audited with its campaign.
    if line.status == "corrected" { expect line.note == dispute }
  } else if votes.is_empty() {
    expect choice == "unresolved,,no_chain"
  } else if votes.size < rules.min_votes {
    expect choice == "unresolved,,too_few"
  } else if 2 * most <= votes.size {
    expect choice == "unresolved,,no_majority"
  } else if tally.count(count => count == most) > 1 {
    expect choice == "unresolved,,tied"
  } else {
    winner = tally.find(most) else panic("it's one of them")
    expect choice == "corrected,{rules.offsets[winner]},{dispute}"
  }
}

// The line's usable crossings with lines that were settled before the round.
fn usable_rows(
  line: LineRow,
  lines: [LineRow],
  rows: [CrossingRow],
  round: Int,
) -> List<CrossingRow> {
  rows.filter(row => {
    row.file == line.file
      and row.implied_offset_ns is not none
      and line_named(lines, row.other_file).round is some(settled)
      and settled < round
  })
}

fn estimate_in(line: LineRow, lines: [LineRow], rows: [CrossingRow], round: Int) -> Int? {
  usable = usable_rows(line, lines, rows, round)
  estimate_of(usable.filter(row => not are_fellows(line, line_named(lines, row.other_file))))
}

fn offsets_that_fit(votes: [Int], rules: Rules) -> List<vote.Offset> {
  rules.offsets.filter(offset => {
    middle_values(votes).all(value => (value - offset).abs() <= rules.tolerance)
  })
}

// Holds the campaign's votes again, round by round. Returns the round that decided it.
fn audit_campaign(
  name: Str,
  reported: Str,
  lines: [LineRow],
  rows: [CrossingRow],
  rules: Rules,
) -> Int? {
  members = lines.filter(line => line.campaign == name)
  estimates = members.filter_map(line => line.estimate_ns)
  corrected = members.count(line => line.status == "corrected")
  middle = plain_median(estimates).map(value => "{value}") else ""
  tally = "{members.size},{corrected},{estimates.size},{middle}"

  var doubt: Text = "no_chain"
  for round in 1..=lines.size {
    votes = members.filter_map(line => estimate_in(line, lines, rows, round))
    if votes.is_empty() { continue }
    fits = offsets_that_fit(votes, rules)
    if votes.size < rules.min_votes or fits.size != 1 {
      doubt = if votes.size < rules.min_votes {
        "too_few"
      } else if fits.is_empty() {
        "no_fit"
      } else {
        "tied"
      }

      continue
    }

    dispute = if offsets_that_fit(estimates, rules).has(fits[0]) { "" } else { "disputed" }
    expect reported == "{name},{fits[0]},{round},{tally},{dispute}"
    for line in members {
      later = List.filled_by(lines.size, step => round + step)
      reached = later.find_where(at => not usable_rows(line, lines, rows, at).is_empty())
      expect line.round == reached.map(step => round + step)
      expect if reached is none { line.note == "no_chain" } else { line.offset_ns == Int(fits[0]) }
    }

    return round
  }

  expect reported == "{name},,,{tally},{doubt}"
  for line in members {
    has_chain = not usable_rows(line, lines, rows, lines.size).is_empty()
    expect line.status == "unresolved" and line.note == if has_chain { doubt } else { "no_chain" }
  }

  none
}

fn audit_thickness(row: ThicknessRow, line: LineRow) {
  match (row.delay_ns, line.offset_ns) {
    (none, _) => expect row.status == "no_echo" and row.thickness_m is none
    (_, none) => expect row.status == "unresolved" and row.thickness_m is none
    (some(delay), some(offset)) if delay < offset =>
      expect row.status == "negative" and row.thickness_m is none
    (some(delay), some(offset)) => {
      // At 168.5 m/µs, each nanosecond is 8.425 cm of ice.
      expect row.status == "ok"
      expect row.thickness_m?.units == ((delay - offset) * 8425 + 500) / 1000
    }
  }
}

pub fn audit(drawn: Survey) {
  analysis = drawn.analysis()
  lines = csv.decode<LineRow>(rows_of(analysis, :lines).join("\n"), ',')
  crossing_rows = csv.decode<CrossingRow>(rows_of(analysis, :crossings).join("\n"), ',')
  thickness_rows = csv.decode<ThicknessRow>(rows_of(analysis, :thickness).join("\n"), ',')

  expect lines.map(line => line.file) == drawn.sources.map(input => input.name)
  campaign_rows = rows_of(analysis, :campaigns)[1..]
  expect campaign_rows.size == drawn.campaign_names.size
  var decided_in = Map<Text, Int?>()
  for index, name in drawn.campaign_names {
    decided_in[name] = audit_campaign(name, campaign_rows[index], lines, crossing_rows, drawn.rules)
  }

  var disputes = List<Text>()
  for index, line in lines {
    input = drawn.sources[index]
    expect line.campaign
      == if input.is_trusted { "" } else { input.listings.first()?.campaign else "" }
    rows = crossing_rows.filter(row => row.file == line.file)
    audit_places(rows, input.samples, drawn.distance)
    dispute = dispute_of(line, lines, rows, drawn.rules)
    if dispute is some(reason) { disputes.push("{line.file} is disputed: {reason}") }
    audit_line(line, input.is_trusted, dispute is not none, rows, drawn.rules)
    expect line.estimate_ns == estimate_in(line, lines, rows, lines.size)
    last_vote = if line.campaign == "" { line.round } else { decided_in[line.campaign] }
    for row in rows {
      audit_crossing(row, line, line_named(lines, row.other_file), drawn.rules.tolerance, last_vote)
    }

    samples = thickness_rows.filter(row => row.file == line.file)
    expect samples.map(row => row.delay_ns)
      == input.samples.map(one => one.delay.map(ns => Int(ns)))
    for row in samples { audit_thickness(row, line) }
  }

  expect printed(analysis).lines()[1 + campaign_rows.size..].map(line => Text(line)) == disputes
}
