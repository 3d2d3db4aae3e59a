import random
import tasks
import ./archive { Source }
import ./places { VoteDistance }
import ./survey { Coordinate, Delay, Point, Sample }
import ./track { MaxGap }
import ./vote { Rules }

// The rows are as in a raw CSV, with spaces between them.
fn source(name: Str, is_trusted: Bool, rows: Str) -> Source {
  Source { name, is_trusted, samples: raw_csv.parse(raw_csv.header + rows.replace(" ", "\n")) }
}

fn analyze(take sources: List<Source>) -> Analysis {
  Analysis.new(sources, Rules { offsets: [0, 500], tolerance: 50 })
}

// "base" runs east, and the three others cross it.
fn example() -> Analysis {
  analyze([
    source("base", true, "0,0,1000 100,0,2000"),
    source("late", false, "10,-10,1610 10,10,1610 10,20, 10,30,499"),
    source("odd", false, "20,-10,1400 20,10,1400"),
    source("deaf, \"old\"", false, "30,-10, 30,10,1300"),
  ])
}

// The report's header and rows.
fn rows_of(analysis: Analysis, report: Report, marker: Marker? = none) -> List<Text> {
  var out = List<u8>()
  report.write(analysis, ThicknessOptions { speed: 168.5, marker }, bytes => out.extend(bytes))
  out.utf8_lossy().lines().map(row => Text(row))
}

fn printed(analysis: Analysis, marker: Marker? = none) -> Text {
  summary(analysis, [], ThicknessOptions { speed: 168.5, marker })
}

test "the report on lines gives each choice, or why there's none" {
  expect rows_of(example(), :lines) == [
    "file,status,offset_ns,round,crossings,supporting,contradicting,note,campaign,estimate_ns",
    "base,trusted,0,0,3,1,0,,,-10",
    "late,corrected,500,1,1,1,0,,,510",
    "odd,unresolved,,,1,0,0,no_majority,,200",
    `"deaf, ""old""",unresolved,,,1,0,0,no_chain,,`,
  ]
  expect printed(example()) == "1 trusted, 1 corrected, 2 unresolved\n"
}

test "the report on crossings lists each under both of its lines" {
  expect rows_of(example(), :crossings)[1..] == [
    "base,1,late,1,10.0,0.0,1100,1610,-10,supports,no,1",
    "base,1,odd,1,20.0,0.0,1200,1400,,unresolved,no,1",
    `base,1,"deaf, ""old""",1,30.0,0.0,1300,,,no_echo,no,1`,
    "late,1,base,1,10.0,0.0,1610,1100,510,supports,yes,1",
    "odd,1,base,1,20.0,0.0,1400,1200,200,unresolved,yes,1",
    `"deaf, ""old""",1,base,1,30.0,0.0,,1300,,no_echo,no,1`,
  ]
}

test "a thickness is blank unless it's known" {
  expect rows_of(example(), :thickness)[1..] == [
    "base,1,0.0,0.0,1000,84.25,ok",
    "base,2,100.0,0.0,2000,168.50,ok",
    "late,1,10.0,-10.0,1610,93.52,ok",
    "late,2,10.0,10.0,1610,93.52,ok",
    "late,3,10.0,20.0,,,no_echo",
    "late,4,10.0,30.0,499,,negative",
    "odd,1,20.0,-10.0,1400,,unresolved",
    "odd,2,20.0,10.0,1400,,unresolved",
    `"deaf, ""old""",1,30.0,-10.0,,,no_echo`,
    `"deaf, ""old""",2,30.0,10.0,1300,,unresolved`,
  ]
}

test "trusted lines that disagree are disputed, and not adjusted" {
  analysis =
    analyze([source("a", true, "0,0,1000 9,0,1000"), source("b", true, "5,-5,1500 5,5,1500")])

  expect rows_of(analysis, :lines)[1..]
    == ["a,trusted,0,0,1,0,1,disputed,,-500", "b,trusted,0,0,1,0,1,disputed,,500"]
  expect printed(analysis).lines()[1] == "a is disputed: its places are 0 for and 1 against"
}

test "a line is disputed unless more places are for it than against" {
  base = source("base", true, "0,0,1000 90,0,1000")
  good = source("good", true, "10,0,1000")
  bad = source("bad", true, "20,0,1500")

  even = analyze([base, good, bad])
  expect rows_of(even, :lines)[1] == "base,trusted,0,0,2,1,1,disputed,,-250"
  expect printed(even).lines()[1] == "base is disputed: its places are 1 for and 1 against"

  ahead = analyze([base, good, bad, source("also good", true, "30,0,1000")])
  expect rows_of(ahead, :lines)[1] == "base,trusted,0,0,3,2,1,,,0"
}

test "a crossing with no echo joins two places, and has no say in the one that they make" {
  base = source("base", true, "-10,0,1000 900,0,1000")
  line = source("line", false, "0,0,1500 400,0, 800,0,1500")
  expect rows_of(analyze([base, line]), :lines)[2] == "line,corrected,500,1,3,1,0,,,500"
}

test "each line forms its own places" {
  base = source("base", true, "-10,0,1000 3000,0,1000")
  line = source("line", true, "0,0,1000 0,5,1000 2000,5,1500 2000,-5,1500 9,-5,1000 9,0,1000")
  expect rows_of(analyze([base, line]), :lines)[1..]
    == ["base,trusted,0,0,3,1,1,disputed,,-250", "line,trusted,0,0,3,2,1,,,0"]
}

test "lines that are corrected in the same round have no vote on each other" {
  analysis = analyze([
    source("base", true, "0,0,1000 90,0,1000"),
    source("up", false, "10,0,1000 30,20,1000"),
    source("back", false, "30,0,1500 10,20,1500"),
  ])

  expect rows_of(analysis, :crossings)[3..] == [
    "up,1,base,1,10.0,0.0,1000,1000,0,supports,yes,1",
    "up,1,back,1,20.0,10.0,1000,1500,0,supports,no,1",
    "back,1,base,1,30.0,0.0,1500,1000,500,supports,yes,1",
    "back,1,up,1,20.0,10.0,1500,1000,500,supports,no,1",
  ]
}

data Survey {
  sources: List<Source>,
  rules: Rules,
  max_gap: MaxGap?,
  distance: VoteDistance,
  campaign_names: List<Text>,
}

fn Survey.analysis(self) -> Analysis {
  Analysis.new(@sources, @rules, @max_gap, @distance, @campaign_names)
}

// A few stops on a grid of 6 by 6 meters, over a flat bed. Some echoes are missing or wrong.
fn random_line(edit rng: random.Rng, offset: Int, most_stops: Size) -> List<Sample> {
  List.filled_by(rng.below(most_stops + 1), _ => Sample {
    at: Point { x: Coordinate(10 * rng.below(6)), y: Coordinate(10 * rng.below(6)) },
    delay: match rng.below(10) {
      0 => none
      1 => some(Delay(100 * rng.below(20)))
      else => some(Delay(1000 + offset + rng.below(20)))
    },
  })
}

// Two of the offsets are close enough to tie, and some of the campaigns' lines are misfiled.
fn random_survey(edit rng: random.Rng, campaign_count: Size) -> Survey {
  min_votes = vote.MinVotes(if rng.below(3) == 0 { 2 + rng.below(3) } else { 1 })
  rules = Rules { offsets: [0, 500, -300, 560], tolerance: 40, min_votes }
  most_stops: Size = if rng.below(3) == 0 { 9 } else { 4 }
  campaign_names = List.filled_by(campaign_count, index => "season{index}")
  instruments = campaign_names.map(_ => rules.offsets[rng.below(4)])
  sources = List.filled_by(7, index => {
    (name, is_trusted) = ("line{index}", index == 0 or rng.below(8) == 0)
    var offset = rules.offsets[rng.below(4)], listings = List<archive.Listing>()
    if campaign_count > 0 and rng.below(4) > 0 {
      campaign = rng.below(campaign_count)
      listings.push(archive.Listing { campaign: campaign_names[campaign], file: name })
      if rng.below(4) > 0 { offset = instruments[campaign] }
    }

    samples = random_line(edit rng, if is_trusted { 0 } else { offset }, most_stops)
    Source { name, is_trusted, samples, listings }
  })

  max_gap = if rng.below(2) == 0 { none } else { some(MaxGap(rng.below(6))) }
  Survey { sources, rules, max_gap, distance: VoteDistance(rng.below(4)), campaign_names }
}

fn all_rows(analysis: Analysis) -> List<Text> {
  Report.all.flat_map(report => rows_of(analysis, report))
    + printed(analysis).lines().map(line => Text(line))
}

fn expect_any_order_to_agree(edit rng: random.Rng, take drawn: Survey) {
  before = all_rows(drawn.analysis())
  rng.shuffle(edit drawn.sources)
  rng.shuffle(edit drawn.rules.offsets)
  rng.shuffle(edit drawn.campaign_names)
  expect all_rows(drawn.analysis()).sorted() == before.sorted()
}

test "the order of the files and offsets changes only the order of the rows" (seed: u64) {
  var rng = random.new(seed)
  drawn = random_survey(edit rng, each(0, 1, 3))
  expect_any_order_to_agree(edit rng, drawn)
}

data LineRow {
  file: Text,
  status: Text,
  offset_ns: Int?,
  round: Int?,
  crossings: Int,
  supporting: Int,
  contradicting: Int,
  note: Text,
  campaign: Text,
  estimate_ns: Int?,
}

type Position = Decimal(1)

data CrossingRow {
  file: Text,
  sample: Size,
  other_file: Text,
  x_m: Position,
  y_m: Position,
  delay_ns: Int?,
  other_delay_ns: Int?,
  implied_offset_ns: Int?,
  verdict: Text,
  voted: Bool,
  place: Int,
}

data ThicknessRow { file: Text, delay_ns: Int?, thickness_m: thickness.Meters?, status: Text }

LineRow is csv.Csv
CrossingRow is csv.Csv
ThicknessRow is csv.Csv

fn are_fellows(first: LineRow, second: LineRow) -> Bool {
  first.campaign != "" and first.campaign == second.campaign
}

fn line_named(lines: [LineRow], file: Str) -> LineRow {
  lines.first_where(line => line.file == file) else panic("no such line")
}

// `last_vote` is the round in which the line or its campaign was decided, if it was.
fn audit_crossing(row: CrossingRow, own: LineRow, other: LineRow, tolerance: Int, last_vote: Int?) {
  (some(here), some(there)) = (row.delay_ns, row.other_delay_ns) else {
    expect row.verdict == "no_echo" and row.implied_offset_ns is none and not row.voted
    return
  }

  (some(other_offset), some(other_round)) = (other.offset_ns, other.round) else {
    expect row.verdict == "unresolved" and row.implied_offset_ns is none and not row.voted
    return
  }

  expect row.implied_offset_ns == here - there + other_offset
  (some(offset), some(round)) = (own.offset_ns, last_vote) else {
    expect row.verdict == "unresolved" and row.voted
    return
  }

  misfit = ((here - offset) - (there - other_offset)).abs()
  expect row.verdict == if misfit <= tolerance { "supports" } else { "contradicts" }
  expect row.voted == (other_round < round)
  if are_fellows(own, other) { expect not row.voted }
}

// How far the row's position is in the direction of its leg.
fn headway(row: CrossingRow, samples: [Sample]) -> Int {
  (from, to) = (samples[row.sample - 1].at, samples[min(row.sample, samples.size - 1)].at)
  row.x_m.units * (to.x - from.x) + row.y_m.units * (to.y - from.y)
}

// Walks the line's path once for each other line, and numbers the places again.
fn audit_places(rows: [CrossingRow], samples: [Sample], meters: Int) {
  for _, shared_rows in rows.group_by(row => row.other_file) {
    walk = shared_rows.sorted_by(row => (row.sample, headway(row, samples)))
    var place = 1, previous = walk[0]
    for row in walk {
      (east, north) = (row.x_m.units - previous.x_m.units, row.y_m.units - previous.y_m.units)
      if east * east + north * north > 100 * meters * meters { place += 1 }
      expect row.place == place
      previous = row
    }
  }
}

fn by_place(rows: [CrossingRow]) -> List<List<CrossingRow>> {
  rows.group_by(row => (row.other_file, row.place)).values()
}

// In how many of the groups more than half of the rows pass.
fn majorities(groups: [List<CrossingRow>], passes: fn(CrossingRow) -> Bool) -> Size {
  groups.count(rows => 2 * rows.count(passes) > rows.size)
}

// Drops the least and the greatest until one or two are left.
fn middle_values(values: [Int]) -> List<Int> {
  var left = values.sorted()
  while left.size > 2 { left = copy left[1..left.size - 1] }
  left
}

fn plain_median(values: [Int]) -> Int? {
  left = middle_values(values)
  (try left.first() + try left.last() + 1).floor_div(2)
}

fn estimate_of(rows: [CrossingRow]) -> Int? {
  implied = by_place(rows).map(place => place.filter_map(row => row.implied_offset_ns))
  plain_median(implied.filter_map(values => plain_median(values)))
}

// How many of the places support each of the offsets.
fn tally_of(votes: [List<CrossingRow>], rules: Rules) -> List<Size> {
  rules.offsets.map(offset => majorities(votes, row => {
    row.implied_offset_ns is some(implied) and (implied - offset).abs() <= rules.tolerance
  }))
}

// Why the line should be disputed, in the words that are printed.
fn dispute_of(line: LineRow, lines: [LineRow], rows: [CrossingRow], rules: Rules) -> Text? {
  if line.contradicting > 0 and line.supporting <= line.contradicting {
    return "its places are {line.supporting} for and {line.contradicting} against"
  }

  if line.campaign == "" { return none }
  votes = by_place(usable_rows(line, lines, rows, try line.round))
  tally = tally_of(votes, rules)
  winner = try tally.find_where(count => {
    2 * count > votes.size and tally.count(other => other >= count) == 1
  })

  offset = rules.offsets[winner]
  if line.offset_ns == Int(offset) { none } else { "earlier lines give it {offset}" }
}

// Takes the line's vote again, from the rows that say they had a part in it.
fn audit_line(
  line: LineRow,
  is_trusted: Bool,
  is_disputed: Bool,
  rows: [CrossingRow],
  rules: Rules,
) {
  expect line.crossings == rows.size
  judged = by_place(rows.filter(row => row.verdict is "supports" | "contradicts"))
  expect line.supporting == majorities(judged, row => row.verdict == "supports")
  expect line.contradicting == judged.size - line.supporting

  votes = by_place(rows.filter(row => row.voted))
  tally = tally_of(votes, rules)
  most = tally.max() else 0
  dispute = if is_disputed { "disputed" } else { "" }
  choice = "{line.status},{line.offset_ns.map(offset => "{offset}") else ""},{line.note}"
  if is_trusted {
    expect choice == "trusted,0,{dispute}"
  } else if line.campaign != "" {
    // The rest of a member's choice is audited with its campaign.
    if line.status == "corrected" { expect line.note == dispute }
  } else if votes.is_empty() {
    expect choice == "unresolved,,no_chain"
  } else if votes.size < rules.min_votes {
    expect choice == "unresolved,,too_few"
  } else if 2 * most <= votes.size {
    expect choice == "unresolved,,no_majority"
  } else if tally.count(count => count == most) > 1 {
    expect choice == "unresolved,,tied"
  } else {
    winner = tally.find(most) else panic("it's one of them")
    expect choice == "corrected,{rules.offsets[winner]},{dispute}"
  }
}

// The line's usable crossings with lines that were settled before the round.
fn usable_rows(
  line: LineRow,
  lines: [LineRow],
  rows: [CrossingRow],
  round: Int,
) -> List<CrossingRow> {
  rows.filter(row => {
    row.file == line.file
      and row.implied_offset_ns is not none
      and line_named(lines, row.other_file).round is some(settled)
      and settled < round
  })
}

fn estimate_in(line: LineRow, lines: [LineRow], rows: [CrossingRow], round: Int) -> Int? {
  usable = usable_rows(line, lines, rows, round)
  estimate_of(usable.filter(row => not are_fellows(line, line_named(lines, row.other_file))))
}

fn offsets_that_fit(votes: [Int], rules: Rules) -> List<vote.Offset> {
  rules.offsets.filter(offset => {
    middle_values(votes).all(value => (value - offset).abs() <= rules.tolerance)
  })
}

// Holds the campaign's votes again, round by round. Returns the round that decided it.
fn audit_campaign(
  name: Str,
  reported: Str,
  lines: [LineRow],
  rows: [CrossingRow],
  rules: Rules,
) -> Int? {
  members = lines.filter(line => line.campaign == name)
  estimates = members.filter_map(line => line.estimate_ns)
  corrected = members.count(line => line.status == "corrected")
  tally = "{members.size},{corrected},{estimates.size},{number_cell(plain_median(estimates))}"

  var doubt: Text = "no_chain"
  for round in 1..=lines.size {
    votes = members.filter_map(line => estimate_in(line, lines, rows, round))
    if votes.is_empty() { continue }
    fits = offsets_that_fit(votes, rules)
    if votes.size < rules.min_votes or fits.size != 1 {
      doubt = if votes.size < rules.min_votes {
        "too_few"
      } else if fits.is_empty() {
        "no_fit"
      } else {
        "tied"
      }

      continue
    }

    dispute = if offsets_that_fit(estimates, rules).has(fits[0]) { "" } else { "disputed" }
    expect reported == "{name},{fits[0]},{round},{tally},{dispute}"
    for line in members {
      later = List.filled_by(lines.size, step => round + step)
      reached = later.find_where(at => not usable_rows(line, lines, rows, at).is_empty())
      expect line.round == reached.map(step => round + step)
      expect if reached is none { line.note == "no_chain" } else { line.offset_ns == Int(fits[0]) }
    }

    return round
  }

  expect reported == "{name},,,{tally},{doubt}"
  for line in members {
    has_chain = not usable_rows(line, lines, rows, lines.size).is_empty()
    expect line.status == "unresolved" and line.note == if has_chain { doubt } else { "no_chain" }
  }

  none
}

fn audit_thickness(row: ThicknessRow, line: LineRow) {
  match (row.delay_ns, line.offset_ns) {
    (none, _) => expect row.status == "no_echo" and row.thickness_m is none
    (_, none) => expect row.status == "unresolved" and row.thickness_m is none
    (some(delay), some(offset)) if delay < offset =>
      expect row.status == "negative" and row.thickness_m is none
    (some(delay), some(offset)) => {
      // At 168.5 m/µs, each nanosecond is 8.425 cm of ice.
      expect row.status == "ok"
      expect row.thickness_m?.units == ((delay - offset) * 8425 + 500) / 1000
    }
  }
}

fn audit(drawn: Survey) {
  analysis = drawn.analysis()
  lines = csv.decode<LineRow>(rows_of(analysis, :lines).join("\n"), ',')
  crossing_rows = csv.decode<CrossingRow>(rows_of(analysis, :crossings).join("\n"), ',')
  thickness_rows = csv.decode<ThicknessRow>(rows_of(analysis, :thickness).join("\n"), ',')

  expect lines.map(line => line.file) == drawn.sources.map(input => input.name)
  campaign_rows = rows_of(analysis, :campaigns)[1..]
  expect campaign_rows.size == drawn.campaign_names.size
  var decided_in = Map<Text, Int?>()
  for index, name in drawn.campaign_names {
    decided_in[name] = audit_campaign(name, campaign_rows[index], lines, crossing_rows, drawn.rules)
  }

  var disputes = List<Text>()
  for index, line in lines {
    input = drawn.sources[index]
    expect line.campaign
      == if input.is_trusted { "" } else { input.listings.first()?.campaign else "" }
    rows = crossing_rows.filter(row => row.file == line.file)
    audit_places(rows, input.samples, drawn.distance)
    dispute = dispute_of(line, lines, rows, drawn.rules)
    if dispute is some(reason) { disputes.push("{line.file} is disputed: {reason}") }
    audit_line(line, input.is_trusted, dispute is not none, rows, drawn.rules)
    expect line.estimate_ns == estimate_in(line, lines, rows, lines.size)
    last_vote = if line.campaign == "" { line.round } else { decided_in[line.campaign] }
    for row in rows {
      audit_crossing(row, line, line_named(lines, row.other_file), drawn.rules.tolerance, last_vote)
    }

    samples = thickness_rows.filter(row => row.file == line.file)
    expect samples.map(row => row.delay_ns)
      == input.samples.map(one => one.delay.map(ns => Int(ns)))
    for row in samples { audit_thickness(row, line) }
  }

  expect printed(analysis).lines()[1 + campaign_rows.size..].map(line => Text(line)) == disputes
}

test "a reader can work out every choice, verdict and thickness from the reports" (seed: u64) {
  var rng = random.new(seed)
  audit(random_survey(edit rng, each(0, 1, 3)))
}

// Lines with exact echoes, each of which crosses an earlier one at up to three sites. Line 0 is
// trusted, and any of the rest may be filed in the one campaign. Also returns their true offsets.
fn random_tree(edit rng: random.Rng) -> (Survey, List<Int>) {
  min_votes = vote.MinVotes(1 + rng.below(2))
  rules = Rules { offsets: [0, 500, -300], tolerance: 40, min_votes }
  offsets =
    List.filled_by(9, index => if index == 0 { 0 } else { Int(rules.offsets[rng.below(3)]) })
  var sources = List.filled_by(offsets.size, index => {
    name = "line{index}"
    var listings = List<archive.Listing>()
    if rng.below(2) == 0 {
      listings.push(archive.Listing { campaign: "old", file: name })
    }

    Source { name, is_trusted: index == 0, samples: [], listings }
  })

  // A line has no echo on its way between sites, so it only compares with another at those.
  for line in 1..sources.size {
    earlier = rng.below(line)
    for site in 0..1 + rng.below(3) {
      for visitor in [earlier, line] {
        at = Point { x: Coordinate(100 * line), y: Coordinate(100 * site) }
        sources[visitor].samples.extend([
          Sample { at, delay: Delay(1000 + offsets[visitor]) },
          Sample { at: Point { x: 0, y: Coordinate(-100 * visitor) }, delay: none },
        ])
      }
    }
  }

  (Survey { sources, rules, max_gap: none, distance: 0, campaign_names: ["old"] }, offsets)
}

test "with exact echoes, the first line to get a wrong offset is disputed" (seed: u64) {
  var rng = random.new(seed)
  (drawn, offsets) = random_tree(edit rng)
  lines = csv.decode<LineRow>(rows_of(drawn.analysis(), :lines).join("\n"), ',')
  var wrong = List<LineRow>()
  for index, line in lines {
    if line.offset_ns is some(offset) and offset != offsets[index] { wrong.push(line) }
  }

  first_round = wrong.filter_map(line => line.round).min()
  expect wrong.all(line => line.round != first_round or line.note == "disputed")
  audit(drawn)
  expect_any_order_to_agree(edit rng, drawn)
}

test "a marker fills the empty cells, is counted by rows, and changes nothing else" (seed: u64) {
  var rng = random.new(seed)
  analysis = random_survey(edit rng, each(0, 3)).analysis()
  marker = Marker(each("NaN", "-9999.0"))
  plain = rows_of(analysis, :thickness)
  filled = plain.map(
    row => row.split(',').map(cell => Text(if cell == "" { marker } else { cell })).join(",")
  )

  expect rows_of(analysis, :thickness, marker) == filled
  marked = filled.count(row => row.contains(marker))
  expect printed(analysis, marker)
    == "{printed(analysis)}no data: {marked} of {plain.size - 1} marked {marker}\n"
}

// Jumps up and down a diagonal lane, so that most of its legs are close to most of the next lane's.
// It only crosses them where it strays.
fn line_in_lane(edit rng: random.Rng, lane: Int) -> List<Sample> {
  (length, strays_one_in) = (2 + rng.below(1000), 500 + rng.below(20_000))
  List.filled_by(rng.below(1500), _ => {
    along = 10 * rng.below(length)
    across = if rng.below(strays_one_in) == 0 { rng.below(9) } else { 3 * lane + rng.below(3) }
    Sample { at: Point { x: Coordinate(along + across), y: Coordinate(along) }, delay: 1000 }
  })
}

test "an analysis takes memory in proportion to its samples and crossings" (seed: u64) {
  var rng = random.new(seed)
  sources = List.filled_by(3, lane => {
    Source { name: "line{lane}", is_trusted: lane == 0, samples: line_in_lane(edit rng, lane) }
  })

  unlimited = analyze(sources)
  samples = sources.sum(input => input.samples.size)
  listed = unlimited.lines.sum(line => line.crossings.size)
  limits = tasks.Limits { memory: 100_000 + 100 * samples + 300 * listed }
  expect tasks.isolated(limits: limits, () => printed(analyze(sources))) == printed(unlimited)
}

// Crosses the x axis at a site every kilometer. At each it weaves across as often as `times` says,
// and records that site's delay every time.
fn weaving_line(delays: [Delay?], times: [Int]) -> List<Sample> {
  var samples = List<Sample>(), y = -50
  for site, delay in delays {
    for step in 0..times[site] {
      x = Coordinate(10_000 * site + 100 * step)
      samples.push(Sample { at: Point { x, y: Coordinate(y) }, delay })
      y = -y
      samples.push(Sample { at: Point { x, y: Coordinate(y) }, delay })
    }
  }

  samples
}

// All that's concluded about the line and a trusted one on the x axis.
fn conclusions(take samples: List<Sample>, is_trusted: Bool) -> (Text, List<LineRow>) {
  analysis = analyze([
    source("base", true, "-10,0,1000 9000,0,1000"),
    Source { name: "line", is_trusted, samples },
  ])

  rows = csv.decode<LineRow>(rows_of(analysis, :lines).join("\n"), ',')
  (printed(analysis), rows.map(row => LineRow { ..row, crossings: 0 }))
}

test "lingering anywhere changes no offset, estimate, count of votes or dispute" (seed: u64) {
  var rng = random.new(seed)
  picks: List<Delay?> = [1000, 1500, 1200, none]
  delays = List.filled_by(1 + rng.below(8), _ => picks[rng.below(4)])
  times = delays.map(_ => 1 + rng.below(20))
  is_trusted = rng.below(4) == 0

  expect conclusions(weaving_line(delays, times), is_trusted)
    == conclusions(weaving_line(delays, delays.map(_ => 1)), is_trusted)
}

// "late" and "later" give their campaign 500. "misfiled" is filed with them but needs no offset,
// and is reached only through "late". It then misleads "led", which crosses it at three places.
fn with_misfiled_line(min_votes: vote.MinVotes) -> Analysis {
  var members: List<Source> = [
    source("late", false, "0,-5,1500 0,50,1500"),
    source("later", false, "-20,-5,1500 -20,5,1500"),
    source("misfiled", false, "-5,40,1000 9000,40,1000"),
  ]

  for edit member in members {
    member.listings.push(archive.Listing { campaign: "old", file: member.name })
  }

  others: List<Source> = [
    source("base", true, "-50,0,1000 50,0,1000"),
    source("led", false, "6000,40,1000 7000,40,1000 8000,40,1000"),
  ]

  rules = Rules { offsets: [0, 500], tolerance: 50, min_votes }
  Analysis.new(members + others, rules, campaign_names: ["old"])
}

test "a fellow's one place is enough to dispute a member, whatever --min-votes is" {
  expect printed(with_misfiled_line(min_votes: each(1, 2))).lines()[2..] == [
    "late is disputed: its places are 1 for and 1 against",
    "misfiled is disputed: earlier lines give it 0",
  ]
}
