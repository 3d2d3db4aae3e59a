// What has to hold of the reports on any survey.
import csv
import random
import tasks
import ../analysis { Analysis }
import ../archive { Source }
import ../no_data { Marker }
import ../reports { Report }
import ../survey { Delay, Sample }
import ./audit { LineRow, audit }
import ./generators { Survey, line_in_lane, random_survey, random_tree, weaving_line }
import ./helpers { analyze, printed, rows_of, source }

test "a reader can work out every choice, verdict and thickness from the reports" (seed: u64) {
  var rng = random.new(seed)
  audit(random_survey(edit rng, each(0, 1, 3)))
}

fn all_rows(analysis: Analysis) -> List<Text> {
  Report.all.flat_map(report => rows_of(analysis, report))
    + printed(analysis).lines().map(line => Text(line))
}

fn expect_any_order_to_agree(edit rng: random.Rng, take drawn: Survey) {
  before = all_rows(drawn.analysis())
  rng.shuffle(edit drawn.sources)
  rng.shuffle(edit drawn.rules.offsets)
  rng.shuffle(edit drawn.campaign_names)
  expect all_rows(drawn.analysis()).sorted() == before.sorted()
}

test "the order of the files and offsets changes only the order of the rows" (seed: u64) {
  var rng = random.new(seed)
  drawn = random_survey(edit rng, each(0, 1, 3))
  expect_any_order_to_agree(edit rng, drawn)
}

test "with exact echoes, the first line to get a wrong offset is disputed" (seed: u64) {
  var rng = random.new(seed)
  (drawn, offsets) = random_tree(edit rng)
  lines = csv.decode<LineRow>(rows_of(drawn.analysis(), :lines).join("\n"), ',')
  var wrong = List<LineRow>()
  for index, line in lines {
    if line.offset_ns is some(offset) and offset != offsets[index] { wrong.push(line) }
  }

  first_round = wrong.filter_map(line => line.round).min()
  expect wrong.all(line => line.round != first_round or line.note == "disputed")
  audit(drawn)
  expect_any_order_to_agree(edit rng, drawn)
}

test "a marker fills the empty cells, is counted by rows, and changes nothing else" (seed: u64) {
  var rng = random.new(seed)
  analysis = random_survey(edit rng, each(0, 3)).analysis()
  marker = Marker(each("NaN", "-9999.0"))
  plain = rows_of(analysis, :thickness)
  filled = plain.map(
    row => row.split(',').map(cell => Text(if cell == "" { marker } else { cell })).join(",")
  )

  expect rows_of(analysis, :thickness, marker) == filled
  marked = filled.count(row => row.contains(marker))
  expect printed(analysis, marker)
    == "{printed(analysis)}no data: {marked} of {plain.size - 1} marked {marker}\n"
}

// All that's concluded about the line and a trusted one on the x axis.
fn conclusions(take samples: List<Sample>, is_trusted: Bool) -> (Text, List<LineRow>) {
  analysis = analyze([
    source("base", true, "-10,0,1000 9000,0,1000"),
    Source { name: "line", is_trusted, samples },
  ])

  rows = csv.decode<LineRow>(rows_of(analysis, :lines).join("\n"), ',')
  (printed(analysis), rows.map(row => LineRow { ..row, crossings: 0 }))
}

test "lingering anywhere changes no offset, estimate, count of votes or dispute" (seed: u64) {
  var rng = random.new(seed)
  picks: List<Delay?> = [1000, 1500, 1200, none]
  delays = List.filled_by(1 + rng.below(8), _ => picks[rng.below(4)])
  times = delays.map(_ => 1 + rng.below(20))
  is_trusted = rng.below(4) == 0

  expect conclusions(weaving_line(delays, times), is_trusted)
    == conclusions(weaving_line(delays, delays.map(_ => 1)), is_trusted)
}

test "an analysis takes memory in proportion to its samples and crossings" (seed: u64) {
  var rng = random.new(seed)
  sources = List.filled_by(3, lane => {
    Source { name: "line{lane}", is_trusted: lane == 0, samples: line_in_lane(edit rng, lane) }
  })

  unlimited = analyze(sources)
  samples = sources.sum(input => input.samples.size)
  listed = unlimited.lines.sum(line => line.crossings.size)
  limits = tasks.Limits { memory: 100_000 + 100 * samples + 300 * listed }
  expect tasks.isolated(limits: limits, () => printed(analyze(sources))) == printed(unlimited)
}
