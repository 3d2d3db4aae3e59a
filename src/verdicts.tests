import ./archive { Source }
import ./calibration { Tie, tie, with_campaign }
import ./report_tests/helpers { analyze, printed, rows_of, source }

test "trusted lines that disagree are disputed, and not adjusted" {
  analysis =
    analyze([source("a", true, "0,0,1000 9,0,1000"), source("b", true, "5,-5,1500 5,5,1500")])

  expect rows_of(analysis, :lines)[1..]
    == ["a,trusted,0,0,1,0,1,disputed,,-500", "b,trusted,0,0,1,0,1,disputed,,500"]
  expect printed(analysis).lines()[1] == "a is disputed: its places are 0 for and 1 against"
}

test "a line is disputed unless more places are for it than against" {
  base = source("base", true, "0,0,1000 90,0,1000")
  good = source("good", true, "10,0,1000")
  bad = source("bad", true, "20,0,1500")

  even = analyze([base, good, bad])
  expect rows_of(even, :lines)[1] == "base,trusted,0,0,2,1,1,disputed,,-250"
  expect printed(even).lines()[1] == "base is disputed: its places are 1 for and 1 against"

  ahead = analyze([base, good, bad, source("also good", true, "30,0,1000")])
  expect rows_of(ahead, :lines)[1] == "base,trusted,0,0,3,2,1,,,0"
}

// "late" and "later" give their campaign 500. "misfiled" is filed with them but needs no offset,
// and is reached only through "late". It then misleads "led", which crosses it at three places.
fn with_misfiled_line(min_votes: vote.MinVotes) -> Analysis {
  var members: List<Source> = [
    source("late", false, "0,-5,1500 0,50,1500"),
    source("later", false, "-20,-5,1500 -20,5,1500"),
    source("misfiled", false, "-5,40,1000 9000,40,1000"),
  ]

  for edit member in members {
    member.listings.push(archive.Listing { campaign: "old", file: member.name })
  }

  others: List<Source> = [
    source("base", true, "-50,0,1000 50,0,1000"),
    source("led", false, "6000,40,1000 7000,40,1000 8000,40,1000"),
  ]

  rules = Rules { offsets: [0, 500], tolerance: 50, min_votes }
  Analysis.new(members + others, rules, campaign_names: ["old"])
}

test "a fellow's one place is enough to dispute a member, whatever --min-votes is" {
  expect printed(with_misfiled_line(min_votes: each(1, 2))).lines()[2..] == [
    "late is disputed: its places are 1 for and 1 against",
    "misfiled is disputed: earlier lines give it 0",
  ]
}

test "a crossing with no echo joins two places, and has no say in the one that they make" {
  base = source("base", true, "-10,0,1000 900,0,1000")
  line = source("line", false, "0,0,1500 400,0, 800,0,1500")
  expect rows_of(analyze([base, line]), :lines)[2] == "line,corrected,500,1,3,1,0,,,500"
}

test "each line forms its own places" {
  base = source("base", true, "-10,0,1000 3000,0,1000")
  line = source("line", true, "0,0,1000 0,5,1000 2000,5,1500 2000,-5,1500 9,-5,1000 9,0,1000")
  expect rows_of(analyze([base, line]), :lines)[1..]
    == ["base,trusted,0,0,3,1,1,disputed,,-250", "line,trusted,0,0,3,2,1,,,0"]
}

test "lines that are corrected in the same round have no vote on each other" {
  analysis = analyze([
    source("base", true, "0,0,1000 90,0,1000"),
    source("up", false, "10,0,1000 30,20,1000"),
    source("back", false, "30,0,1500 10,20,1500"),
  ])

  expect rows_of(analysis, :crossings)[3..] == [
    "up,1,base,1,10.0,0.0,1000,1000,0,supports,yes,1",
    "up,1,back,1,20.0,10.0,1000,1500,0,supports,no,1",
    "back,1,base,1,30.0,0.0,1500,1000,500,supports,yes,1",
    "back,1,up,1,20.0,10.0,1500,1000,500,supports,no,1",
  ]
}

test "an estimate leaves out fellow members, and gives each place one value" {
  camp = Tie { first: 0, second: 1, delays: [(0, 100), (0, 9000), (0, 100), (none, 7)] }
  lines = with_campaign(2, [camp, tie(0, 0, 1, 201), tie(1, 7000, 2, 0)])
  outcomes: List<Outcome> = [:trusted, :corrected(500, 1), :corrected(500, 2)]
  expect estimate(lines, 1, outcomes, final_round) == 151
  expect estimate(lines, 2, outcomes, final_round) is none
}
