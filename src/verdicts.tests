import ./calibration { Tie, tie, with_campaign }

test "an estimate leaves out fellow members, and gives each place one value" {
  camp = Tie { first: 0, second: 1, delays: [(0, 100), (0, 9000), (0, 100), (none, 7)] }
  lines = with_campaign(2, [camp, tie(0, 0, 1, 201), tie(1, 7000, 2, 0)])
  outcomes: List<Outcome> = [:trusted, :corrected(500, 1), :corrected(500, 2)]
  expect estimate(lines, 1, outcomes, final_round) == 151
  expect estimate(lines, 2, outcomes, final_round) is none
}
