// Draws lines and surveys.
import random
import ../analysis { Analysis }
import ../archive { Source }
import ../places { VoteDistance }
import ../survey { Coordinate, Delay, Point, Sample }
import ../track { MaxGap }
import ../vote { Rules }

pub data Survey {
  sources: List<Source>,
  rules: Rules,
  max_gap: MaxGap?,
  distance: VoteDistance,
  campaign_names: List<Text>,
}

pub fn Survey.analysis(self) -> Analysis {
  Analysis.new(@sources, @rules, @max_gap, @distance, @campaign_names)
}

// A few stops on a grid of 6 by 6 meters, over a flat bed. Some echoes are missing or wrong.
fn random_line(edit rng: random.Rng, offset: Int, most_stops: Size) -> List<Sample> {
  List.filled_by(rng.below(most_stops + 1), _ => Sample {
    at: Point { x: Coordinate(10 * rng.below(6)), y: Coordinate(10 * rng.below(6)) },
    delay: match rng.below(10) {
      0 => none
      1 => some(Delay(100 * rng.below(20)))
      else => some(Delay(1000 + offset + rng.below(20)))
    },
  })
}

// Two of the offsets are close enough to tie, and some of the campaigns' lines are misfiled.
pub fn random_survey(edit rng: random.Rng, campaign_count: Size) -> Survey {
  min_votes = vote.MinVotes(if rng.below(3) == 0 { 2 + rng.below(3) } else { 1 })
  rules = Rules { offsets: [0, 500, -300, 560], tolerance: 40, min_votes }
  most_stops: Size = if rng.below(3) == 0 { 9 } else { 4 }
  campaign_names = List.filled_by(campaign_count, index => "season{index}")
  instruments = campaign_names.map(_ => rules.offsets[rng.below(4)])
  sources = List.filled_by(7, index => {
    (name, is_trusted) = ("line{index}", index == 0 or rng.below(8) == 0)
    var offset = rules.offsets[rng.below(4)], listings = List<archive.Listing>()
    if campaign_count > 0 and rng.below(4) > 0 {
      campaign = rng.below(campaign_count)
      listings.push(archive.Listing { campaign: campaign_names[campaign], file: name })
      if rng.below(4) > 0 { offset = instruments[campaign] }
    }

    samples = random_line(edit rng, if is_trusted { 0 } else { offset }, most_stops)
    Source { name, is_trusted, samples, listings }
  })

  max_gap = if rng.below(2) == 0 { none } else { some(MaxGap(rng.below(6))) }
  Survey { sources, rules, max_gap, distance: VoteDistance(rng.below(4)), campaign_names }
}

// Lines with exact echoes, each of which crosses an earlier one at up to three sites. Line 0 is
// trusted, and any of the rest may be filed in the one campaign. Also returns their true offsets.
pub fn random_tree(edit rng: random.Rng) -> (Survey, List<Int>) {
  min_votes = vote.MinVotes(1 + rng.below(2))
  rules = Rules { offsets: [0, 500, -300], tolerance: 40, min_votes }
  offsets =
    List.filled_by(9, index => if index == 0 { 0 } else { Int(rules.offsets[rng.below(3)]) })
  var sources = List.filled_by(offsets.size, index => {
    name = "line{index}"
    var listings = List<archive.Listing>()
    if rng.below(2) == 0 {
      listings.push(archive.Listing { campaign: "old", file: name })
    }

    Source { name, is_trusted: index == 0, samples: [], listings }
  })

  // A line has no echo on its way between sites, so it only compares with another at those.
  for line in 1..sources.size {
    earlier = rng.below(line)
    for site in 0..1 + rng.below(3) {
      for visitor in [earlier, line] {
        at = Point { x: Coordinate(100 * line), y: Coordinate(100 * site) }
        sources[visitor].samples.extend([
          Sample { at, delay: Delay(1000 + offsets[visitor]) },
          Sample { at: Point { x: 0, y: Coordinate(-100 * visitor) }, delay: none },
        ])
      }
    }
  }

  (Survey { sources, rules, max_gap: none, distance: 0, campaign_names: ["old"] }, offsets)
}

// Jumps up and down a diagonal lane, so that most of its legs are close to most of the next lane's.
// It only crosses them where it strays.
pub fn line_in_lane(edit rng: random.Rng, lane: Int) -> List<Sample> {
  (length, strays_one_in) = (2 + rng.below(1000), 500 + rng.below(20_000))
  List.filled_by(rng.below(1500), _ => {
    along = 10 * rng.below(length)
    across = if rng.below(strays_one_in) == 0 { rng.below(9) } else { 3 * lane + rng.below(3) }
    Sample { at: Point { x: Coordinate(along + across), y: Coordinate(along) }, delay: 1000 }
  })
}

// Crosses the x axis at a site every kilometer. At each it weaves across as often as `times` says,
// and records that site's delay every time.
pub fn weaving_line(delays: [Delay?], times: [Int]) -> List<Sample> {
  var samples = List<Sample>(), y = -50
  for site, delay in delays {
    for step in 0..times[site] {
      x = Coordinate(10_000 * site + 100 * step)
      samples.push(Sample { at: Point { x, y: Coordinate(y) }, delay })
      y = -y
      samples.push(Sample { at: Point { x, y: Coordinate(y) }, delay })
    }
  }

  samples
}
