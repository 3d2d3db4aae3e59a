// Joins the steps from the lines' samples to their offsets: crossings, places and calibration.
import ./archive { Source }
import ./calibration { Calibration }
import ./campaigns { Decision }
import ./crossings
import ./outcome { Outcome, final_round }
import ./places { VoteDistance }
import ./survey_line { Line, are_linked, are_placed }
import ./track { MaxGap }
import ./vote { Rules }

// The first three lists are in the order of the lines, and the next two in that of the campaigns.
pub type Analysis {
  pub readonly sources: List<Source>,
  pub readonly lines: List<Line>,
  pub readonly outcomes: List<Outcome>,
  pub readonly campaign_names: List<Text>,
  pub readonly decisions: List<Decision>,
  pub readonly rules: Rules,
}
  claim @lines.size == @sources.size
    and every index, line in @lines { line.is_trusted == @sources[index].is_trusted }
  claim @decisions.size == @campaign_names.size
  claim are_linked(@lines)
  claim are_placed(@lines)
  claim calibration.all_justified(@lines, @outcomes, @rules)
  claim calibration.follows_rules(@lines, @outcomes, @decisions, @rules, final_round)

spec fn is_filed_right(line: Line, source: Source, names: [Text]) -> Bool {
  match source.campaign() {
    some(name) => line.campaign is some(number) and names.find(name) == number
    none => line.campaign is none
  }
}

pub fn Analysis.new(
  take sources: List<Source>,
  rules: Rules,
  max_gap: MaxGap? = none,
  distance: VoteDistance = places.default_distance,
  campaign_names: [Text] = [],
) -> Analysis {
  claim result.sources == old sources and result.rules == rules
  claim result.campaign_names == campaign_names

  // Each line is a member of the campaign that its source is, if any.
  claim every index, line in result.lines {
    is_filed_right(line, result.sources[index], campaign_names)
  }

  // The only evidence is what two of the sources recorded where they meet.
  claim every index, line in result.lines {
    every crossing in line.crossings {
      crossing.is_real(index, result.sources.map(source => source.samples[..]), max_gap)
    }
  }

  // No crossing of two legs is left out.
  claim every index, line in result.lines {
    every later in index + 1..result.sources.size {
      crossings.has_all_with(
        line.crossings,
        result.sources[index].samples,
        later,
        result.sources[later].samples,
      )
    }
  }

  // Each line's places are formed from its own crossings, with this distance.
  claim every index, line in result.lines {
    places.are_places_of(line.places, result.sources[index].samples, line.crossings, distance)
  }

  all_found = crossings.find(sources.map(source => source.samples[..]), max_gap)
  spec listed = all_found
  var lines = List<Line>()
  for index, found in take all_found {
    invariant lines.size == index and every done, line in lines {
      line.is_trusted == sources[done].is_trusted
        and is_filed_right(line, sources[done], campaign_names)
        and line.crossings == listed[done]
        and places.are_places_of(line.places, sources[done].samples, line.crossings, distance)
    }

    grouped = places.group(sources[index].samples, found, distance)
    campaign =
      sources[index].campaign().map(name => campaign_names.find(name) else panic("it was named"))
    lines.push(Line {
      is_trusted: sources[index].is_trusted,
      crossings: found,
      places: grouped,
      campaign,
    })
  }

  prove are_placed(lines)
  Calibration { outcomes, decisions } = calibration.calibrate(lines, rules, campaign_names.size)
  Analysis { sources, lines, outcomes, campaign_names, decisions, rules }
}
