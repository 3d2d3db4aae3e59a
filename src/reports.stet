// Words an analysis: the four reports as CSV, and the summary that's printed.
import csv
import system
import ./analysis { Analysis }
import ./archive { Duplicate }
import ./ballots
import ./median
import ./no_data { Marker }
import ./outcome { Outcome }
import ./places
import ./raw_csv { delay_cell, point_cells }
import ./survey { Delay }
import ./thickness { Speed }
import ./verdicts { Dispute, Standing }

pub table Report | file_name: Str {
  lines          | "lines.csv"
  crossings      | "crossings.csv"
  thickness      | "thickness.csv"
  campaigns      | "campaigns.csv"
}

// What the user chose for thickness.csv.
pub data ThicknessOptions { speed: Speed, marker: Marker? }

pub fn Report.write<E>(self, analysis: Analysis, options: ThicknessOptions, add: fn([u8]) fails E) {
  match self {
    :lines => write_lines(analysis, add)
    :crossings => write_crossings(analysis, add)
    :thickness => write_thicknesses(analysis, options, add)
    :campaigns => write_campaigns(analysis, add)
  }
}

fn number_cell(number: Int?) -> Text { number.map(value => "{value}") else "" }

fn name_cell(name: Str) -> Text {
  var writer = csv.Writer.for_programs(',', line_ending: :lf)
  writer.write_cell(name)
  writer.take_text().trim_suffix("\n")
}

fn write_lines<E>(analysis: Analysis, add: fn([u8]) fails E) {
  add("file,status,offset_ns,round,crossings,supporting,contradicting,note,campaign,estimate_ns\n")
  for line, source in analysis.sources {
    dispute = if verdicts.dispute(analysis, line) is not none { "disputed" } else { "" }
    (choice, note) = match analysis.outcomes[line] {
      :trusted => ("trusted,0,0", dispute)
      :corrected(offset, round) => ("corrected,{offset},{round}", dispute)
      :unresolved(doubt) => ("unresolved,,", doubt.name)
    }

    own = analysis.lines[line]
    supporting = verdicts.count_places(analysis, line, :supports)
    contradicting = verdicts.count_places(analysis, line, :contradicts)
    tally = "{own.crossings.size},{supporting},{contradicting}"
    campaign = own.campaign.map(number => name_cell(analysis.campaign_names[number])) else ""
    estimate = number_cell(verdicts.final_estimate(analysis, line))
    add("{name_cell(source.name)},{choice},{tally},{note},{campaign},{estimate}\n")
  }
}

fn write_campaigns<E>(analysis: Analysis, add: fn([u8]) fails E) {
  add("campaign,offset_ns,round,members,corrected,votes,median_ns,note\n")
  for campaign, name in analysis.campaign_names {
    Standing { members, corrected, estimates, is_disputed } = verdicts.standing(analysis, campaign)
    (choice, note) = match analysis.decisions[campaign] {
      :chosen(offset, round) => ("{offset},{round}", if is_disputed { "disputed" } else { "" })
      :undecided(doubt) => (",", doubt.name)
    }

    votes = "{estimates.size},{number_cell(median.of(estimates))}"
    add("{name_cell(name)},{choice},{members},{corrected},{votes},{note}\n")
  }
}

fn write_crossings<E>(analysis: Analysis, add: fn([u8]) fails E) {
  add("file,sample,other_file,other_sample,x_m,y_m,")
  add("delay_ns,other_delay_ns,implied_offset_ns,verdict,voted,place\n")

  names = analysis.sources.map(source => name_cell(source.name))
  for line in 0..analysis.lines.size {
    place_numbers = places.numbers(analysis.lines[line].places)
    for index, crossing in analysis.lines[line].crossings {
      other = analysis.outcomes[crossing.other]
      implied = number_cell(ballots.implied_offset(crossing, other))
      verdict = verdicts.of_crossing(analysis, line, crossing)
      voted = if verdicts.has_voted(analysis, line, crossing) { "yes" } else { "no" }
      add("{names[line]},{crossing.here.sample + 1},")
      add("{names[crossing.other]},{crossing.there.sample + 1},{point_cells(crossing.at)},")
      add("{delay_cell(crossing.here.delay)},{delay_cell(crossing.there.delay)},")
      add("{implied},{verdict.name},{voted},{place_numbers[index]}\n")
    }
  }
}

// The last three cells of a row of thickness.csv. `blank` goes where there's no value.
fn thickness_cells(delay: Delay?, outcome: Outcome, speed: Speed, blank: Str) -> Text {
  match thickness.of(delay, outcome, speed) {
    :measured(meters) => "{delay_cell(delay)},{meters},ok"
    :no_echo => "{blank},{blank},no_echo"
    :unresolved => "{delay_cell(delay)},{blank},unresolved"
    :negative => "{delay_cell(delay)},{blank},negative"
  }
}

// A row that has a thickness is the same with any marker, or none. Any other keeps its status.
pub proof fn marker_only_fills_gaps(delay: Delay?, outcome: Outcome, speed: Speed, marker: Marker) {
  spec plain = thickness_cells(delay, outcome, speed, "")
  spec filled = thickness_cells(delay, outcome, speed, marker)
  claim match thickness.of(delay, outcome, speed) {
    :measured(_) => filled == plain
    :no_echo => filled == "{marker},{marker},no_echo"
    :unresolved => filled == "{delay_cell(delay)},{marker},unresolved"
    :negative => filled == "{delay_cell(delay)},{marker},negative"
  }
}

fn write_thicknesses<E>(analysis: Analysis, options: ThicknessOptions, add: fn([u8]) fails E) {
  add("file,sample,x_m,y_m,delay_ns,thickness_m,status\n")
  blank = options.marker else ""
  for line, source in analysis.sources {
    name = name_cell(source.name)
    for index, sample in source.samples {
      cells = thickness_cells(sample.delay, analysis.outcomes[line], options.speed, blank)
      add("{name},{index + 1},{point_cells(sample.at)},{cells}\n")
    }
  }
}

// All that's printed once the reports are saved.
pub fn summary(analysis: Analysis, copies: [Duplicate], options: ThicknessOptions) -> Text {
  trusted = analysis.outcomes.count(outcome => outcome is :trusted)
  corrected = analysis.outcomes.count(outcome => outcome is :corrected(_, _))
  unresolved = analysis.outcomes.count(outcome => outcome is :unresolved(_))

  var text = "{trusted} trusted, {corrected} corrected, {unresolved} unresolved\n"
  for file in copies {
    (name, original) = (system.unquoted_line(file.name), system.unquoted_line(file.original))
    text.add("{name} is a copy of {original}\n")
  }

  for campaign, name in analysis.campaign_names {
    text.add("campaign {system.unquoted_line(name)}: {describe_campaign(analysis, campaign)}\n")
  }

  for line, source in analysis.sources {
    dispute = verdicts.dispute(analysis, line) else continue
    reason = describe_dispute(analysis, line, dispute)
    text.add("{system.unquoted_line(source.name)} is disputed: {reason}\n")
  }

  if options.marker is some(marker) {
    rows = analysis.sources.sum(source => source.samples.size)
    marked = count_without_thickness(analysis, options.speed)
    text.add("no data: {marked} of {rows} marked {marker}\n")
  }

  text
}

fn describe_campaign(analysis: Analysis, campaign: Size) -> Text {
  match analysis.decisions[campaign] {
    :undecided(doubt) => doubt.name
    :chosen(offset, _) => {
      standing = verdicts.standing(analysis, campaign)
      dispute = if standing.is_disputed { ", disputed" } else { "" }
      "offset {offset}, {standing.corrected} of {standing.members} corrected{dispute}"
    }
  }
}

fn describe_dispute(analysis: Analysis, line: Size, dispute: Dispute) -> Text {
  match dispute {
    :outvoted => {
      supporting = verdicts.count_places(analysis, line, :supports)
      contradicting = verdicts.count_places(analysis, line, :contradicts)
      "its places are {supporting} for and {contradicting} against"
    }
    :rival(offset) => "earlier lines give it {offset}"
  }
}

fn count_without_thickness(analysis: Analysis, speed: Speed) -> Int {
  var count = 0
  for line, source in analysis.sources {
    count += source.samples.count(
      sample => thickness.of(sample.delay, analysis.outcomes[line], speed) is not :measured(_)
    )
  }

  count
}
