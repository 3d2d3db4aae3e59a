// Works out a set of lines' offsets, and writes the four reports on them as CSV.
import csv
import system
import ./archive { Duplicate, Source }
import ./calibration { Calibration, Line, Outcome }
import ./campaigns { Decision }
import ./crossings { Crossing }
import ./median
import ./no_data { Marker }
import ./places { Place, VoteDistance }
import ./raw_csv { delay_cell, point_cells }
import ./survey { Delay }
import ./thickness { Speed }
import ./track { MaxGap }
import ./vote { Offset, Rules }

// The first three lists are in the order of the lines, and the next two in that of the campaigns.
pub type Analysis {
  sources: List<Source>,
  lines: List<Line>,
  outcomes: List<Outcome>,
  campaign_names: List<Text>,
  decisions: List<Decision>,
  rules: Rules,
}
  claim @lines.size == @sources.size
    and every index, line in @lines { line.is_trusted == @sources[index].is_trusted }
  claim @decisions.size == @campaign_names.size
  claim calibration.are_linked(@lines)
  claim calibration.are_placed(@lines)
  claim calibration.all_justified(@lines, @outcomes, @rules)
  claim calibration.follows_rules(@lines, @outcomes, @decisions, @rules, calibration.final_round)

spec fn is_filed_right(line: Line, source: Source, names: [Text]) -> Bool {
  match source.campaign() {
    some(name) => line.campaign is some(number) and names.find(name) == number
    none => line.campaign is none
  }
}

pub fn Analysis.new(
  take sources: List<Source>,
  rules: Rules,
  max_gap: MaxGap? = none,
  distance: VoteDistance = places.default_distance,
  campaign_names: [Text] = [],
) -> Analysis {
  claim result.sources == old sources and result.rules == rules
  claim result.campaign_names == campaign_names

  // Each line is a member of the campaign that its source is, if any.
  claim every index, line in result.lines {
    is_filed_right(line, result.sources[index], campaign_names)
  }

  // The only evidence is what two of the sources recorded where they meet.
  claim every index, line in result.lines {
    every crossing in line.crossings {
      crossing.is_real(index, result.sources.map(source => source.samples[..]), max_gap)
    }
  }

  // No crossing of two legs is left out.
  claim every index, line in result.lines {
    every later in index + 1..result.sources.size {
      crossings.has_all_with(
        line.crossings,
        result.sources[index].samples,
        later,
        result.sources[later].samples,
      )
    }
  }

  // Each line's places are formed from its own crossings, with this distance.
  claim every index, line in result.lines {
    places.are_places_of(line.places, result.sources[index].samples, line.crossings, distance)
  }

  all_found = crossings.find(sources.map(source => source.samples[..]), max_gap)
  spec listed = all_found
  var lines = List<Line>()
  for index, found in take all_found {
    invariant lines.size == index and every done, line in lines {
      line.is_trusted == sources[done].is_trusted
        and is_filed_right(line, sources[done], campaign_names)
        and line.crossings == listed[done]
        and places.are_places_of(line.places, sources[done].samples, line.crossings, distance)
    }

    grouped = places.group(sources[index].samples, found, distance)
    campaign =
      sources[index].campaign().map(name => campaign_names.find(name) else panic("it was named"))
    lines.push(Line {
      is_trusted: sources[index].is_trusted,
      crossings: found,
      places: grouped,
      campaign,
    })
  }

  prove calibration.are_placed(lines)
  Calibration { outcomes, decisions } = calibration.calibrate(lines, rules, campaign_names.size)
  Analysis { sources, lines, outcomes, campaign_names, decisions, rules }
}

// What a crossing says about the offset of the line that it's listed under.
type Verdict = supports | contradicts | no_echo | unresolved

// How far apart the two corrected delays are, if both lines have one there.
spec fn misfit(crossing: Crossing, own: Outcome, other: Outcome) -> Int? {
  (
    (try crossing.here.delay - try own.offset()) - (try crossing.there.delay - try other.offset())
  ).abs()
}

fn judge(crossing: Crossing, own: Outcome, other: Outcome, rules: Rules) -> Verdict {
  claim (result is :no_echo) == (crossing.here.delay is none or crossing.there.delay is none)
  claim match misfit(crossing, own, other) {
    some(gap) if gap <= rules.tolerance => result is :supports
    some(_) => result is :contradicts
    none => result is :no_echo | :unresolved
  }

  if crossing.here.delay is none or crossing.there.delay is none { return :no_echo }
  offset = own.offset() else return :unresolved
  implied = calibration.implied_offset(crossing, other) else return :unresolved
  if rules.agrees(implied, offset) { :supports } else { :contradicts }
}

fn Analysis.verdict(self, line: Size, crossing: Crossing) -> Verdict {
  judge(crossing, @outcomes[line], @outcomes[crossing.other], @rules)
}

spec fn Analysis.misfit_at(self, line: Size, crossing: Crossing) -> Int? {
  misfit(crossing, try @outcomes.get(line), try @outcomes.get(crossing.other))
}

// Whether more than half of the place's usable crossings are within the tolerance, if it has any.
spec fn Analysis.fits_at(self, line: Size, place: Place) -> Bool? {
  listed = (try @lines.get(line)).crossings_at(place)
  within =
    listed.count(crossing => @misfit_at(line, crossing) is some(gap) and gap <= @rules.tolerance)
  beyond =
    listed.count(crossing => @misfit_at(line, crossing) is some(gap) and gap > @rules.tolerance)
  if within + beyond > 0 { 2 * within > within + beyond } else { none }
}

fn Analysis.place_verdict(self, line: Size, place: Place) -> Verdict? {
  claim result
    == @fits_at(line, place).map(fits => if fits { Verdict.supports } else { :contradicts })

  own = @lines[line]
  verdicts = place.members.map(member => @verdict(line, own.crossings[member]))
  prove own.crossings_at(place) == place.members.map(member => own.crossings[member])
  supporting = verdicts.count(verdict => verdict is :supports)
  contradicting = verdicts.count(verdict => verdict is :contradicts)
  spec listed = own.crossings_at(place)
  prove supporting
    == listed.count(crossing => @misfit_at(line, crossing) is some(gap) and gap <= @rules.tolerance)
  prove contradicting
    == listed.count(crossing => @misfit_at(line, crossing) is some(gap) and gap > @rules.tolerance)
  if supporting + contradicting == 0 { return none }
  if supporting > contradicting { :supports } else { :contradicts }
}

// How many of the line's places have this verdict.
fn Analysis.count(self, line: Size, verdict: Verdict) -> Size {
  claim if verdict is :supports | :contradicts {
    result == @lines[line].places.count(place => @fits_at(line, place) == (verdict is :supports))
  }

  @lines[line].places.count(place => @place_verdict(line, place) == verdict)
}

// The line is settled, but now that every line is, its offset lacks a majority.
fn Analysis.is_outvoted(self, line: Size) -> Bool {
  spec listed = @lines[line].places
  spec within = listed.count(place => @fits_at(line, place) == true)
  spec beyond = listed.count(place => @fits_at(line, place) == false)
  claim result == (within + beyond > 0 and 2 * within <= within + beyond)

  against = @count(line, :contradicts)
  against > 0 and against >= @count(line, :supports)
}

// The offset that the lines which were settled before a corrected member give it, if that isn't its
// own. The lines that it went on to mislead have no say in this, so they can't hide a misfile.
fn Analysis.rival_offset(self, line: Size) -> Offset? {
  claim every rival: Offset {
    (result == rival)
      == (@lines[line].campaign is not none
        and @outcomes[line] is :corrected(own, round)
        and rival != own
        and @rules.offsets.has(rival)
        and Rules { ..@rules, min_votes: 1 }.wins(
          calibration.votes(@lines[line], calibration.known_before(@outcomes, round)),
          rival,
        ))
  }

  if @lines[line].campaign is none { return none }
  :corrected(own, round) = @outcomes[line] else return none
  rules = Rules { ..@rules, min_votes: 1 }
  choice = calibration.vote_alone(@lines, @lines[line], @outcomes, round, rules)
  if choice is :chosen(winner) and winner != own { winner } else { none }
}

// Why a settled line's offset is in doubt.
type Dispute = outvoted | rival(Offset)

fn Analysis.dispute(self, line: Size) -> Dispute? {
  claim (result == Dispute.outvoted) == @is_outvoted(line)
  claim if not @is_outvoted(line) {
    result == @rival_offset(line).map(offset => Dispute.rival(offset))
  }

  if @is_outvoted(line) { :outvoted } else { :rival(try @rival_offset(line)) }
}

// Whether the crossing took part in the line's last vote. A line that stays unresolved has voted
// again after each of its neighbors was settled.
fn has_voted(crossing: Crossing, own: Outcome, other: Outcome) -> Bool {
  spec last_vote = match own {
    :trusted => 0
    :corrected(_, round) => Int(round)
    :unresolved(_) => calibration.final_round
  }

  claim result
    == (crossing.here.delay is not none
      and crossing.there.delay is not none
      and calibration.offset_before(other, last_vote) is not none)

  implied = if own.round() is some(round) {
    calibration.vote_in_round(crossing, other, round)
  } else {
    calibration.implied_offset(crossing, other)
  }

  implied is not none
}

// A member's last vote is its campaign's. Before that, none of its fellows was settled.
fn Analysis.had_say(self, line: Size, crossing: Crossing) -> Bool {
  claim if @lines[line].campaign is some(campaign) {
    known = calibration.known_before(@outcomes, @decisions[campaign].last_vote())
    result
      == (calibration.ballot(crossing, calibration.known_outside(@lines, campaign, known))
        is not none)
  } else {
    result == has_voted(crossing, @outcomes[line], @outcomes[crossing.other])
  }

  other = @outcomes[crossing.other]
  campaign = @lines[line].campaign else return has_voted(crossing, @outcomes[line], other)
  calibration.vote_in_round(crossing, other, @decisions[campaign].last_vote()) is not none
}

fn Analysis.final_estimate(self, line: Size) -> Int? {
  calibration.estimate(@lines, line, @outcomes, calibration.final_round)
}

// What a campaign has come to, now that every line is settled that can be.
data Standing { members: Size, corrected: Size, estimates: List<Int>, is_disputed: Bool }

fn Analysis.standing(self, campaign: Size) -> Standing {
  spec known = calibration.known_before(@outcomes, calibration.final_round)
  claim result.estimates == campaigns.votes(@lines, campaign, known)
  claim result.is_disputed
    == (@decisions[campaign] is :chosen(offset, _) and not @rules.is_fit(result.estimates, offset))

  members = campaigns.members(@lines, campaign)
  estimates = members.filter_map(line => @final_estimate(line))
  Standing {
    members: members.size,
    corrected: members.count(line => @outcomes[line] is :corrected(_, _)),
    is_disputed: @decisions[campaign] is :chosen(offset, _)
      and not @rules.fitting(estimates).has(offset),
    estimates,
  }
}

fn number_cell(number: Int?) -> Text { number.map(value => "{value}") else "" }

fn name_cell(name: Str) -> Text {
  var writer = csv.Writer.for_programs(',', line_ending: :lf)
  writer.write_cell(name)
  writer.take_text().trim_suffix("\n")
}

pub fn Analysis.write_lines<E>(self, add: fn([u8]) fails E) {
  add("file,status,offset_ns,round,crossings,supporting,contradicting,note,campaign,estimate_ns\n")
  for line, source in @sources {
    dispute = if @dispute(line) is not none { "disputed" } else { "" }
    (choice, note) = match @outcomes[line] {
      :trusted => ("trusted,0,0", dispute)
      :corrected(offset, round) => ("corrected,{offset},{round}", dispute)
      :unresolved(doubt) => ("unresolved,,", doubt.name)
    }

    tally = "{@lines[line].crossings.size},{@count(line, :supports)},{@count(line, :contradicts)}"
    campaign = @lines[line].campaign.map(number => name_cell(@campaign_names[number])) else ""
    estimate = number_cell(@final_estimate(line))
    add("{name_cell(source.name)},{choice},{tally},{note},{campaign},{estimate}\n")
  }
}

pub fn Analysis.write_campaigns<E>(self, add: fn([u8]) fails E) {
  add("campaign,offset_ns,round,members,corrected,votes,median_ns,note\n")
  for campaign, name in @campaign_names {
    Standing { members, corrected, estimates, is_disputed } = @standing(campaign)
    (choice, note) = match @decisions[campaign] {
      :chosen(offset, round) => ("{offset},{round}", if is_disputed { "disputed" } else { "" })
      :undecided(doubt) => (",", doubt.name)
    }

    votes = "{estimates.size},{number_cell(median.of(estimates))}"
    add("{name_cell(name)},{choice},{members},{corrected},{votes},{note}\n")
  }
}

pub fn Analysis.write_crossings<E>(self, add: fn([u8]) fails E) {
  add("file,sample,other_file,other_sample,x_m,y_m,")
  add("delay_ns,other_delay_ns,implied_offset_ns,verdict,voted,place\n")

  names = @sources.map(source => name_cell(source.name))
  for line in 0..@lines.size {
    place_numbers = places.numbers(@lines[line].places)
    for index, crossing in @lines[line].crossings {
      other = @outcomes[crossing.other]
      implied = number_cell(calibration.implied_offset(crossing, other))
      voted = if @had_say(line, crossing) { "yes" } else { "no" }
      add("{names[line]},{crossing.here.sample + 1},")
      add("{names[crossing.other]},{crossing.there.sample + 1},{point_cells(crossing.at)},")
      add("{delay_cell(crossing.here.delay)},{delay_cell(crossing.there.delay)},")
      add("{implied},{@verdict(line, crossing).name},{voted},{place_numbers[index]}\n")
    }
  }
}

// The last three cells of a row of thickness.csv. `blank` goes where there's no value.
fn thickness_cells(delay: Delay?, outcome: Outcome, speed: Speed, blank: Str) -> Text {
  match thickness.of(delay, outcome, speed) {
    :measured(meters) => "{delay_cell(delay)},{meters},ok"
    :no_echo => "{blank},{blank},no_echo"
    :unresolved => "{delay_cell(delay)},{blank},unresolved"
    :negative => "{delay_cell(delay)},{blank},negative"
  }
}

// A row that has a thickness is the same with any marker, or none. Any other keeps its status.
pub proof fn marker_only_fills_gaps(delay: Delay?, outcome: Outcome, speed: Speed, marker: Marker) {
  spec plain = thickness_cells(delay, outcome, speed, "")
  spec filled = thickness_cells(delay, outcome, speed, marker)
  claim match thickness.of(delay, outcome, speed) {
    :measured(_) => filled == plain
    :no_echo => filled == "{marker},{marker},no_echo"
    :unresolved => filled == "{delay_cell(delay)},{marker},unresolved"
    :negative => filled == "{delay_cell(delay)},{marker},negative"
  }
}

pub fn Analysis.write_thicknesses<E>(self, speed: Speed, marker: Marker?, add: fn([u8]) fails E) {
  add("file,sample,x_m,y_m,delay_ns,thickness_m,status\n")
  blank = marker else ""
  for line, source in @sources {
    name = name_cell(source.name)
    for index, sample in source.samples {
      cells = thickness_cells(sample.delay, @outcomes[line], speed, blank)
      add("{name},{index + 1},{point_cells(sample.at)},{cells}\n")
    }
  }
}

fn Analysis.describe_campaign(self, campaign: Size) -> Text {
  match @decisions[campaign] {
    :undecided(doubt) => doubt.name
    :chosen(offset, _) => {
      standing = @standing(campaign)
      dispute = if standing.is_disputed { ", disputed" } else { "" }
      "offset {offset}, {standing.corrected} of {standing.members} corrected{dispute}"
    }
  }
}

pub fn Analysis.summary(self, copies: [Duplicate] = []) -> Text {
  trusted = @outcomes.count(outcome => outcome is :trusted)
  corrected = @outcomes.count(outcome => outcome is :corrected(_, _))
  unresolved = @outcomes.count(outcome => outcome is :unresolved(_))

  var text = "{trusted} trusted, {corrected} corrected, {unresolved} unresolved\n"
  for file in copies {
    (name, original) = (system.unquoted_line(file.name), system.unquoted_line(file.original))
    text.add("{name} is a copy of {original}\n")
  }

  for campaign, name in @campaign_names {
    text.add("campaign {system.unquoted_line(name)}: {@describe_campaign(campaign)}\n")
  }

  for line, source in @sources {
    dispute = @dispute(line) else continue
    reason = match dispute {
      :outvoted =>
        "its places are {@count(line, :supports)} for and {@count(line, :contradicts)} against"
      :rival(offset) => "earlier lines give it {offset}"
    }

    text.add("{system.unquoted_line(source.name)} is disputed: {reason}\n")
  }

  text
}

// Counts the rows of thickness.csv that have the marker, which are those with no thickness.
pub fn Analysis.marker_summary(self, speed: Speed, marker: Marker) -> Text {
  var marked = 0
  for line, source in @sources {
    marked += source.samples.count(
      sample => thickness.of(sample.delay, @outcomes[line], speed) is not :measured(_)
    )
  }

  "no data: {marked} of {@sources.sum(source => source.samples.size)} marked {marker}\n"
}
