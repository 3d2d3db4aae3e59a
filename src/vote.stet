// Chooses one line's offset from the offsets that its crossings imply, with one vote for each
// place, or a campaign's from its members' estimates. All are in nanoseconds.
must not panic

import ./median

// How much later an instrument recorded each echo than a trusted one would have. No two delays can
// differ by more than this range.
pub type Offset = Int where -16_777_214 <= it <= 16_777_214, "has to be from -16777214 to 16777214"

pub type Tolerance = Int where 0 <= it, "can't be negative"

// Nothing is decided on fewer votes than this.
pub type MinVotes = Int where 1 <= it, "has to be at least 1"

pub data Rules { offsets: List<Offset>, tolerance: Tolerance, min_votes: MinVotes = 1 }

// Why a line or a campaign has no offset.
pub type Doubt = no_chain | too_few | no_majority | no_fit | tied

pub type Choice = chosen(Offset) | undecided(Doubt)

pub fn Rules.agrees(self, implied: Int, offset: Offset) -> Bool {
  claim result == ((implied - offset).abs() <= @tolerance)

  -i128(@tolerance) <= i128(implied) - i128(offset) <= i128(@tolerance)
}

// More than half of a place's usable crossings, which imply these offsets, agree with this one.
pub spec fn Rules.is_supported(self, implied: [Int], offset: Int) -> Bool {
  2 * implied.count(each_one => (each_one - offset).abs() <= @tolerance) > implied.size
}

// `places` has a list for each place, of the offsets that its usable crossings imply.
pub spec fn Rules.votes_for(self, places: [List<Int>], offset: Int) -> Int {
  places.count(implied => @is_supported(implied, offset))
}

// A place has one vote if any of its crossings is usable.
pub spec fn turnout(places: [List<Int>]) -> Int { places.count(implied => implied.size > 0) }

pub spec fn Rules.has_majority(self, places: [List<Int>], offset: Int) -> Bool {
  2 * @votes_for(places, offset) > turnout(places)
}

// Enough places vote, more than half of them support the offset, and every other offset has fewer.
pub spec fn Rules.wins(self, places: [List<Int>], offset: Int) -> Bool {
  turnout(places) >= @min_votes and @has_majority(places, offset) and every other in @offsets {
    other == offset or @votes_for(places, other) < @votes_for(places, offset)
  }
}

pub spec fn Rules.has_winner(self, places: [List<Int>]) -> Bool {
  any offset in @offsets { @wins(places, offset) }
}

// No offset wins, and this is why.
pub spec fn Rules.leaves_doubt(self, places: [List<Int>], doubt: Doubt) -> Bool {
  is_backed = any offset in @offsets { @has_majority(places, offset) }
  not @has_winner(places) and match doubt {
    :no_chain => turnout(places) == 0
    :too_few => 0 < turnout(places) < @min_votes
    :no_majority => turnout(places) >= @min_votes and not is_backed
    :no_fit => false
    :tied => turnout(places) >= @min_votes and is_backed
  }
}

// How many places have voted so far, and how many of those support each of the listed offsets.
pub type Tally { pub readonly voters: Size, pub readonly support: List<Size> }
  claim every count in @support { count <= @voters }

pub spec fn Rules.is_tally_of(self, places: [List<Int>], tally: Tally) -> Bool {
  tally.voters == turnout(places)
    and tally.support.size == @offsets.size
    and every index, offset in @offsets { tally.support[index] == @votes_for(places, offset) }
}

pub fn Tally.new(rules: Rules) -> Tally {
  claim result.voters == 0 and result.support == List.filled(rules.offsets.size, Size(0))

  Tally { voters: 0, support: List.filled(rules.offsets.size, Size(0)) }
}

// Counts a place whose usable crossings imply these offsets.
pub fn Tally.add(edit self, rules: Rules, implied: [Int]) {
  require @support.size == rules.offsets.size, @voters < Size.max_items()
  claim @voters == old @voters + Int(implied.size > 0)
  claim @support.size == old @support.size
  claim every index, offset in rules.offsets {
    @support[index] == (old @support)[index] + Int(rules.is_supported(implied, offset))
  }

  if implied.is_empty() { return }
  @voters += 1
  for index, offset in rules.offsets {
    if 2 * implied.count(each_one => rules.agrees(each_one, offset)) > implied.size {
      @support[index] += 1
    }
  }
}

// What the places' vote comes to.
pub spec fn Rules.is_choice(self, places: [List<Int>], choice: Choice) -> Bool {
  match choice {
    :chosen(offset) => @offsets.has(offset) and @wins(places, offset)
    :undecided(doubt) => @leaves_doubt(places, doubt)
  }
}

pub fn Rules.choose_by_tally(self, tally: Tally) -> Choice {
  require tally.support.size == @offsets.size
  claim every places: [List<Int>] {
    if @is_tally_of(places, tally) { @is_choice(places, result) }
  }

  if tally.voters == 0 { return :undecided(:no_chain) }
  if tally.voters < @min_votes { return :undecided(:too_few) }
  best = tally.support.find_max_by(count => count) else return :undecided(:no_majority)
  if 2 * tally.support[best] <= tally.voters { return :undecided(:no_majority) }

  for index, offset in @offsets {
    if offset != @offsets[best] and tally.support[index] == tally.support[best] {
      return :undecided(:tied)
    }
  }

  :chosen(@offsets[best])
}

pub fn Rules.choose(self, places: [List<Int>]) -> Choice {
  claim @is_choice(places, result)
  claim every offset in @offsets {
    if @wins(places, offset) { result == :chosen(offset) }
  }

  var tally = Tally(self)
  for done, implied in places {
    invariant @is_tally_of(places[..done], tally)

    tally.add(self, implied)
  }

  @choose_by_tally(tally)
}

// The offset is within the tolerance of the middle vote, or of both middle ones.
pub spec fn Rules.is_fit(self, votes: [Int], offset: Int) -> Bool {
  median.middle_of(votes) is some((low, high))
    and (low - offset).abs() <= @tolerance
    and (high - offset).abs() <= @tolerance
}

// A campaign has enough votes, and this is the only listed offset that fits them.
pub spec fn Rules.is_only_fit(self, votes: [Int], offset: Int) -> Bool {
  votes.size >= @min_votes
    and @is_fit(votes, offset)
    and every other in @offsets { other == offset or not @is_fit(votes, other) }
}

pub spec fn Rules.has_only_fit(self, votes: [Int]) -> Bool {
  any offset in @offsets { @is_only_fit(votes, offset) }
}

// The campaign takes no offset, and this is why.
pub spec fn Rules.leaves_campaign_doubt(self, votes: [Int], doubt: Doubt) -> Bool {
  has_fit = any offset in @offsets { @is_fit(votes, offset) }
  not @has_only_fit(votes) and match doubt {
    :no_chain => votes.size == 0
    :too_few => 0 < votes.size < @min_votes
    :no_majority => false
    :no_fit => votes.size >= @min_votes and not has_fit
    :tied => votes.size >= @min_votes and has_fit
  }
}

// The listed offsets that fit a campaign's votes.
pub fn Rules.fitting(self, votes: [Int]) -> List<Offset> {
  claim every offset: Offset {
    result.has(offset) == (@offsets.has(offset) and @is_fit(votes, offset))
  }

  (low, high) = median.middle(votes) else return []
  @offsets.filter(offset => @agrees(low, offset) and @agrees(high, offset))
}

pub fn Rules.choose_by_middle(self, votes: [Int]) -> Choice {
  claim if result is :chosen(offset) { @offsets.has(offset) and @is_only_fit(votes, offset) }
  claim if result is :undecided(doubt) { @leaves_campaign_doubt(votes, doubt) }

  // It takes more than half of the members to pull their campaign's offset up, or down.
  claim if result is :chosen(offset) {
    2 * votes.count(vote => vote < offset - @tolerance) < votes.size
      and 2 * votes.count(vote => vote <= offset + @tolerance) > votes.size
  }

  if votes.is_empty() { return :undecided(:no_chain) }
  if votes.size < @min_votes { return :undecided(:too_few) }
  fits = @fitting(votes)
  first = fits.first() else return :undecided(:no_fit)
  if fits.all(other => other == first) { :chosen(first) } else { :undecided(:tied) }
}
