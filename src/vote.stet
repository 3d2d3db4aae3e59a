// Chooses one line's offset from the offsets that its crossings imply. All are in nanoseconds.
must not panic

// How much later an instrument recorded each echo than a trusted one would have. No two delays can
// differ by more than this range.
pub type Offset = Int where -16_777_214 <= it <= 16_777_214, "has to be from -16777214 to 16777214"

pub type Tolerance = Int where 0 <= it, "can't be negative"

pub data Rules { offsets: List<Offset>, tolerance: Tolerance }

// Why a line has no offset.
pub type Doubt = no_chain | no_majority | tied

pub type Choice = chosen(Offset) | undecided(Doubt)

pub fn Rules.agrees(self, implied: Int, offset: Offset) -> Bool {
  claim result == ((implied - offset).abs() <= @tolerance)

  -i128(@tolerance) <= i128(implied) - i128(offset) <= i128(@tolerance)
}

pub spec fn Rules.votes_for(self, implied: [Int], offset: Int) -> Int {
  implied.count(each_one => (each_one - offset).abs() <= @tolerance)
}

pub fn Rules.support(self, implied: [Int], offset: Offset) -> Size {
  claim result == @votes_for(implied, offset)

  implied.count(each_one => @agrees(each_one, offset))
}

pub spec fn Rules.has_majority(self, implied: [Int], offset: Int) -> Bool {
  2 * @votes_for(implied, offset) > implied.size
}

// More than half of the crossings support the offset, and every other offset has fewer.
pub spec fn Rules.wins(self, implied: [Int], offset: Int) -> Bool {
  @has_majority(implied, offset) and every other in @offsets {
    other == offset or @votes_for(implied, other) < @votes_for(implied, offset)
  }
}

pub spec fn Rules.has_winner(self, implied: [Int]) -> Bool {
  any offset in @offsets { @wins(implied, offset) }
}

// No offset wins, and this is why.
pub spec fn Rules.leaves_doubt(self, implied: [Int], doubt: Doubt) -> Bool {
  is_backed = any offset in @offsets { @has_majority(implied, offset) }
  not @has_winner(implied) and match doubt {
    :no_chain => implied.size == 0
    :no_majority => implied.size > 0 and not is_backed
    :tied => is_backed
  }
}

pub fn Rules.choose(self, implied: [Int]) -> Choice {
  claim if result is :chosen(offset) { @offsets.has(offset) and @wins(implied, offset) }
  claim if result is :undecided(doubt) { @leaves_doubt(implied, doubt) }
  claim every offset in @offsets {
    if @wins(implied, offset) { result == :chosen(offset) }
  }

  if implied.is_empty() { return :undecided(:no_chain) }
  best = @offsets.max_by(offset => @support(implied, offset)) else return :undecided(:no_majority)
  support = @support(implied, best)
  if 2 * support <= implied.size { return :undecided(:no_majority) }

  is_tied = @offsets.any(other => other != best and @support(implied, other) == support)
  if is_tied { :undecided(:tied) } else { :chosen(best) }
}
