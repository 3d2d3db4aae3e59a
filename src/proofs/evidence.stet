// Why counting each place once gives the same tally and estimate as going through them all.
part of evidence

// A place that isn't counted yet implies nothing.
spec fn masked(cast: [List<Int>], is_counted: [Bool]) -> [List<Int>] {
  range_list(0, cast.size)
    .map(at => if is_counted.get(at) == true { cast.get(at) else [] } else { [] })
}

spec fn values_of(cast: [List<Int>]) -> [Int] {
  cast.filter_map(implied => median.median_of(implied))
}

// The tally and the values are those of the places that have been counted.
spec fn Evidence.is_sound(self, lines: [Line], line: Line, known: [Int?], rules: Rules) -> Bool {
  outside = known_outside(lines, line.campaign, known)
  @is_counted.size == line.places.size
    and rules.is_tally_of(masked(votes(line, known), @is_counted), @tally)
    and if line.campaign is not none {
      is_permutation(@values.values(), values_of(masked(votes(line, outside), @is_counted)))
    }
}

// Just the places with known lines have been counted.
spec fn Evidence.has_counted(self, line: Line, known: [Int?]) -> Bool {
  @is_counted.size == line.places.size and every at, place in line.places {
    @is_counted[at] == (known.get(place.other) is some(some(_)))
  }
}

spec fn lists_places(places_with: [List<(Size, Size)>], lines: [Line]) -> Bool {
  places_with.size == lines.size
    and (every other, listed in places_with {
      every (index, at) in listed {
        index < lines.size
          and at < lines[index].places.size
          and lines[index].places[at].other == other
      }
    })
    and every index, line in lines {
      every at, place in line.places {
        place.other < lines.size and places_with[place.other].has((index, at))
      }
    }
}

spec fn Ledger.is_sound(self, lines: [Line], known: [Int?], rules: Rules) -> Bool {
  @by_line.size == lines.size
    and every index, line in lines { @by_line[index].is_sound(lines, line, known, rules) }
}

pub spec fn Ledger.is_current(self, lines: [Line], known: [Int?], rules: Rules) -> Bool {
  opaque

  lists_places(@places_with, lines)
    and @is_sound(lines, known, rules)
    and every index, line in lines { @by_line[index].has_counted(line, known) }
}

pub spec fn Ledger.estimates_of(self, members: [Size]) -> [Int] {
  members.filter_map(member => median.median_of((try @by_line.get(member)).values.values()))
}

// Each line's tally, and each member's estimate, is what going through all of its places gives.
pub spec fn Ledger.is_exact(self, lines: [Line], known: [Int?], rules: Rules) -> Bool {
  @by_line.size == lines.size and every index, line in lines {
    rules.is_tally_of(votes(line, known), @by_line[index].tally)
      and if line.campaign is not none {
        median.median_of(@by_line[index].values.values()) == estimate_of(lines, index, known)
      }
  }
}

proof fn one_more_counted(cast: [List<Int>], is_counted: [Bool], at: Int) {
  require is_counted.size == cast.size, 0 <= at < cast.size, not is_counted[at]
  claim masked(cast, is_counted)[at].size == 0
  claim masked(cast, is_counted.with_item_at(at, true))
    == masked(cast, is_counted).with_item_at(at, cast[at])
}

proof fn tally_grows(cast: [List<Int>], at: Int, implied: [Int], rules: Rules) {
  spec grown = cast.with_item_at(at, implied)

  require 0 <= at < cast.size, cast[at].size == 0

  claim vote.turnout(grown) == vote.turnout(cast) + Int(implied.size > 0)
  claim every offset in rules.offsets {
    rules.votes_for(grown, offset)
      == rules.votes_for(cast, offset) + Int(rules.is_supported(implied, offset))
  }
}

proof fn values_grow(cast: [List<Int>], at: Int, implied: [Int]) {
  require 0 <= at < cast.size, cast[at].size == 0
  claim is_permutation(
    values_of(cast.with_item_at(at, implied)),
    values_of(cast) + values_of([implied]),
  )

  (before, after) = (cast[..at], cast[at + 1..])
  prove cast.with_item_at(at, implied) == before + [implied] + after
  prove values_of(cast) == values_of(before) + values_of(after)
  prove values_of(cast.with_item_at(at, implied))
    == values_of(before) + values_of([implied]) + values_of(after)
}

// A place says the same whenever its other line's offset is the same.
proof fn same_vote(line: Line, at: Int, first: [Int?], second: [Int?]) {
  spec place = line.places[at]

  require 0 <= at < line.places.size, first.get(place.other) == second.get(place.other)

  claim votes(line, first)[at] == votes(line, second)[at]

  prove usable(line.crossings_at(place), first) == usable(line.crossings_at(place), second)
}

proof fn same_masked(line: Line, is_counted: [Bool], first: [Int?], second: [Int?]) {
  require is_counted.size == line.places.size
  require every at, place in line.places {
    if is_counted[at] { first.get(place.other) == second.get(place.other) }
  }

  claim masked(votes(line, first), is_counted) == masked(votes(line, second), is_counted)

  prove every at in 0..line.places.size {
    if is_counted[at] { votes(line, first)[at] == votes(line, second)[at] }
  } by {
    if is_counted[at] { same_vote(line, at, first, second) }
  }
}

// A place with a line that isn't known says nothing anyway.
proof fn nothing_is_masked(line: Line, is_counted: [Bool], known: [Int?]) {
  require is_counted.size == line.places.size
  require every at, place in line.places {
    is_counted[at] or known.get(place.other) is not some(some(_))
  }

  claim masked(votes(line, known), is_counted) == votes(line, known)
}

// What was counted stays right as more lines are settled.
proof fn stays_sound(ledger: Ledger, lines: [Line], earlier: [Int?], known: [Int?], rules: Rules) {
  require ledger.is_current(lines, earlier, rules), earlier.size == known.size
  require every index, offset in earlier { offset is none or known[index] == offset }
  claim ledger.is_sound(lines, known, rules)

  prove every index, line in lines {
    ledger.by_line[index].is_sound(lines, line, known, rules)
  } by {
    is_counted = ledger.by_line[index].is_counted
    same_masked(line, is_counted, earlier, known)
    same_masked(
      line,
      is_counted,
      known_outside(lines, line.campaign, earlier),
      known_outside(lines, line.campaign, known),
    )
  }
}

proof fn line_is_exact(own: Evidence, lines: [Line], index: Int, known: [Int?], rules: Rules) {
  spec line = lines[index]

  require 0 <= index < lines.size
  require own.is_sound(lines, line, known, rules), own.has_counted(line, known)

  claim rules.is_tally_of(votes(line, known), own.tally)
  claim if line.campaign is not none {
    median.median_of(own.values.values()) == estimate_of(lines, index, known)
  }

  outside = known_outside(lines, line.campaign, known)
  nothing_is_masked(line, own.is_counted, outside)
  if line.campaign is not none {
    median.order_is_ignored(own.values.values(), values_of(votes(line, outside)))
  }
}

pub proof fn current_is_exact(ledger: Ledger, lines: [Line], known: [Int?], rules: Rules) {
  require ledger.is_current(lines, known, rules)
  claim ledger.is_exact(lines, known, rules)

  prove every index, line in lines {
    rules.is_tally_of(votes(line, known), ledger.by_line[index].tally)
      and if line.campaign is not none {
        median.median_of(ledger.by_line[index].values.values()) == estimate_of(lines, index, known)
      }
  } by {
    line_is_exact(ledger.by_line[index], lines, index, known, rules)
  }
}
