// The middle of some numbers, which a few wild ones can't drag away.
must not panic

// In order of size, the value would be at this position.
spec fn has_rank(values: [Int], rank: Int, value: Int) -> Bool {
  values.count(other => other < value) <= rank < values.count(other => other <= value)
}

spec fn ranked(values: [Int], rank: Int) -> Int? {
  values.get(try values.find_where(value => has_rank(values, rank, value)))
}

// The middle two in order of size. For an odd count, both are the middle one.
pub spec fn middle_of(values: [Int]) -> (Int, Int)? {
  opaque

  claim if values.size == 0 { result is none }

  // More than half of the values are at least the lower one, and more than half at most the higher.
  claim if result is some((low, high)) {
    2 * values.count(value => value < low) < values.size
      and 2 * values.count(value => value <= high) > values.size
  }

  (try ranked(values, (values.size + 1) / 2 - 1), try ranked(values, values.size / 2))
}

// The mean of the middle two, with a half going up.
pub spec fn median_of(values: [Int]) -> Int? {
  (low, high) = try middle_of(values)
  (low + high).ceil_div(2)
}

pub fn middle(take values: List<Int>) -> (Int, Int)? {
  claim result == middle_of(old values)
  claim (result is none) == (old values).is_empty()

  if values.is_empty() { return none }
  values.sort()
  (low, high) = ((values.size - 1) / 2, values.size / 2)

  // Sorting has put the lower one at its rank.
  proof sorting_ranks(old values, values, low)

  // And the higher one.
  proof sorting_ranks(old values, values, high)
  (values[low], values[high])
}

pub fn of(take values: List<Int>) -> Int? {
  claim result == median_of(old values)

  (low, high) = try middle(values)
  mean(low, high)
}

fn mean(low: Int, high: Int) -> Int { Int((i128(low) + i128(high) + 1) >> 1) }

// The median of values that arrive one at a time. Each heap has its half's middlemost value on top,
// and the lower one has the extra value if the count is odd.
pub type Running { lower: Heap<Int> = Heap(), upper: Heap<Int> = Heap() }
  claim is_heap(@lower.items(), (a, b) => a > b) and is_heap(@upper.items(), (a, b) => a < b)
  claim @upper.size <= @lower.size <= @upper.size + 1
  claim every low in @lower.items() {
    every high in @upper.items() { low <= high }
  }

pub spec fn Running.values(self) -> [Int] { @lower.items() + @upper.items() }

pub fn Running.new() -> Running {
  claim result.values().size == 0

  Running {}
}

pub fn Running.add(edit self, value: Int) {
  claim is_permutation(@values(), (old self).values() + [value])

  // The value goes through the other half, which passes on whichever of its values belongs here.
  if @lower.size == @upper.size {
    @upper.push(value, (a, b) => a < b)
    @lower.push(@upper.pop((a, b) => a < b) else never, (a, b) => a > b)
  } else {
    @lower.push(value, (a, b) => a > b)
    @upper.push(@lower.pop((a, b) => a > b) else never, (a, b) => a < b)
  }
}

pub fn Running.median(self) -> Int? {
  claim result == median_of(@values())

  low = try @lower.peek()
  high = if @upper.size == @lower.size { try @upper.peek() } else { low }
  proof halves_meet_in_the_middle(@lower.items(), @upper.items(), low, high)
  mean(low, high)
}

proof fn halves_meet_in_the_middle(lower: [Int], upper: [Int], low: Int, high: Int) {
  require lower.has(low), low <= high
  require (every value in lower { value <= low }), every value in upper { high <= value }
  require (lower.size == upper.size and upper.has(high))
    or (lower.size == upper.size + 1 and high == low)
  claim middle_of(lower + upper) == (low, high)

  only_one_has_rank(lower + upper, lower.size - 1, low)
  only_one_has_rank(lower + upper, upper.size, high)
}

proof fn only_one_has_rank(values: [Int], rank: Int, value: Int) {
  require values.has(value), has_rank(values, rank, value)
  claim ranked(values, rank) == value
}

proof fn sorting_ranks(values: [Int], ordered: [Int], rank: Int) {
  require is_permutation(ordered, values), 0 <= rank < ordered.size
  require every later, value in ordered {
    every earlier in 0..later { ordered[earlier] <= value }
  }

  claim ranked(values, rank) == ordered[rank]

  value = ordered[rank]
  only_one_has_rank(values, rank, value)
}

proof fn same_rank(values: [Int], shuffled: [Int], rank: Int) {
  require is_permutation(values, shuffled)
  claim if ranked(values, rank) is some(value) { ranked(shuffled, rank) == value }

  value = ranked(values, rank) else return
  only_one_has_rank(shuffled, rank, value)
}

pub proof fn order_is_ignored(values: [Int], shuffled: [Int]) {
  require is_permutation(values, shuffled)
  claim middle_of(values) == middle_of(shuffled) and median_of(values) == median_of(shuffled)

  prove every rank: Int { ranked(values, rank) == ranked(shuffled, rank) } by {
    same_rank(values, shuffled, rank)
    same_rank(shuffled, values, rank)
  }
}
