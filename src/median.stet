// The middle of some numbers, which a few wild ones can't drag away.
must not panic

// In order of size, the value would be at this position.
spec fn has_rank(values: [Int], rank: Int, value: Int) -> Bool {
  values.count(other => other < value) <= rank < values.count(other => other <= value)
}

spec fn ranked(values: [Int], rank: Int) -> Int? {
  values.get(try values.find_where(value => has_rank(values, rank, value)))
}

// The middle two in order of size. For an odd count, both are the middle one.
pub spec fn middle_of(values: [Int]) -> (Int, Int)? {
  opaque

  claim if values.size == 0 { result is none }

  // More than half of the values are at least the lower one, and more than half at most the higher.
  claim if result is some((low, high)) {
    2 * values.count(value => value < low) < values.size
      and 2 * values.count(value => value <= high) > values.size
  }

  (try ranked(values, (values.size + 1) / 2 - 1), try ranked(values, values.size / 2))
}

// The mean of the middle two, with a half going up.
pub spec fn median_of(values: [Int]) -> Int? {
  (low, high) = try middle_of(values)
  (low + high).ceil_div(2)
}

pub fn middle(take values: List<Int>) -> (Int, Int)? {
  claim result == middle_of(old values)
  claim (result is none) == (old values).is_empty()

  if values.is_empty() { return none }
  values.sort()
  (low, high) = ((values.size - 1) / 2, values.size / 2)

  // Sorting has put the lower one at its rank.
  proof sorting_ranks(old values, values, low)

  // And the higher one.
  proof sorting_ranks(old values, values, high)
  (values[low], values[high])
}

pub fn of(take values: List<Int>) -> Int? {
  claim result == median_of(old values)

  (low, high) = try middle(values)
  Int((i128(low) + i128(high) + 1) >> 1)
}

proof fn only_one_has_rank(values: [Int], rank: Int, value: Int) {
  require values.has(value), has_rank(values, rank, value)
  claim ranked(values, rank) == value
}

proof fn sorting_ranks(values: [Int], ordered: [Int], rank: Int) {
  require is_permutation(ordered, values), 0 <= rank < ordered.size
  require every later, value in ordered {
    every earlier in 0..later { ordered[earlier] <= value }
  }

  claim ranked(values, rank) == ordered[rank]

  value = ordered[rank]
  only_one_has_rank(values, rank, value)
}

proof fn same_rank(values: [Int], shuffled: [Int], rank: Int) {
  require is_permutation(values, shuffled)
  claim if ranked(values, rank) is some(value) { ranked(shuffled, rank) == value }

  value = ranked(values, rank) else return
  only_one_has_rank(shuffled, rank, value)
}

pub proof fn order_is_ignored(values: [Int], shuffled: [Int]) {
  require is_permutation(values, shuffled)
  claim middle_of(values) == middle_of(shuffled) and median_of(values) == median_of(shuffled)

  prove every rank: Int { ranked(values, rank) == ranked(shuffled, rank) } by {
    same_rank(values, shuffled, rank)
    same_rank(shuffled, values, rank)
  }
}
