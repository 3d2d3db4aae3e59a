// The middle of some numbers, which a few wild ones can't drag away.
must not panic

// The middle two in order of size. For an odd count, both are the middle one.
pub spec fn middle_of(values: [Int]) -> (Int, Int)? {
  ordered = values.sorted()
  (try ordered.get((values.size + 1) / 2 - 1), try ordered.get(values.size / 2))
}

// The mean of the middle two, with a half going up.
pub spec fn median_of(values: [Int]) -> Int? {
  (low, high) = try middle_of(values)
  (low + high).ceil_div(2)
}

pub fn middle(take values: List<Int>) -> (Int, Int)? {
  claim result == middle_of(old values)

  if values.is_empty() { return none }
  values.sort()
  (values[(values.size - 1) / 2], values[values.size / 2])
}

pub fn of(take values: List<Int>) -> Int? {
  claim result == median_of(old values)

  (low, high) = try middle(values)
  Int((i128(low) + i128(high) + 1) >> 1)
}
