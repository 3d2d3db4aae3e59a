test "ten microseconds is 842.5 meters of ice" {
  expect of(10_000, :trusted, 168.5) == :measured(842.5)
  expect of(10_500, :corrected(500, 1), 168.5) == :measured(842.5)
  expect of(9_700, :corrected(-300, 1), 168.5) == :measured(842.5)
}

test "no ice, no echo and an impossible echo are told apart" {
  expect of(500, :corrected(500, 1), 168.5) == :measured(0)
  expect of(none, :corrected(500, 1), 168.5) == :no_echo
  expect of(499, :corrected(500, 1), 168.5) == :negative
}

test "an unresolved line has no thickness" {
  expect of(10_000, :unresolved(:tied), 168.5) == :unresolved
}

test "the greatest thickness can be reached" {
  expect of(16_777_214, :corrected(-16_777_214, 1), 300) == :measured(greatest)
}
