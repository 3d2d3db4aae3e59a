expect of([]) is none
expect of([900, 300, 410]) == 410
expect of([40, 9000, 10, 20]) == 30

test "a half goes up, even below zero" {
  expect of([451, 330]) == 391
  expect of([-2, -3]) == -2
  expect of([-1, 0]) == 0
}

test "the largest numbers don't overflow" {
  extreme = each(Int.min_value(), Int.max_value())
  expect of([extreme, extreme]) == extreme
}

test "no more than half of the numbers are on either side of the median" (values: List<Int>) {
  found = of(values) else return
  expect 2 * values.count(value => value < found) <= values.size
  expect 2 * values.count(value => value > found) <= values.size
}

test "a running median is the median of the values so far" (values: List<Int>) {
  var running = Running()
  expect running.median() is none
  for index, value in values {
    running.add(value)
    expect running.median() == of(values[..index + 1])
  }
}
