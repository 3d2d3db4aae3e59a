test "what's printed is parsed back" (samples: List<Sample>) {
  expect parse(header + samples.map(sample => row(sample)).join("")) == samples
}

test "a blank delay is a missing echo, and 0 is an echo" {
  expect parse("{header}-0.1,2,\n0,0,0\n") == [
    Sample { at: Point { x: -1, y: 20 }, delay: none },
    Sample { at: Point { x: 0, y: 0 }, delay: 0 },
  ]
}

test "a value that a file can't hold is refused, and not rounded" {
  bad = each("13421772.8,0,1", "0,-13421772.9,1", "0.05,0,1", ",0,1", "0,0,-1", "0,0,16777215")
  expect parse("{header}{bad}\n") fails csv.RecordError { line: 2, .. }
}

test "a misspelled delay column doesn't make every echo missing" {
  expect parse("x_m,y_m,delay\n0,0,5\n") fails csv.RecordError { column: "delay_ns", .. }
}
