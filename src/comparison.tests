import ./old_format { Refused, no_echo }
import ./survey { Point }

// An old reader that gives these values for every file, or refuses every file.
type FaultyReader { values: List<i32>? }

FaultyReader is OldFormat {
  fn pack(self, _values: [i32]) -> List<u8> fails Refused { fail Refused { reason: "unused" } }

  fn read(self, _file: [u8]) -> List<i32> fails Refused {
    @values else fail Refused { reason: "it's too old" }
  }
}

fn problem_with(file: [u8], take old_values: List<i32>?) -> Text {
  with OldFormat = FaultyReader { values: old_values } {
    _ = read_with_both(file) catch problem { return problem.message() }
  }

  "none"
}

test "the real readers agree on a sound file, and on a damaged one" {
  file = OldFormat.pack([1, 2, no_echo])
  expect read_with_both(file) == [Sample { at: Point { x: 1, y: 2 }, delay: none }]
  expect read_with_both(file[..10]) fails :both_refuse(:wrong_size)
}

test "each kind of difference is reported" {
  file = OldFormat.pack([1, 2, 3, 4, 5, no_echo])
  expect problem_with(file, [1, 2, 3, 4, 5, no_echo]) == "none"
  expect problem_with(file, [1, 2, 3, 4, 5, 0])
    == "the readers differ at sample 2: the old one gives [4, 5, 0], and the new one [4, 5, -1]"
  expect problem_with(file, [1, 2, 3])
    == "the readers differ: the old one gives 3 values, and the new one 6"
  expect problem_with(file, none) == "the readers differ: only the old one says it's too old"
  expect problem_with("junk", [])
    == "the readers differ: only the new one says it isn't a survey file"
}
