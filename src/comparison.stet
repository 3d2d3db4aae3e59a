// Reads a file with both the old reader and the new one, and compares their raw values.
import ./old_format { OldFormat, values_per_sample }
import ./survey { Damage, Sample }

pub type Problem =
  | both_refuse(Damage)
  | only_new_refuses(Damage)
  | only_old_refuses(Text)
  | counts_differ(old_values: Size, new_values: Size)
  | sample_differs(index: Size, old_values: List<i32>, new_values: List<i32>)

pub fn Problem.message(self) -> Text {
  match self {
    :both_refuse(damage) => damage.message
    :only_new_refuses(damage) => "the readers differ: only the new one says {damage.message}"
    :only_old_refuses(reason) => "the readers differ: only the old one says {reason}"
    :counts_differ(before, now) =>
      "the readers differ: the old one gives {before} values, and the new one {now}"
    :sample_differs(index, before, now) =>
      "the readers differ at sample {index + 1}: the old one gives {before}, and the new one {now}"
  }
}

// Returns the file's samples, if both readers give the same ones.
pub fn read_with_both(file: [u8]) -> List<Sample> {
  claim if succeeds {
    survey.read(file) == result
      and any OldFormat.read(asked) returned values { asked == file and are_same(result, values) }
  }

  // A file is refused only if a reader refuses it or they differ.
  claim if survey.read(file) returns samples {
    OldFormat.read called
      and every OldFormat.read(_) returned values { succeeds == are_same(samples, values) }
  }

  samples = survey.read(file) catch damage {
    _ = OldFormat.read(file) catch _ { fail Problem.both_refuse(damage) }
    fail Problem.only_new_refuses(damage)
  }

  values = OldFormat.read(file) catch e { fail Problem.only_old_refuses(e.reason) }
  compare(samples, values)
  samples
}

spec fn is_same(sample: Sample, x: Int, y: Int, delay: Int) -> Bool {
  sample.at.x == x
    and sample.at.y == y
    and if sample.delay is some(echo) { echo == delay } else { delay == -1 }
}

spec fn are_same(samples: [Sample], values: [i32]) -> Bool {
  values.size == 3 * samples.size and every index, sample in samples {
    is_same(sample, values[3 * index], values[3 * index + 1], values[3 * index + 2])
  }
}

fn compare(samples: [Sample], values: [i32]) {
  claim succeeds == are_same(samples, values)

  value_count = samples.size * values_per_sample
  if values.size != value_count { fail Problem.counts_differ(values.size, value_count) }

  for index, sample in samples {
    before = values[index * values_per_sample..][..values_per_sample]
    now = old_format.raw_values(sample)
    if before != now {
      fail Problem.sample_differs(index, copy before, copy now[..])
    }
  }
}
