// The older C module that packs and reads survey files. It lives in legacy/, and old_format.c
// answers this port with it.
import ./survey { Sample }

// Samples cross as one flat list, which is several times quicker than a list of records. Each is
// three values: x and y in decimeters, and the delay in nanoseconds or `no_echo`.
pub const values_per_sample = 3
pub const no_echo: i32 = -1

// The C module's own reason for refusing a file or a sample.
pub data Refused { reason: Text }

pub port OldFormat {
  pack(values: [i32]) readonly -> List<u8> fails Refused
  read(file: [u8]) readonly -> List<i32> fails Refused
}

pub fn raw_values(sample: Sample) -> [i32; values_per_sample] {
  [sample.at.x, sample.at.y, sample.delay else no_echo]
}

pub fn flatten(samples: [Sample]) -> List<i32> {
  var values = List<i32>()
  values.reserve(samples.size * values_per_sample)
  for sample in samples { values.extend(raw_values(sample)) }
  values
}
