// These tests call the real C code, in its sandbox.
import codec

const example_values: List<i32> = [
  1,
  -2,
  0,
  -134_217_728,
  134_217_727,
  16_777_214,
  12_345,
  67_890,
  no_echo,
]

// This was worked out from the layout in legacy/icr.h, and not by the C code.
fn example_file() -> List<u8> {
  hex = "49435231 03000000 010000e0ffffff000000 000000f8ffff7ffeffff 39300020931000ffffff 34aa2201"
  codec.from_hex(hex.replace(" ", "")) else panic("that's hex")
}

test "samples are packed and read as the layout says" {
  expect OldFormat.pack(example_values) == example_file()
  expect OldFormat.read(example_file()) == example_values
}

test "a line may have no samples" { expect OldFormat.read(OldFormat.pack([])).is_empty() }

test "a value that doesn't fit isn't packed" {
  outside: i32 = each(-134_217_729, 134_217_728)
  expect OldFormat.pack([outside, 0, 0]) fails Refused { reason: "a position is out of range" }
  expect OldFormat.pack([0, outside, 0]) fails Refused { reason: "a position is out of range" }

  // The first of these would be read back as a missing echo.
  expect OldFormat.pack([0, 0, 16_777_215]) fails Refused { reason: "a delay is out of range" }
  expect OldFormat.pack([0, 0, -2]) fails Refused { reason: "a delay is out of range" }
  expect OldFormat.pack([0, 0]) fails Refused { reason: "a sample is incomplete" }
}

test "a file that's cut short, or has any byte changed, is refused" {
  file = example_file()
  for at in 0..file.size {
    expect OldFormat.read(file[..at]) fails Refused { .. }

    var changed = copy file
    changed[at] ^= 1
    expect OldFormat.read(changed) fails Refused { .. }
  }
}
