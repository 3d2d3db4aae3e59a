// The new reader of survey files. legacy/icr.h describes their layout.
must not panic

import crc

// In decimeters. This range and the next are the ones that the file's bits can hold.
pub type Coordinate = i32 where -134_217_728 <= it <= 134_217_727

// The two-way travel time of the echo from the bed, in nanoseconds, as it was recorded.
pub type Delay = i32 where 0 <= it <= 16_777_214

pub data Point { x: Coordinate, y: Coordinate }

// The delay is none if no echo came back.
pub data Sample { at: Point, delay: Delay? }

pub table Damage | message: Str {
  not_a_survey   | "it isn't a survey file"
  wrong_size     | "its size doesn't match its count of samples"
  wrong_checksum | "its checksum is wrong"
}

const header_size = 8
const sample_size = 10
const checksum_size = 4
const no_echo_bits = 0xff_ffff

// Whether the file says that a sample has no echo, which it does with three bytes of all ones.
spec fn is_marked_missing(file: [u8], index: Int) -> Bool {
  every at in 7..10 { file.get(8 + 10 * index + at) == 0xff }
}

// The file has the right mark, size and checksum.
spec fn is_sound(file: [u8]) -> Bool {
  file.starts_with("ICR1")
    and file.le32(4) is some(count)
    and file.size == 12 + 10 * count
    and file.le32(file.size - 4) == crc.crc32(0, file[..file.size - 4])
}

// The record is one little-endian number: 28 bits of x, 28 of y and 24 of the delay.
spec fn encodes(record: [u8], sample: Sample) -> Bool {
  x = if sample.at.x < 0 { sample.at.x + (1 << 28) } else { sample.at.x }
  y = if sample.at.y < 0 { sample.at.y + (1 << 28) } else { sample.at.y }
  little_endian(record) == x + y * (1 << 28) + (sample.delay else 0xff_ffff) * (1 << 56)
}

pub fn read(file: [u8]) -> List<Sample> {
  claim never panics
  claim succeeds == is_sound(file)
  claim if succeeds {
    every index, sample in result { encodes(file[8 + 10 * index..18 + 10 * index], sample) }
  }

  // No sample is dropped, and an echo is missing exactly where the file says so.
  claim if succeeds {
    file.size == 12 + 10 * result.size
      and every index, sample in result { (sample.delay is none) == is_marked_missing(file, index) }
  }

  if not file.starts_with("ICR1") { fail Damage.not_a_survey }
  count: Int = file.le32(4) else fail Damage.not_a_survey
  end = header_size + count * sample_size
  if file.size != end + checksum_size { fail Damage.wrong_size }
  if file.le32(end) != crc.crc32(0, file[..end]) { fail Damage.wrong_checksum }

  List.filled_by(count, index => unpack(file[header_size + index * sample_size..][..sample_size]))
}

fn unpack(record: [u8]) -> Sample {
  require record.size == sample_size
  claim encodes(record, result)

  // x and y share the fourth byte.
  x = three_bytes(record, 0) + Int(record[3] % 16) * (1 << 24)
  y = Int(record[3] / 16) + three_bytes(record, 4) * 16
  delay = three_bytes(record, 7)
  Sample {
    at: Point { x: signed(x), y: signed(y) },
    delay: if delay == no_echo_bits { none } else { Delay(delay) },
  }
}

fn three_bytes(record: [u8], at: Size) -> Int {
  require at + 3 <= record.size

  Int(record[at]) + Int(record[at + 1]) * (1 << 8) + Int(record[at + 2]) * (1 << 16)
}

// Reads 28 bits as a number in two's complement.
fn signed(bits: Int) -> Coordinate {
  require 0 <= bits < 1 << 28

  Coordinate(if bits < 1 << 27 { bits } else { bits - (1 << 28) })
}
