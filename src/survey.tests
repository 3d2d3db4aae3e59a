import ./old_format { OldFormat, flatten }

const extremes: List<Sample> = [
  Sample { at: Point { x: -134_217_728, y: 134_217_727 }, delay: 0 },
  Sample { at: Point { x: 134_217_727, y: -134_217_728 }, delay: 16_777_214 },
  Sample { at: Point { x: -1, y: -1 }, delay: none },
]

test "what C packs is read back" (samples: List<Sample>) {
  expect read(OldFormat.pack(flatten(samples))) == samples
}

test "the ends of each range are read back" {
  expect read(OldFormat.pack(flatten(extremes))) == extremes
}

test "both readers give the same values for any bits" (records: List<[u8; 10]>) {
  var file = copy "ICR1".bytes
  file.put_le32(u32(records.size))
  for record in records { file.extend(record) }
  file.put_le32(crc.crc32(0, file))

  expect flatten(read(file)) == OldFormat.read(file)
}

fn expect_both_refuse(file: [u8]) {
  _ = read(file) catch damage {
    _ = OldFormat.read(file) catch refused {
      expect refused.reason == damage.message
      return
    }

    panic("the old reader accepted a damaged file")
  }

  panic("the new reader accepted a damaged file")
}

test "both readers refuse a damaged file, for the same reason" {
  file = OldFormat.pack(flatten(extremes))
  expect_both_refuse(file + [0])
  for at in 0..file.size {
    expect_both_refuse(file[..at])

    var changed = copy file
    changed[at] ^= 0x80
    expect_both_refuse(changed)
  }
}
