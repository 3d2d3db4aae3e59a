import ./vote { Offset }

test "a marker is NaN or a plain number, and keeps its spelling" {
  text = each("NaN", "-9999", "-9999.0", "-1", "-007", "-0.01", "-{"9".repeat(400)}")
  expect Marker.of(text) == text
}

test "any other spelling is refused" {
  expect Marker.of(each("", "n/a", "nan", "NAN", "-NaN", "NaN ", "inf", "-inf")) is none
  expect Marker.of(each("-", "--1", "+9999999", "-1.", "-.5", "-1.2.3", "-1.-2")) is none
  expect Marker.of(each("-1e30", " -1", "-1\n", "-1,5", "-9_999", "−1", "-١")) is none
}

test "zero is refused, however it's spelled" {
  tiny = "0.{"0".repeat(400)}1"  // A float can't tell this from zero.
  expect Marker.of(each("", "-") + each("0", "000", "0.0", "0.00", tiny)) is none
}

test "a positive marker has to be more than any thickness" {
  expect Marker.of(each("0.001", "1", "1685.00", "9999", "009999", "5033164.2")) is none
  expect Marker.of(each("5033164.21", "9999999", "1".repeat(39), "1".repeat(400))) is not none
}

test "no thickness is a marker" (delay: Delay, offset: Offset, speed: Speed) {
  if thickness.of(delay, :corrected(offset, 1), speed) is :measured(meters) {
    expect Marker.of("{meters}") is none
  }
}
