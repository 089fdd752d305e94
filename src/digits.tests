fn Words.bytes(self, i: Int) -> List<u8> { copy @texts[i].le_bytes()[..Int(@sizes[i])] }

fn expect_nine_places(number: F64) {
  (heads, tails) = nine_places([number; batch]) else panic("it's in range")
  expected = number.to_fixed(9).replace("-0.000000000", "0.000000000")
  expect concat([heads.bytes(5), tails[5].le_bytes()]).into_text() == expected
}

expect nine_places([1e5; batch]) is none and nine_places([F64.nan(); batch]) is none
expect two_places([1e4; batch], ',') is none and two_places([-0.001; batch], ',') is none

test "nine places are written as to_fixed writes them" (units: Int, nudge: u8, places: u8) {
  // These are ties, and their closest neighbors.
  tie = (F64(units % 99_000_000_000_000 / 10.pow(Int(places) % 14)) + 0.5) / 1e9
  for number in [tie, tie.nextafter(0.0), tie.nextafter(tie * 2.0), tie * F64(nudge) / 255.0] {
    expect_nine_places(number)
  }
}

test "zeros, exact ties and numbers that round up to another digit are written as by to_fixed" {
  sign = each(1.0, -1.0)
  for number in [
    0.0, 1e-30, 4.9e-10, 5.1e-10, 0.1, 0.000_976_562_5, 0.999_999_999_5, 9.999_999_999_9,
    9_999.999_999_999_9, 10.0, 99_999.0,
  ] {
    expect_nine_places(sign * number)
  }
}

test "two places are written as to_fixed writes them" (units: u32, nudge: u8) {
  tie = (F64(units % 999_900) + 0.5) / 100.0
  for number in [
    0.0,
    0.125,
    9.995,
    999.999,
    tie,
    tie.nextafter(0.0),
    tie.nextafter(1e4),
    tie * F64(nudge) / 255.0,
  ] {
    expect two_places([number; batch], ',')?.bytes(5).into_text() == "{number.to_fixed(2)},"
  }
}
