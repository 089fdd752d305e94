fn Word.bytes(self) -> List<u8> { copy @text.le_bytes()[..Int(@size)] }

fn expect_nine_places(number: F64) {
  (head, tail) = nine_places(number)
  expect concat([head.bytes(), tail.le_bytes()]).into_text() == number.to_fixed(9)
}

test "nine places are written as to_fixed writes them" (units: Int, nudge: u8, places: u8) {
  // These are ties, and their closest neighbors.
  tie = (F64(units % 99_000_000_000_000 / 10.pow(Int(places) % 14)) + 0.5) / 1e9
  for number in [tie, tie.nextafter(0.0), tie.nextafter(tie * 2.0), tie * F64(nudge) / 255.0] {
    expect_nine_places(number)
  }
}

test "so are zeros, exact ties, and numbers that round up to another digit" {
  sign = each(1.0, -1.0)
  for number in [
    0.0, 1e-30, 0.000_976_562_5, 0.999_999_999_5, 9.999_999_999_9, 9_999.999_999_999_9, 10.0,
    99_999.0,
  ] {
    expect_nine_places(sign * number)
  }
}

test "two places are written as to_fixed writes them" (units: u32, nudge: u8) {
  tie = (F64(units % 999_900) + 0.5) / 100.0
  for number in [
    0.0,
    0.125,
    9.995,
    999.999,
    tie,
    tie.nextafter(0.0),
    tie.nextafter(1e4),
    tie * F64(nudge) / 255.0,
  ] {
    expect two_places(number, ',').bytes().into_text() == "{number.to_fixed(2)},"
  }
}
