// Turns a batch of floats into decimal digits, in vector loops. The text is exactly what `to_fixed`
// gives, except that a zero has no minus sign.

pub const batch = 64

pub type Numbers = [F64; batch]

// Up to eight characters for each number, with the first in the lowest byte.
pub data Words { texts: [u64; batch], sizes: [u64; batch] }

// Returns |number| x scale, rounded to a whole number. That has to be below 2^52.
inline fn scaled(number: F64, scale: F64) -> F64 {
  product = number.abs() * scale
  whole = product.floor()

  // If the product looks like a tie, what it lost in rounding says whether it really is one.
  lost = number.abs().mul_add(scale, -product)
  if (product - whole - 0.5) + lost >= 0.0 { whole + 1.0 } else { whole }
}

// Divides one whole number by another, and returns the quotient and the remainder.
inline fn divide(number: F64, by: F64) -> (F64, F64) {
  quotient = ((number + 0.5) * (1.0 / by)).floor()
  (quotient, quotient.mul_add(-by, number))
}

// Returns the digits of each number below 10,000, one in each byte.
inline fn four_digits(numbers: [u32; batch]) -> [u32; batch] {
  var digits = [u32(0); batch]
  for i in 0..batch {
    hundreds = (numbers[i] *% 5243) >> 19
    digits[i] = hundreds | ((numbers[i] -% hundreds *% 100) <<% 16)
  }

  for i in 0..batch {
    tens = ((digits[i] *% 103) >> 10) & 0x000f_000f
    digits[i] = tens | ((digits[i] -% tens *% 10) <<% 8)
  }

  digits
}

// Returns the characters of each whole number below 10^8, with its leading zeros.
inline fn eight_digits(numbers: Numbers) -> [u64; batch] {
  var highs = [u32(0); batch], lows = [u32(0); batch]
  for i in 0..batch {
    (high, low) = divide(numbers[i], 1e4)
    (highs[i], lows[i]) = (low_bits(high), low_bits(low))
  }

  (firsts, lasts) = (four_digits(highs), four_digits(lows))
  var texts = [u64(0); batch]
  for i in 0..batch {
    texts[i] = u64(firsts[i]) | (u64(lasts[i]) << 32) | 0x3030_3030_3030_3030
  }

  texts
}

// Adding 2^52 moves a whole number to the low end of a float's bits.
inline fn low_bits(number: F64) -> u32 { u32.wrap((number + 4_503_599_627_370_496.0).bits()) }

// Returns how many digits there are in `number` / `unit`, which has to be below 100,000.
inline fn digit_count(number: F64, unit: F64) -> u64 {
  1
    + u64(number >= 10.0 * unit)
    + u64(number >= 100.0 * unit)
    + u64(number >= 1e3 * unit)
    + u64(number >= 1e4 * unit)
}

// Keeps the last `size` characters.
inline fn last_of(text: u64, size: u64) -> u64 { text >> ((64 -% 8 *% size) & 63) }

inline fn are_within(numbers: Numbers, low: F64, high: F64) -> Bool {
  var inside = 0
  for i in 0..batch { inside += Int((numbers[i] >= low) & (numbers[i] <= high)) }
  inside == batch
}

// Each word goes as far as the first decimal place, and the other eight are beside it. It's none if
// a number is further than 99,999 from 0.
pub inline fn nine_places(numbers: Numbers) -> (Words, [u64; batch])? {
  if not are_within(numbers, -99_999.0, 99_999.0) { return none }
  var tenths = [0.0; batch], rests = [0.0; batch], sizes = [u64(0); batch]
  for i in 0..batch { (tenths[i], rests[i]) = divide(scaled(numbers[i], 1e9), 1e8) }

  var texts = eight_digits(tenths)
  for i in 0..batch {
    padded = ((texts[i] >> 8) & 0xffff_ffff_ffff) | (u64('.') << 48) | (texts[i] & (0xff << 56))

    // There's always a zero to spare, which becomes the sign.
    has_sign = (numbers[i] < 0.0) & (tenths[i] + rests[i] > 0.0)
    sizes[i] = u64(has_sign) + digit_count(tenths[i], 10.0) + 2
    texts[i] = last_of(padded, sizes[i]) ^ (if has_sign { u64('0' ^ '-') } else { 0 })
  }

  (Words { texts, sizes }, eight_digits(rests))
}

// Each word ends with `suffix`. It's none unless every number is from 0 to 9,999.
pub inline fn two_places(numbers: Numbers, suffix: u8) -> Words? {
  if not are_within(numbers, 0.0, 9999.0) { return none }
  var hundredths = [0.0; batch], sizes = [u64(0); batch]
  for i in 0..batch { hundredths[i] = scaled(numbers[i], 100.0) }

  var texts = eight_digits(hundredths)
  for i in 0..batch {
    padded = ((texts[i] >> 16) & 0xffff_ffff)
      | (u64('.') << 32)
      | ((texts[i] >> 48) << 40)
      | (u64(suffix) << 56)
    sizes[i] = digit_count(hundredths[i], 100.0) + 4
    texts[i] = last_of(padded, sizes[i])
  }

  Words { texts, sizes }
}

// Writes eight bytes at `at`, and returns where the word ends among them.
pub inline fn Words.write(self, i: Int, edit out: [u8], at: Int) -> Int {
  out.store_le64(at, @texts[i])
  at + Int(@sizes[i] & 15)
}
