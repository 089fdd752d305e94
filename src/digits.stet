// Turns floats into decimal digits with no branches, so that a loop over them can be vectorized.
// The text is exactly what `to_fixed` gives.

// Up to eight characters, with the first in the lowest byte.
pub data Word { text: u64, size: u64 }

// Returns |number| x scale, rounded to a whole number. That has to be below 2^52.
inline fn scaled(number: F64, scale: F64) -> F64 {
  product = number.abs() * scale
  whole = product.floor()

  // If the product looks like a tie, what it lost in rounding says whether it really is one.
  lost = number.abs().mul_add(scale, -product)
  if (product - whole - 0.5) + lost >= 0.0 { whole + 1.0 } else { whole }
}

// Divides one whole number by another, and returns the quotient and the remainder.
inline fn divide(number: F64, by: F64) -> (F64, F64) {
  quotient = ((number + 0.5) * (1.0 / by)).floor()
  (quotient, quotient.mul_add(-by, number))
}

// Returns the digits of a whole number below 10,000, one in each byte.
inline fn four_digits(number: F64) -> u32 {
  whole = u32(number.to_int_clamped(0, 9999))
  hundreds = (whole * 5243) >> 19
  pairs = hundreds | ((whole -% hundreds * 100) <<% 16)
  tens = ((pairs *% 103) >> 10) & 0x000f_000f
  tens | ((pairs -% tens * 10) <<% 8)
}

// Returns the characters of a whole number below 10^8, with its leading zeros.
inline fn eight_digits(number: F64) -> u64 {
  (high, low) = divide(number, 1e4)
  u64(four_digits(high)) | (u64(four_digits(low)) << 32) | 0x3030_3030_3030_3030
}

// Returns how many digits a whole number below 100,000 has.
inline fn digit_count(number: F64) -> u64 {
  1 + u64(number >= 10.0) + u64(number >= 100.0) + u64(number >= 1e3) + u64(number >= 1e4)
}

pub const nine_places_limit = 99_999.0

// Writes a number that's within `nine_places_limit` of 0. The word goes as far as the first decimal
// place, and the other eight follow it.
pub inline fn nine_places(number: F64) -> (Word, u64) {
  (tenths, rest) = divide(scaled(number, 1e9), 1e8)
  digits = eight_digits(tenths)
  padded = ((digits >> 8) & 0xffff_ffff_ffff) | (u64('.') << 48) | (digits & (0xff << 56))

  // There's always a zero to spare, which becomes the sign.
  size = 2 + digit_count(divide(tenths, 10.0).0) + u64(number < 0.0)
  text = padded >> ((64 -% 8 * size) & 63)
  (Word { text: text ^ (if number < 0.0 { u64('0' ^ '-') } else { 0 }), size }, eight_digits(rest))
}

pub const two_places_limit = 9_999.0

// Writes a number from 0 to `two_places_limit`, and then one more character.
pub inline fn two_places(number: F64, suffix: u64) -> Word {
  hundredths = scaled(number, 100.0)
  digits = eight_digits(hundredths)
  padded =
    ((digits >> 16) & 0xffff_ffff) | (u64('.') << 32) | ((digits >> 48) << 40) | (suffix <<% 56)
  size = 4 + digit_count(divide(hundredths, 100.0).0)
  Word { text: padded >> ((64 -% 8 * size) & 63), size }
}
