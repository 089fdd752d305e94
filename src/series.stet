// Trigonometry over short ranges, by Taylor series. These are good to about the last bit, as the
// library's functions are, and several times quicker in a vector loop.
import math { pi }
import vectors { vec2 }
import ./plane { Vector }

// This is a little over the tangent of pi / 8.
pub const max_tangent = 0.4143

// The terms' signs alternate.
fn taylor_terms<n>(divisor: fn(Int) -> F64) -> [F64; n] {
  var terms = [0.0; n]
  for term in 0..n {
    terms[term] = (if term % 2 == 0 { 1.0 } else { -1.0 }) / divisor(term)
  }

  terms
}

fn factorial(n: Int) -> F64 {
  if n <= 1 { 1.0 } else { F64(n) * factorial(n - 1) }
}

const atan_terms: [F64; 20] = taylor_terms(term => F64(2 * term + 1))
const sin_terms: [F64; 12] = taylor_terms(term => factorial(2 * term + 1))
const cos_terms: [F64; 12] = taylor_terms(term => factorial(2 * term))

// Takes four terms at a time, since a chain of one at a time would leave the processor waiting.
inline fn polynomial<n>(terms: [F64; n], x: F64) -> F64 {
  square = x * x
  var sum = 0.0
  for group in reverse 0..n / 4 {
    at = 4 * group
    four =
      terms[at + 3].mul_add(x, terms[at + 2]).mul_add(square, terms[at + 1].mul_add(x, terms[at]))
    sum = if at + 4 == n { four } else { sum.mul_add(square * square, four) }
  }

  sum
}

// The tangent has to be within `max_tangent` of 0.
pub inline fn small_atan(tangent: F64) -> F64 {
  tangent * polynomial(atan_terms, tangent * tangent)
}

// Returns the unit vector for an angle from 0 to pi.
pub inline fn upper_unit(angle: F64) -> Vector {
  x = pi / 2.0 - angle
  vec2(x * polynomial(sin_terms, x * x), polynomial(cos_terms, x * x))
}

// Undoes `upper_unit`.
pub inline fn upper_angle(unit: Vector) -> F64 {
  // Half of the angle to the x axis has this rise and run. If that's steep, measure from pi / 4.
  (rise, run) = (unit.y, 1.0 + unit.x.abs())
  is_steep = rise > max_tangent * run
  tangent = (if is_steep { rise - run } else { rise }) / (if is_steep { rise + run } else { run })
  to_axis = 2.0 * small_atan(tangent) + (if is_steep { pi / 2.0 } else { 0.0 })
  if unit.x < 0.0 { pi - to_axis } else { to_axis }
}

test "the series agree with the library's functions" {
  for i in 0..=2000 {
    angle = pi * F64(i) / 2000.0
    unit = vec2(angle.cos(), angle.sin())
    expect (upper_unit(angle) - unit).length() < 4e-16 and upper_angle(unit).is_near(angle, 9e-16)

    tangent = max_tangent * F64(i - 1000) / 1000.0
    expect small_atan(tangent).is_near(tangent.atan(), 2e-16)
  }
}
