// What the reducer has to bear, and the limits on what that may do to its pins.
import math { pi }
import ./design { Length }
import ./load { Duty, Positive }

// What a contact's stress depends on, apart from its force and its shape.
pub data Face {
  width: Length,      // This is the disc's thickness.
  modulus: Positive,  // This is for the pin and the disc combined, in gigapascals.
}

// Hertz's stress along a line of contact, in megapascals. `crowding` is the force times the sum of
// the two curvatures, in newtons for each millimeter.
pub fn Face.stress(self, crowding: F64) -> F64 {
  (crowding * @modulus * 1000.0 / (pi * F64(@width))).sqrt()
}

pub data Rating {
  duty: Duty,
  face: Face? = none,
  max_load: Positive? = none,    // This is in newtons.
  max_stress: Positive? = none,  // This is in megapascals.
} where max_stress is none or face is not none

pub fn Rating.has_limits(self) -> Bool { @max_load is not none or @max_stress is not none }

// Without a reason to, the worst load isn't measured or shown.
pub fn Rating.needs_peaks(self) -> Bool { @face is not none or @has_limits() }

pub type Figure = F64 where 0.0 <= it <= F64.max_value()

// The greatest force on a pin, in newtons, and the greatest stress, in megapascals. They needn't be
// at the same pin. The stress is 0 if the rating has no face.
pub data Peaks { load: Figure = 0.0, stress: Figure = 0.0 }

pub fn Peaks.with_those_of(self, other: Peaks) -> Peaks {
  claim @are_at_most(result), other.are_at_most(result)
  claim result.load == @load or result.load == other.load
  claim result.stress == @stress or result.stress == other.stress

  Peaks { load: max(@load, other.load), stress: max(@stress, other.stress) }
}

pub fn greatest_of(found: [Peaks]) -> Peaks {
  claim every each in found { each.are_at_most(result) }
  claim result.load == 0.0 or any each in found { each.load == result.load }
  claim result.stress == 0.0 or any each in found { each.stress == result.stress }

  var peaks = Peaks {}
  for each in found { peaks = peaks.with_those_of(each) }

  peaks
}

pub spec fn Peaks.are_at_most(self, other: Peaks) -> Bool {
  @load <= other.load and @stress <= other.stress
}

pub spec fn Peaks.are_within(self, rating: Rating) -> Bool {
  @load <= (rating.max_load else F64.infinity())
    and @stress <= (rating.max_stress else F64.infinity())
}

// This doesn't go by `ratio`, which is rounded.
pub fn Rating.allows(self, peaks: Peaks) -> Bool {
  claim result == peaks.are_within(self)

  if @max_load is some(limit) and peaks.load > limit { return false }
  if @max_stress is some(limit) and peaks.stress > limit { return false }
  true
}

// Returns the greatest ratio of a figure to its limit, or 0 if there's no limit.
pub fn Rating.ratio(self, peaks: Peaks) -> F64 {
  claim result >= 0.0

  max(share_of(@max_load, peaks.load), share_of(@max_stress, peaks.stress))
}

fn share_of(limit: Positive?, figure: Figure) -> F64 {
  if limit is some(most) { figure / most } else { 0.0 }
}

// Rounding can't give greater peaks a smaller ratio.
pub proof fn ratio_grows(rating: Rating, low: Peaks, high: Peaks) {
  require low.are_at_most(high)

  claim rating.ratio(low) <= rating.ratio(high)

  share_grows(rating.max_load, low.load, high.load)

  // The same goes for the stress.
  share_grows(rating.max_stress, low.stress, high.stress)
}

proof fn share_grows(limit: Positive?, low: Figure, high: Figure) {
  require low <= high

  claim 0.0 <= share_of(limit, low) <= share_of(limit, high)
}
