// What the reducer has to bear.
import math { pi }
import ./design { Length }
import ./load { Duty, Positive }

// What a contact's stress depends on, apart from its force and its shape.
pub data Face {
  width: Length,      // This is the disc's thickness.
  modulus: Positive,  // This is for the pin and the disc combined, in gigapascals.
}

// Hertz's stress along a line of contact, in megapascals. `crowding` is the force times the sum of
// the two curvatures, in newtons for each millimeter.
pub fn Face.stress(self, crowding: F64) -> F64 {
  (crowding * @modulus * 1000.0 / (pi * F64(@width))).sqrt()
}

pub data Rating { duty: Duty, face: Face? = none }

// Without a reason to, the worst load isn't measured or shown.
pub fn Rating.needs_peaks(self) -> Bool { @face is not none }

pub type Figure = F64 where 0.0 <= it <= F64.max_value()

// The greatest force on a pin, in newtons, and the greatest stress, in megapascals. They needn't be
// at the same pin. The stress is 0 if the rating has no face.
pub data Peaks { load: Figure = 0.0, stress: Figure = 0.0 }

pub fn Peaks.with_those_of(self, other: Peaks) -> Peaks {
  Peaks { load: max(@load, other.load), stress: max(@stress, other.stress) }
}
