// Designs for the tests of every module.
import ./design { Design, Sizes, Tolerance, Tolerances }

pub fn all_within(tolerance: Tolerance) -> Tolerances {
  Tolerances { ring: tolerance, pin: tolerance, offset: tolerance, profile: tolerance }
}

// The design in README.md.
pub fn twelve_pins() -> Design {
  Sizes { pins: 12, ring_radius: 50, pin_radius: 5, offset: 2.5, tolerances: all_within(0.005) }
}
