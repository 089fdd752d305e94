// What the designer supplies: the reducer's sizes, and how far off the shop may make them.
import math { pi }

// Sizes are exact, so that a design on the edge of a rule falls on the side that its digits say.
pub type Millimeters = Decimal(6)

// The accuracy that's stated for gaps is tested up to these limits.
pub type PinCount = Int where 3 <= it <= 1000, "has to be from 3 to 1000"
pub type Length = Millimeters where 0 < it <= 10_000, "has to be above 0 and at most 10000 mm"
pub type Tolerance = Millimeters where 0 <= it <= 10_000, "has to be from 0 to 10000 mm"

// A shrink or a trim. The search takes up to 10,000 steps, and each is a Length.
pub type Amount = Millimeters where -100_000_000 <= it <= 100_000_000

// Each size may be off by this much, either way.
pub data Tolerances {
  ring: Tolerance,
  pin: Tolerance,
  offset: Tolerance,
  profile: Tolerance,  // This is measured square to the disc's outline.
}

// The most metal that a pin and the outline can have beyond their drawings, or lack.
pub fn Tolerances.excess(self) -> Millimeters { @pin + @profile }

// A size is tested at both ends of its tolerance, and as drawn. Claims say which errors they cover
// with this, and the code doesn't use it.
pub spec fn ends_and_middle(tolerance: Tolerance) -> [Millimeters] { [-tolerance, 0, tolerance] }

pub data Sizes {
  pins: PinCount,
  ring_radius: Length,  // The pins' centers lie on this circle.
  pin_radius: Length,
  offset: Length,  // This is the eccentricity, from the ring's center to the disc's.
  tolerances: Tolerances,
}

// Sizes that describe a reducer at every tolerance.
pub type Design = Sizes where it.flaw() is none

pub table Flaw    | message: LogLine {
  pin_vanishes    | "the pin radius has to be above its tolerance"
  offset_vanishes | "the offset has to be above its tolerance"
  path_loops      | "offset x pins has to be below the ring radius, at every tolerance"
  pins_overlap    | "the pins are too large to fit around the ring, at some tolerance"
}

pub fn Sizes.flaw(self) -> Flaw? {
  if @tolerances.pin >= @pin_radius { return :pin_vanishes }
  if @tolerances.offset >= @offset { return :offset_vanishes }

  smallest_ring = @ring_radius - @tolerances.ring
  if (@offset + @tolerances.offset) * @pins >= smallest_ring { return :path_loops }

  room = F64(smallest_ring) * (pi / F64(@pins)).sin()
  if F64(@pin_radius + @tolerances.pin) > room { return :pins_overlap }
  none
}

pub fn Sizes.checked(self) -> Design {
  if @flaw() is some(flaw) { fail flaw }
  self
}

// The number of lobes is also the reduction ratio.
pub fn Sizes.lobes(self) -> Int { @pins - 1 }

pub proof fn floats_keep_order(low: Millimeters, high: Millimeters) {
  require -200_000_000 <= low <= high <= 200_000_000

  claim -3e8 <= F64(low) <= F64(high) <= 3e8
}
