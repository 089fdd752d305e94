// Turns the input shaft, at each tested tolerance, and measures the pins against the disc.
//
// Every pin goes through the same motion, each a pitch after the last, and the second half of that
// motion mirrors the first. So half a turn of one pin gives every pin at every shaft angle.
import math { tau }
import vectors { vec2 }
import ./contact
import ./design { Amount, Design, Millimeters, Tolerance, ends_and_middle }
import ./plane { Vector, Vectors, turned, unit }
import ./series { upper_unit }

pub const max_angles = 1_000_000

pub type AngleCount = Int where 2 * contact.lanes <= it <= max_angles

// The tested shaft angles, which are evenly spaced around one turn.
pub type Shaft { pub readonly pins: Int, pub readonly pitch: Int }
  claim 3 <= @pins <= 1000, 0 < @pitch <= 1_000_000, @pitch % 2 == 0

// Rounds the count up, so that every pin meets both a root and a tip at a tested angle.
pub fn Shaft.new(design: Design, at_least: AngleCount) -> Shaft {
  claim result.pins == design.pins
  claim at_least <= result.pins * result.pitch < at_least + 2 * design.pins

  Shaft { pins: design.pins, pitch: 2 * at_least.ceil_div(2 * design.pins) }
}

pub fn Shaft.angles(self) -> Int { @pins * @pitch }

// A pin's lead is how many tested angles the shaft has still to turn before it points at that pin.
// The pin is in a root when that's 0, and on a tip at half a turn.
pub fn Shaft.lead(self, angle: Int, pin: Int) -> Int { (pin * @pitch - angle).floor_mod(@angles()) }

// Returns the lead in the first half turn that mirrors this one, or else the lead itself.
pub fn Shaft.folded(self, lead: Int) -> Int { min(lead, @angles() - lead) }

// Every pin, at every tested angle, has a folded lead in the first half turn.
pub proof fn half_a_turn_is_enough(shaft: Shaft, angle: Int, pin: Int) {
  require 0 <= angle < shaft.angles(), 0 <= pin < shaft.pins

  claim 0 <= shaft.folded(shaft.lead(angle, pin)) <= shaft.angles() / 2
}

// A ring and a shaft as the shop might make them.
pub type Assembly {
  pub readonly shaft: Shaft,
  pub readonly ring_error: Millimeters,
  pub readonly offset_error: Millimeters,
  pub readonly ring: F64,  // These two include their errors.
  pub readonly offset: F64,
}

// The design's ring and shaft, made with these errors.
pub spec fn made_with(
  design: Design,
  shaft: Shaft,
  ring_error: Millimeters,
  offset_error: Millimeters,
) -> Assembly {
  require -10_000 <= ring_error <= 10_000, -10_000 <= offset_error <= 10_000

  ring = F64(design.ring_radius + ring_error)
  Assembly { shaft, ring_error, offset_error, ring, offset: F64(design.offset + offset_error) }
}

// The ring and the offset are each as drawn and at both ends of their tolerances, in every
// combination.
pub spec fn has_every_error(assemblies: [Assembly], design: Design, shaft: Shaft) -> Bool {
  every ring_error in ends_and_middle(design.tolerances.ring) {
    every offset_error in ends_and_middle(design.tolerances.offset) {
      any each in assemblies {
        identical(each, made_with(design, shaft, ring_error, offset_error))
      }
    }
  }
}

// The errors in the pin's radius and in the outline aren't here, since they only add to each gap.
pub type Mesh {
  pub readonly design: Design,
  pub readonly shaft: Shaft,
  pub readonly assemblies: List<Assembly>,

  // At each lead, one of the tightest has the least gap, and one of the loosest has the greatest
  // gap and twist.
  pub readonly tightest: List<Assembly>,
  pub readonly loosest: List<Assembly>,
}
  claim has_every_error(@assemblies, @design, @shaft)
  claim @assemblies.size > 0 and identical(@assemblies[0], made_with(@design, @shaft, 0, 0))
  claim every each in @assemblies { each.shaft == @shaft }
  claim every each in @tightest {
    each.shaft == @shaft and @assemblies.any(other => identical(each, other))
  }
  claim every each in @loosest { @assemblies.any(other => identical(each, other)) }
  // The rest all follows from the design and the shaft.
  claim @shaft.pins == @design.pins
  claim identical(@assemblies, tested_assemblies(@design, @shaft))
  claim identical(@tightest, with_ring(@assemblies, @design, -@design.tolerances.ring))
  claim identical(@loosest, with_ring(@assemblies, @design, @design.tolerances.ring))

// Each size is tested as drawn, and at both ends of its tolerance.
pub fn tested_errors(tolerance: Tolerance) -> List<Millimeters> {
  if tolerance == 0 { [0] } else { [0, -tolerance, tolerance] }
}

pub fn Mesh.new(design: Design, angles: AngleCount) -> Mesh {
  claim result.design == design, result.shaft.angles() >= angles
  claim result.is_for(design, angles)

  shaft = Shaft.new(design, angles)
  assemblies = tested_assemblies(design, shaft)
  tightest = with_ring(assemblies, design, -design.tolerances.ring)
  loosest = with_ring(assemblies, design, design.tolerances.ring)
  Mesh { design, shaft, assemblies, tightest, loosest }
}

fn tested_assemblies(design: Design, shaft: Shaft) -> List<Assembly> {
  claim has_every_error(result, design, shaft)
  claim result.size > 0 and identical(result[0], made_with(design, shaft, 0, 0))
  claim every each in result { each.shaft == shaft }

  var assemblies = List<Assembly>()
  for ring_error in tested_errors(design.tolerances.ring) {
    for offset_error in tested_errors(design.tolerances.offset) {
      ring = F64(design.ring_radius + ring_error)
      offset = F64(design.offset + offset_error)
      assemblies.push(Assembly { shaft, ring_error, offset_error, ring, offset })
    }
  }

  assemblies
}

// Returns the assemblies with this error in the ring, or all of them if those can't stand for the
// rest.
fn with_ring(assemblies: [Assembly], design: Design, ring_error: Millimeters) -> List<Assembly> {
  is_ordered = larger_ring_is_looser(design)
  assemblies.filter(each => not is_ordered or each.ring_error == ring_error)
}

// A larger ring moves each pin along a line that passes within the offset of the disc's center, and
// the outline's normals pass within offset x lobes of it. If the two can't be at right angles where
// the pin is, it moves away from the outline. That fails only for a track that nearly has cusps.
fn larger_ring_is_looser(design: Design) -> Bool {
  offset = F64(design.offset + design.tolerances.offset)
  nearest = F64(design.ring_radius - design.tolerances.ring) - offset
  offset.hypot(F64(design.offset * design.lobes())) < 0.99 * nearest
}

// It's this design's, at this many angles once they're rounded up.
pub spec fn Mesh.is_for(self, design: Design, angles: Int) -> Bool {
  @design == design and angles <= @shaft.angles() < angles + 2 * design.pins
}

// It's one of the tested assemblies.
pub spec fn Mesh.has(self, assembly: Assembly) -> Bool {
  any each in @assemblies { identical(each, assembly) }
}

pub fn Mesh.as_drawn(self) -> Assembly { @assemblies[0] }

// Returns the same ring and shaft, with this many tested angles from one pin to the next.
pub fn Assembly.with_pitch(self, pitch: Int) -> Assembly {
  require 0 < pitch <= 1_000_000, pitch % 2 == 0

  Assembly { ..self, shaft: Shaft { pins: @shaft.pins, pitch } }
}

// Returns a pin's center as seen from the disc, for a lead of up to half a turn. The picture is
// mirrored, to put it on the track's first flank.
pub fn Assembly.center(self, lead: Int) -> Vector {
  @center_at(tau * F64(lead) / F64(@shaft.angles()))
}

// The same, for a lead in radians, which needn't be a tested one.
pub fn Assembly.center_at(self, angle: F64) -> Vector {
  turned(vec2(@ring, 0.0) - unit(angle).scale(@offset), unit(angle / F64(@shaft.pins - 1)))
}

pub fn Assembly.centers(self, leads: [Int]) -> Vectors {
  claim result.size() == leads.size
  claim every i, lead in leads { identical(result.at(i), @center(lead)) }

  Vectors.of(leads.map(lead => @center(lead)))
}

// This is several times quicker than `centers`, and differs only in rounding.
pub simd fn Assembly.rough_centers(self, leads: [Int]) -> Vectors {
  claim result.size() == leads.size
  claim every i, lead in leads { identical(result.at(i), @rough_center(lead)) }

  (lead_angle, per_lobe) = (tau / F64(@shaft.angles()), 1.0 / F64(@shaft.pins - 1))
  var centers = Vectors.zeros(leads.size)
  for i, lead in leads {
    angle = F64(lead) * lead_angle
    centers.set(
      i,
      turned(vec2(@ring, 0.0) - upper_unit(angle).scale(@offset), upper_unit(angle * per_lobe)),
    )
  }

  centers
}

pub spec fn Assembly.rough_center(self, lead: Int) -> Vector {
  opaque
  angle = F64(lead) * (tau / F64(@shaft.angles()))
  frame = upper_unit(angle * (1.0 / F64(@shaft.pins - 1)))
  turned(vec2(@ring, 0.0) - upper_unit(angle).scale(@offset), frame)
}

// Returns the gap between a pin and the outline. `excess` is the metal that the two have beyond
// their drawings, which is the pin's error plus the profile's.
pub fn gap(standoff: F64, trim: Amount, excess: Amount) -> F64 { standoff + F64(trim - excess) }
