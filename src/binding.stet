// The rule that a recommended profile never binds, and the last check of it.
//
// The search rules out most tolerances and angles by geometry that isn't proved. This check uses
// none of that. It measures the one profile that wins at all of them.
import ./contact
import ./design { Amount, Design, Millimeters, ends_and_middle, floats_keep_order }
import ./mesh { Assembly, Mesh, Shaft, gap, made_with }
import ./profile { Profile }
import ./sweep

// A smaller gap than this counts as binding. It covers the error in a gap, and the metal that the
// written outline's straight sides add in a hollow.
pub const min_gap = 0.000_1

// There's a gap at every lead, with each of the four sizes as drawn or at either end of its
// tolerance, in all 81 combinations.
pub spec fn never_binds(design: Design, shaft: Shaft, profile: Profile) -> Bool {
  every ring_error in ends_and_middle(design.tolerances.ring) {
    every offset_error in ends_and_middle(design.tolerances.offset) {
      clears(design, made_with(design, shaft, ring_error, offset_error), profile)
    }
  }
}

pub spec fn clears(design: Design, assembly: Assembly, profile: Profile) -> Bool {
  every lead in 0..=assembly.shaft.angles() / 2 {
    any standoff: F64 {
      sweep.is_standoff(standoff, assembly, profile.track, lead)
        and leaves_a_gap(design, profile, standoff)
    }
  }
}

pub spec fn leaves_a_gap(design: Design, profile: Profile, standoff: F64) -> Bool {
  every pin_error in ends_and_middle(design.tolerances.pin) {
    every profile_error in ends_and_middle(design.tolerances.profile) {
      standoff + F64(profile.change.trim - pin_error - profile_error) >= 0.000_1
    }
  }
}

pub fn clears_every_pin(mesh: Mesh, profile: Profile) -> Bool {
  claim if result { never_binds(mesh.design, mesh.shaft, profile) }

  var standoffs = List.filled(mesh.shaft.angles() / 2 + 1, 0.0)
  for done, assembly in mesh.assemblies {
    invariant every each in mesh.assemblies[..done] { clears(mesh.design, each, profile) }

    if not clears_in(mesh.design, assembly, profile, edit standoffs) { return false }
  }

  true
}

fn clears_in(design: Design, assembly: Assembly, profile: Profile, edit standoffs: [F64]) -> Bool {
  claim if result { clears(design, assembly, profile) }

  sweep.measure(assembly, profile.track, edit standoffs)
  if are_wide_enough(design, profile, standoffs) { return true }

  // The search goes by halving, and rounding can put a sweep on the other side of the limit.
  leads = List.filled_by(standoffs.size, lead => lead)
  halved = contact.standoffs(profile.track, assembly.centers(leads))
  prove every lead in 0..halved.size {
    sweep.is_standoff(halved[lead], assembly, profile.track, lead)
  }

  are_wide_enough(design, profile, halved)
}

simd fn are_wide_enough(design: Design, profile: Profile, standoffs: [F64]) -> Bool {
  claim if result {
    every standoff in standoffs { leaves_a_gap(design, profile, standoff) }
  }

  added = F64(profile.change.trim - design.tolerances.excess())
  wide = standoffs.count(standoff => standoff + added >= min_gap)
  prove every standoff in standoffs {
    if standoff + added >= min_gap { leaves_a_gap(design, profile, standoff) }
  } by {
    most_metal_is_enough(design, profile, standoff)
  }

  wide == standoffs.size
}

// A gap with the largest pins and the fullest outline is a gap with any others.
pub proof fn most_metal_is_enough(design: Design, profile: Profile, standoff: F64) {
  require gap(standoff, profile.change.trim, design.tolerances.excess()) >= min_gap

  claim leaves_a_gap(design, profile, standoff)

  prove every pin_error in ends_and_middle(design.tolerances.pin) {
    every profile_error in ends_and_middle(design.tolerances.profile) {
      standoff + F64(profile.change.trim - pin_error - profile_error) >= min_gap
    }
  } by {
    gap_grows(
      standoff,
      standoff,
      profile.change.trim - design.tolerances.excess(),
      profile.change.trim - pin_error - profile_error,
    )
  }
}

// Rounding can't make a gap smaller when the pin stands further off, or the cut is deeper.
pub proof fn gap_grows(near: F64, far: F64, shallow: Millimeters, deep: Millimeters) {
  require near <= far, -200_000_000 <= shallow <= deep <= 200_000_000

  claim near + F64(shallow) <= far + F64(deep)

  floats_keep_order(shallow, deep)
  prove far + F64(shallow) <= far + F64(deep)
}

pub proof fn still_clears(near: F64, far: F64, shallow: Amount, deep: Amount, excess: Millimeters) {
  require not (near > far),
    near.is_nan() or not far.is_nan(),
    shallow <= deep,
    0 <= excess <= 20_000

  claim if gap(near, shallow, excess) >= min_gap { gap(far, deep, excess) >= min_gap }

  if not near.is_nan() { gap_grows(near, far, shallow - excess, deep - excess) }
}
