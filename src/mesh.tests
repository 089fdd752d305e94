import ./design { Sizes, Tolerances }
import ./exhaustive
import ./plain { Errors, Reducer }
import ./profile { Change, Profile }
import ./samples { Recipe, all_within, millimeters, twelve_pins }
import ./sweep
import ./track { Track }

const stated_tolerance = 0.000_001

// Compares the gaps of the given pins, at the given shaft angles, in one assembly.
fn compare_gaps(mesh: Mesh, profile: Profile, assembly: Assembly, cases: [(Int, Int)]) {
  tolerances = mesh.design.tolerances
  halved = exhaustive.standoffs(assembly, profile.track)
  var swept = List.filled(halved.size, 0.0)
  sweep.standoffs([assembly], profile.track, :least, edit swept)
  for i, (angle, pin) in cases {
    pin_error = tolerances.pin * (i % 3 - 1)
    profile_error = tolerances.profile * (i / 3 % 3 - 1)
    errors = Errors {
      ring: F64(assembly.ring_error),
      pin: F64(pin_error),
      offset: F64(assembly.offset_error),
      profile: F64(profile_error),
    }

    reducer = Reducer.of(mesh.design, profile.change, errors)
    expected = reducer.gap(F64(angle) / F64(mesh.shaft.angles()), pin)
    lead = mesh.shaft.folded(mesh.shaft.lead(angle, pin))
    for standoff in [halved[lead], swept[lead]] {
      expect gap(standoff, profile.change.trim, pin_error + profile_error)
        .is_near(expected, stated_tolerance)
    }
  }
}

test "every pin's gap at every angle agrees with the plain version" {
  mesh = Mesh.new(twelve_pins(), 64)
  profile = Profile.of(twelve_pins(), Change { shrink: 0.04, trim: -0.02 }) else panic("it's sound")
  cases = List.filled_by(72 * 12, i => (i / 12, i % 12))
  for assembly in mesh.assemblies { compare_gaps(mesh, profile, assembly, cases) }
}

test "gaps agree with the plain version in generated designs" (recipe: Recipe, pick: u32) {
  profile = Profile.of(recipe.design(), recipe.change()) else return
  mesh = Mesh.new(recipe.design(), 200)
  angles = mesh.shaft.angles()
  var cases: List<(Int, Int)> = [(0, 0), (1, 0), (angles / 2, 0), (angles - 1, 0)]
  for i in 1..=14 {
    cases.push(((Int(pick) + i * 7919) % angles, (Int(pick) / 7 + i) % mesh.shaft.pins))
  }

  compare_gaps(mesh, profile, mesh.assemblies[Int(pick) % mesh.assemblies.size], cases)
}

test "gaps agree with the plain version in a root that's too narrow for the pin" {
  // This root's radius is 0.005 above the pin's, and the trim takes 0.06 from that.
  design = Sizes { ..twelve_pins(), offset: 4, pin_radius: 3 }.checked()
  profile = Profile.of(design, Change { shrink: 0.4, trim: -0.06 }) else panic("it's sound")
  mesh = Mesh.new(design, 4096)
  for assembly in mesh.assemblies {
    compare_gaps(mesh, profile, assembly, List.filled_by(40, i => (i, 0)))
  }

  expect exhaustive.standoffs(mesh.assemblies[0], profile.track)[0] < 0.35
}

test "gaps agree with the plain version with tolerances as large as the lobes, or near a cusp" {
  set_time_limit(120s)
  (pins, offset, ring_tolerance, offset_tolerance) = each(
    (3, 8.0, 3.0, 2.0),
    (40, 0.1, 0.5, 0.09),
    (3, 16.666, 0.000_1, 0.000_1),
    (12, 4.166, 0.001, 0.000_1),
  )

  tolerances = Tolerances {
    ..all_within(0),
    ring: millimeters(ring_tolerance),
    offset: millimeters(offset_tolerance),
  }

  sizes = Sizes { pins, ring_radius: 50, pin_radius: 0.1, offset: millimeters(offset), tolerances }

  // The plain version's gaps have no sign, so this trim keeps every pin outside the disc.
  change = Change { shrink: 0, trim: tolerances.ring + tolerances.offset }
  profile = Profile.of(sizes.checked(), change) else panic("it's sound")
  mesh = Mesh.new(sizes.checked(), 1000)
  for assembly in mesh.assemblies {
    compare_gaps(mesh, profile, assembly, List.filled_by(23, i => (i * i, 0)))
  }
}

test "the ideal disc touches every ideal pin" {
  design = Sizes { ..twelve_pins(), tolerances: all_within(0) }.checked()
  track = Track.shrunk(design, 0) else panic("it has no loops")
  mesh = Mesh.new(design, 1000)
  expect mesh.assemblies.size == 1 and mesh.shaft.angles() == 1008
  expect exhaustive.standoffs(mesh.assemblies[0], track).all(standoff => standoff.abs() < 1e-12)
}

test "the ring and the offset are tested in every combination" {
  tested = Mesh.new(twelve_pins(), 64).assemblies.map(each => (each.ring_error, each.offset_error))
  errors: List<Millimeters> = [-0.005, 0, 0.005]
  expect tested.size == 9 and errors.all(ring => errors.all(offset => tested.has((ring, offset))))
}

test "no assembly is tighter than the tightest, or looser than the loosest" (recipe: Recipe) {
  profile = Profile.of(recipe.design(), recipe.change()) else return
  mesh = Mesh.new(recipe.design(), 64)
  noise = 1e-13 * profile.track.radius
  for assembly in mesh.assemblies {
    (tight, loose) = (same_offset(mesh.tightest, assembly), same_offset(mesh.loosest, assembly))
    standoffs = exhaustive.standoffs(assembly, profile.track)
    for i, other in exhaustive.standoffs(tight, profile.track) {
      expect other <= standoffs[i] + noise
    }

    for i, other in exhaustive.standoffs(loose, profile.track) {
      expect other >= standoffs[i] - noise
    }
  }
}

// Returns the assembly itself if it's listed, and otherwise the one that stands in for it.
fn same_offset(listed: [Assembly], assembly: Assembly) -> Assembly {
  if listed.has(assembly) { return assembly }
  listed.first_where(other => other.offset == assembly.offset) else panic("every offset is listed")
}

test "the ring's size settles which is looser, unless the track nearly has cusps" {
  expect Mesh.new(twelve_pins(), 64).loosest.map(each => each.ring) == [50.005, 50.005, 50.005]
  expect Mesh.new(twelve_pins(), 64).tightest.map(each => each.ring) == [49.995, 49.995, 49.995]
  expect Mesh.new(Sizes { ..twelve_pins(), offset: 4.15 }.checked(), 64).loosest.size == 9
}
