import ./design { Design, Sizes, Tolerances }
import ./grid { Grid }
import ./load { Duty, Loads }
import ./plain { Contact, Errors, Reducer, every_error }
import ./profile { Change }
import ./samples {
  Recipe, all_within, default_duty, duty_for, expect_peaks_of, steel, twelve_pins, unlimited,
}
import ./trial { outcome }

// Returns every pin's contact in the plain version, at each tested angle of one pitch.
fn plain_contacts(mesh: Mesh, change: Change, errors: Errors, duty: Duty) -> List<Contact> {
  reducer = Reducer.of(mesh.design, change, errors)
  List
    .filled_by(mesh.shaft.pitch, angle => F64(angle) / F64(mesh.shaft.angles()))
    .flat_map(turns => reducer.contacts(turns, duty.torque, duty.stiffness))
}

fn compare_worst(mesh: Mesh, profile: Profile, duty: Duty) {
  contacts =
    every_error(mesh.design).flat_map(errors => plain_contacts(mesh, profile.change, errors, duty))
  expect_peaks_of(contacts, Worst.of(mesh, profile, Rating { duty, face: steel }).peaks)
}

fn compare_change(design: Design, change: Change, angles: Int, duty: Duty) {
  profile = Profile.of(design, change) else panic("it doesn't fold")
  compare_worst(Mesh.new(design, angles), profile, duty)
}

test "the worst load and stress are the plain version's" (recipe: Recipe, softness: u8) {
  set_time_limit(120s)
  few = recipe.with_pins_up_to(22)
  mesh = Mesh.new(few.design(), 64)
  grid = Grid { step: few.grain() * 6 + 0.000_05, steps: 10 }
  found = outcome(mesh, grid, few.amounts.0) else return
  compare_worst(mesh, found.profile, duty_for(mesh.design, softness))
}

test "the worst figures are right across several sites, and with large and unequal tolerances" {
  set_time_limit(120s)
  uneven = Tolerances { ring: 0.03, pin: 0.2, offset: 0.05, profile: 0.3 }
  (sizes, change, angles) = each(
    (Sizes { ..twelve_pins(), pins: 4, offset: 8 }, Change { shrink: 0.05, trim: 0 }, 400),
    (Sizes { ..twelve_pins(), tolerances: uneven }, Change { shrink: 0.1, trim: 0.55 }, 64),
  )

  duty = Duty { torque: each(1.0, 2000.0), stiffness: 500.0 }
  compare_change(sizes.checked(), change, angles, duty)
}

test "the worst figures are right if a pin is too large for the bottom of a root" {
  set_time_limit(120s)

  // The track's root has a radius of 0.005, and the trim puts back more than that.
  design = Sizes { ..twelve_pins(), offset: 4, pin_radius: 3, tolerances: all_within(0) }.checked()
  duty = Duty { torque: each(1.0, 20_000.0), stiffness: 500.0 }
  compare_change(design, Change { shrink: 0.4, trim: -0.06 }, 600, duty)
}

test "with no tolerances, the worst load is the peak force" (recipe: Recipe, duty: Duty) {
  mesh = Mesh.new(Recipe { ..recipe, tolerances: (0, 0, 0, 0) }.design(), 600)
  found =
    outcome(mesh, Grid { step: recipe.grain() + 0.000_1, steps: 10 }, recipe.amounts.0) else return
  peaks = Worst.of(mesh, found.profile, Rating { duty }).peaks
  expect (peaks.load / Loads.of(mesh, found.profile, duty).peak_force()).is_near(1.0, 1e-12)
  expect peaks.stress == 0.0
}

test "parts between the 81 combinations can bear more, as in README.md's example" {
  set_time_limit(120s)
  tolerances = all_within(0.02)
  design = Sizes { pins: 40, ring_radius: 150, pin_radius: 7, offset: 1.7, tolerances }.checked()
  (mesh, change) = (Mesh.new(design, 4096), Change { shrink: 0.1, trim: -0.019 })
  profile = Profile.of(design, change) else panic("it doesn't fold")
  expect 330.3 < Worst.of(mesh, profile, unlimited).peaks.load <= 330.4

  between = Errors { ring: -0.02, pin: 0.015, offset: 0.02, profile: 0.015 }
  forces = plain_contacts(mesh, change, between, default_duty).map(contact => contact.force)
  expect forces.max() is some(load) and load.is_near(350.3, 0.1)
}
