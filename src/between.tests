import ./design { Design, Millimeters, Sizes, Tolerances }
import ./plain { Errors, Reducer }
import ./profile { Change }
import ./samples { Recipe, all_within, millimeters, twelve_pins }

// Finds the trim that leaves no gap in the plain version, and tries one on each side of the limit.
fn try_the_limit(design: Design, shrink: Millimeters) {
  (mesh, tolerances) = (Mesh.new(design, 64), design.tolerances)

  // The plain version's gaps have no sign, so this trim keeps every pin outside the disc.
  roomy = Change { shrink, trim: tolerances.ring + tolerances.offset }
  if Profile.of(design, roomy) is none { return }
  gaps = mesh.assemblies.map(assembly => {
    errors = Errors { ring: F64(assembly.ring_error), offset: F64(assembly.offset_error) }
    Reducer.of(design, roomy, errors).least_gap_in_a_turn()
  })

  touching = roomy.trim + tolerances.excess() - millimeters(gaps.min() else panic("it has some"))
  enough = Profile.of(design, Change { shrink, trim: touching + 0.000_061 }) else return
  short = Profile.of(design, Change { shrink, trim: touching + 0.000_05 }) else return
  expect stays_clear(mesh, enough) and not stays_clear(mesh, short)
}

test "a gap of 0.000061 passes and one of 0.00005 doesn't, wherever it is" (recipe: Recipe) {
  set_time_limit(120s)
  try_the_limit(recipe.design(), recipe.change().shrink)
}

test "the check between angles finds a narrow dip beside the root of a track that nearly has cusps" {
  set_time_limit(120s)
  tolerances = all_within(0.4)
  sizes = Sizes { pins: 3, ring_radius: 1000, pin_radius: 23.7, offset: 332.25, tolerances }
  try_the_limit(sizes.checked(), each(0.8038, 0.81))
}

test "the check between angles is right for even gaps, and for tolerances too large for the search" {
  set_time_limit(120s)
  tolerances = Tolerances { ..all_within(0), ring: each(0, 12) }
  try_the_limit(Sizes { ..twelve_pins(), pin_radius: 1, offset: 2, tolerances }.checked(), 0)
}
