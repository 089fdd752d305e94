import ./design { Sizes, Tolerances }
import ./exhaustive
import ./profile { Change }
import ./samples { Recipe, all_within, millimeters, twelve_pins }

fn passes(design: Design, change: Change) -> Bool {
  profile = Profile.of(design, change) else panic("it doesn't fold")
  clears_every_pin(Mesh.new(design, 240), profile)
}

test "with no shrink, each tolerance takes its whole amount from the gap" {
  exact = all_within(0)
  tolerances = each(
    Tolerances { ..exact, ring: 0.024 },
    Tolerances { ..exact, pin: 0.024 },
    Tolerances { ..exact, offset: 0.024 },
    Tolerances { ..exact, profile: 0.024 },
    all_within(0.006),
  )

  design = Sizes { ..twelve_pins(), tolerances }.checked()
  expect passes(design, Change { shrink: 0, trim: 0.024_101 })
  expect not passes(design, Change { shrink: 0, trim: 0.024_099 })
}

test "a trim that just clears the closest pin passes, and one just short doesn't" (recipe: Recipe) {
  (design, shrink) = (recipe.design(), recipe.change().shrink)
  drawn = Profile.of(design, Change { shrink, trim: 0 }) else return
  mesh = Mesh.new(design, 240)
  needed = min_gap - exhaustive.closest_standoff(mesh, drawn.track)
  trim = millimeters(needed) + design.tolerances.excess()
  enough = Profile.of(design, Change { shrink, trim: trim + 0.000_001 }) else return
  short = Profile.of(design, Change { shrink, trim: trim - 0.000_001 }) else return
  expect clears_every_pin(mesh, enough) and not clears_every_pin(mesh, short)
}

test "a gap that's right at the limit passes if the search's halving says so" {
  // Halving puts this one just over the limit, and a sweep puts it just under.
  tolerances = all_within(0)
  design =
    Sizes { pins: 12, ring_radius: 10_000, pin_radius: 500, offset: 500, tolerances }.checked()
  change = Change { shrink: 0.536_208, trim: -0.428_874 }
  profile = Profile.of(design, change) else panic("it doesn't fold")
  var swept = [0.0; 121]
  sweep.measure(Mesh.new(design, 240).as_drawn(), profile.track, edit swept)
  expect not are_wide_enough(design, profile, swept) and passes(design, change)
}

test "a standoff that isn't a number doesn't pass" {
  profile = Profile.of(twelve_pins(), Change { shrink: 0, trim: 1 }) else panic("it doesn't fold")
  expect are_wide_enough(twelve_pins(), profile, [0.0, 1.0])
  expect not are_wide_enough(twelve_pins(), profile, [0.0, F64.nan(), 1.0])
}
