import ./design { Design, Millimeters, Sizes, Tolerances }
import ./exhaustive
import ./plain { Reducer, every_error }
import ./profile { Change }
import ./samples { Recipe, all_within, twelve_pins }

test "the worst play is the plain version's, at the worst of all 81 tolerances" {
  set_time_limit(120s)

  // With 32 pins there are only two different shaft angles to try.
  design = Sizes { ..twelve_pins(), pins: 32, pin_radius: 2, offset: 1.25 }.checked()
  change = Change { shrink: 0.04, trim: 0 }
  var most = 0.0
  for errors in every_error(design) {
    reducer = Reducer.of(design, change, errors)
    most = max(most, max(reducer.play(0.0), reducer.play(1.0 / 64.0)))
  }

  profile = Profile.of(design, change) else panic("it doesn't fold")
  expect worst_play(Mesh.new(design, 64), profile).amount() is some(play)
    and play.is_near(most, 1e-8)
}

fn compare_worst_play(design: Design, change: Change, angles: Int) {
  profile = Profile.of(design, change) else return
  mesh = Mesh.new(design, angles)
  found = worst_play(mesh, profile)
  expected = exhaustive.worst_play(mesh, profile)
  expect found.radians == expected or found.radians.is_near(expected, 1e-9)

  // It has that play where it says, and no assembly has more at any angle.
  excess = -design.tolerances.excess()
  expect play_at(fit_of(found.assembly, profile, excess), found.lead).radians == found.radians
  for assembly in mesh.assemblies {
    expect Slack.of(assembly, profile, excess).widest().0 <= found.radians
  }
}

test "the worst play is the worst of every pin, angle and assembly" (recipe: Recipe, pick: u8) {
  // This trim leaves a gap in any assembly.
  tolerances = recipe.design().tolerances
  change = recipe.freeing_change(tolerances.ring + tolerances.offset + 0.000_1)
  compare_worst_play(recipe.design(), change, 64 + 2 * Int(pick))
}

test "the worst play is found at many angles, up to where the disc slips" {
  set_time_limit(120s)
  (pins, offset) = each((3, 12), (4, 1), (12, 4))
  design = Sizes {
    ..twelve_pins(),
    pins,
    pin_radius: 1,
    offset: Millimeters.units(offset * 1_000_000),
  }

  change = each(
    Change { shrink: 0, trim: 0.02 },
    Change { shrink: 0.5, trim: 0 },
    Change { shrink: 0, trim: 1.9 },
    Change { shrink: 1.5, trim: 1 },
  )
  compare_worst_play(design.checked(), change, 1200)
}

test "the worst play is found if it's only just above the play at the handover" {
  tolerances = Tolerances { ..all_within(0), offset: 0.000_08 }
  design =
    Sizes { pins: 6, ring_radius: 130, pin_radius: 0.3, offset: 21.628_83, tolerances }.checked()
  profile = Profile.of(design, Change { shrink: 0, trim: 0.000_18 }) else panic("it doesn't fold")
  mesh = Mesh.new(design, 1000)
  worst = worst_play(mesh, profile).radians
  expect 1.000_01 < worst / likely_worst_play(mesh, profile).radians < 1.001
  expect (worst / exhaustive.worst_play(mesh, profile)).is_near(1.0, 0.000_01)
}
