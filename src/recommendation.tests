import ./decimals { Harm }
import ./design { Length, Sizes }
import ./load { Duty, Positive }
import ./plain { Errors, Reducer }
import ./rating { Peaks }
import ./samples {
  Recipe, all_within, best_on, default_duty, duty_for, millimeters, steel, twelve_pins, unlimited,
}

// How a run ends. A recommended shrink comes with those that were passed over.
type Ending = recommends(Millimeters, List<Millimeters>) | refused(Harm) | other

fn ending_of(design: Design, grid: Grid, rating: Rating, decimals: FewerPlaces) -> Ending {
  found = Recommendation.of(design, 64, grid, rating, decimals) catch e {
    return if e is TooFewPlaces(refusal) { :refused(refusal.harm) } else { :other }
  }

  :recommends(found.choice.best.profile.change.shrink, found.passed_over)
}

// Measures the file in full, with no limit to stop it.
fn peaks_as_written(candidate: Candidate, mesh: Mesh, duty: Duty, decimals: FewerPlaces) -> Peaks {
  rating = Rating { duty, face: steel }
  rounded = Rounded.of(mesh, Outline.of(candidate.profile), decimals)
  worst = Worst.of(mesh, candidate.profile, rating)
  Written.of(rounded, candidate.play, worst, rating)?.peaks else panic("there's no limit")
}

// Takes the shrinks that are within the limits in order of their play, and measures each one's file
// in full. The sort is stable, so a tie goes to the smaller shrink.
fn plain_ending(
  design: Design,
  angles: AngleCount,
  grid: Grid,
  rating: Rating,
  decimals: FewerPlaces,
) -> Ending {
  mesh = Mesh.new(design, angles)
  in_order = List
    .filled_by(grid.steps + 1, steps => outcome(mesh, grid, steps))
    .filter_map(found => found)
    .filter(each => rating.allows(Worst.of(mesh, each.profile, rating).peaks))
    .sorted_by(each => each.play)
  if in_order.is_empty() { return :other }

  shrinks = in_order.map(each => each.profile.change.shrink)
  for at, candidate in in_order {
    if not stays_clear(mesh, candidate.profile) {
      return plain_ending(design, 4 * angles, grid, rating, decimals)
    }

    peaks = peaks_as_written(candidate, mesh, rating.duty, decimals) catch e {
      return :refused(e.harm)
    }

    if rating.allows(peaks) { return :recommends(shrinks[at], copy shrinks[..at]) }
  }

  :refused(:all_over)
}

test "the choice is that of measuring each shrink's file in turn" (
  recipe: Recipe,
  decimals: FewerPlaces,
  softness: u8,
  pick: u8,
) {
  set_time_limit(120s)
  few = Recipe { ..recipe.with_pins_up_to(8), scale: :watch }
  (design, grid) = (few.design(), Grid { step: few.grain() * 6 + 0.000_05, steps: 6 })
  (mesh, duty) = (Mesh.new(design, 64), duty_for(design, softness))

  // The limit is some file's very load or stress, or a hair below that.
  candidate = outcome(mesh, grid, Int(pick) / 4 % 7) else return
  if not stays_clear(mesh, candidate.profile) { return }
  peaks = peaks_as_written(candidate, mesh, duty, decimals) catch _ { return }
  figure = if pick % 2 == 0 { peaks.load } else { peaks.stress }
  limit = Positive.of(if pick % 4 < 2 { figure } else { figure.nextafter(0.0) })
  rating = if pick % 2 == 0 {
    Rating { duty, face: steel, max_load: limit }
  } else {
    Rating { duty, face: steel, max_stress: limit }
  }

  expect ending_of(design, grid, rating, decimals)
    == plain_ending(design, 64, grid, rating, decimals)
}

// Its track nearly has cusps, so the gaps dip between a few angles, and the loads jump about.
fn sharp_disc(offset: Length) -> Design {
  Sizes { pins: 5, ring_radius: 21, pin_radius: 1, offset, tolerances: all_within(0.01) }.checked()
}

const fine = Grid { step: 0.002, steps: 40 }

test "the choice is that of measuring each file in turn if many shrinks are passed over" {
  set_time_limit(120s)
  (design, rating) = (sharp_disc(3.9), Rating { duty: default_duty, max_load: 1647.0 })
  ending = ending_of(design, fine, rating, 2)
  expect ending is :recommends(_, passed_over) and passed_over.size == 8
  expect ending == plain_ending(design, 64, fine, rating, 2)
}

test "the search starts again at more angles if a runner-up binds between them" {
  set_time_limit(120s)
  (design, rating) = (sharp_disc(4.1), Rating { duty: default_duty, max_load: 1495.0 })
  expect Recommendation.of(design, 64, fine, rating, none).choice.mesh.shaft.angles() == 70
  expect Recommendation.of(design, 64, fine, rating, 3).choice.mesh.shaft.angles() == 260
  expect ending_of(design, fine, rating, 3) == plain_ending(design, 64, fine, rating, 3)
}

test "a file that slips is refused as such, even if there's a limit" {
  set_time_limit(120s)
  tolerances = all_within(0.0174)
  design = Sizes { pins: 30, ring_radius: 10, pin_radius: 0.5, offset: 0.07, tolerances }.checked()
  grid = Grid { step: 0.001, steps: 100 }
  choice = Recommendation.of(design, 64, grid, unlimited, none).choice
  load = Worst.of(choice.mesh, choice.best.profile, unlimited).peaks.load
  expect ending_of(design, grid, Rating { duty: default_duty, max_load: load }, 2)
    == :refused(:skips_a_lobe)
}

test "a recommendation clears the pins at every shaft angle, tested or not" (drawn: Recipe) {
  set_time_limit(120s)

  // A gap dips furthest between samples in a large ring with few pins and angles, and a fine step
  // leaves no trim to spare.
  recipe = Recipe { ..drawn.with_pins_up_to(22), scale: :largest }
  design = recipe.design()
  grid = Grid { step: millimeters(F64(recipe.grain()) / 100.0) + 0.000_001, steps: 6000 }
  change = (Recommendation.of(design, 64, grid, unlimited, none).choice catch _ {
    return
  }).best.profile.change

  tolerances = design.tolerances
  for (ring, offset) in [(-1.0, -1.0), (-1.0, 1.0), (1.0, -1.0), (1.0, 1.0)] {
    errors = Errors {
      ring: ring * F64(tolerances.ring),
      pin: F64(tolerances.pin),
      offset: offset * F64(tolerances.offset),
      profile: F64(tolerances.profile),
    }

    // The saved outline's straight sides can add this much metal.
    expect Reducer.of(design, change, errors).least_gap_in_a_turn() > 0.000_05
  }
}

test "more angles are tested only if the winner would bind between them" {
  set_time_limit(120s)
  tolerances = all_within(0.6)
  deep = Sizes { pins: 3, ring_radius: 200, pin_radius: 17.7, offset: 65.74, tolerances }
  (sizes, angles) = each((twelve_pins(), 1008), (deep, 4002))
  choice = Recommendation.of(
    sizes.checked(),
    1000,
    Grid { step: 0.001, steps: 2000 },
    unlimited,
    none,
  ).choice
  expect choice.mesh.shaft.angles() == angles
}

test "a search that's repeated at more angles keeps the limits" {
  set_time_limit(120s)
  tolerances = all_within(0.6)
  deep = Sizes { pins: 3, ring_radius: 200, pin_radius: 17.7, offset: 65.8, tolerances }.checked()
  (grid, rating) = (Grid { step: 0.001, steps: 1300 }, Rating { ..unlimited, max_load: 415.0 })
  choice = Recommendation.of(deep, 1000, grid, rating, none).choice
  expect choice.mesh.shaft.angles() == 4002
  expect Worst.of(choice.mesh, choice.best.profile, rating).peaks.load <= 415.0
  expect Worst.of(choice.mesh, best_on(choice.mesh, grid).best.profile, rating).peaks.load > 415.0
}
