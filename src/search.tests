import ./choice { Choice }
import ./design { Design, Sizes, Tolerances }
import ./exhaustive
import ./mesh { gap }
import ./plain { Disc, Reducer, every_error }
import ./profile { Profile }
import ./samples { Recipe, all_within, best_on, twelve_pins }
import ./trial { try_in_turn }

const coarse = Grid { step: 0.005, steps: 12 }

fn choice_for(sizes: Sizes, grid: Grid = coarse) -> Choice {
  best_on(Mesh.new(sizes.checked(), 64), grid)
}

fn change_for(sizes: Sizes, grid: Grid = coarse) -> Change {
  choice_for(sizes, grid).best.profile.change
}

// Returns the plain version's least gap at any tolerance, as one pin goes through half a turn.
fn plain_least_gap(design: Design, change: Change, angles: Int, stride: Int = 1) -> F64 {
  var least = F64.infinity()
  for errors in every_error(design) {
    reducer = Reducer.of(design, change, errors)
    for angle in 0..=angles / 2 by stride {
      least = min(least, reducer.gap(F64(angle) / F64(angles), 0))
    }
  }

  least
}

test "the least gap is the plain version's, and a step less of trim would bind" {
  set_time_limit(120s)
  best = choice_for(twelve_pins()).best
  expect plain_least_gap(twelve_pins(), best.profile.change, 72).is_near(best.least_gap, 1e-6)
  expect 0.000_1 <= best.least_gap < 0.005_1
}

test "the plain version finds no binding and no fold in a recommendation" (recipe: Recipe) {
  set_time_limit(120s)
  design = recipe.design()
  mesh = Mesh.new(design, 64)
  choice = best_on(mesh, Grid { step: recipe.grain() * 8 + 0.000_05, steps: 8 }) catch _ { return }

  change = choice.best.profile.change
  angles = mesh.shaft.angles()
  expect plain_least_gap(design, change, angles, angles / 10) > 0.000_099
  for error in [-1.0, 0.0, 1.0] {
    expect not Disc.of(design, change, error * F64(design.tolerances.profile)).runs_backward(500)
  }
}

// Tries every change on the grid, at every tolerance, with none of the search's shortcuts.
fn least_play_of_all(mesh: Mesh, grid: Grid) -> F64? {
  var plays = List<F64>()
  for shrink in 0..=grid.steps {
    for trim in -grid.steps..=grid.steps {
      change = Change { shrink: grid.step * shrink, trim: grid.step * trim }
      profile = Profile.of(mesh.design, change) else continue
      if not binds_anywhere(mesh, profile) and worst_play(mesh, profile).amount() is some(play) {
        plays.push(play)
      }
    }
  }

  plays.min()
}

fn binds_anywhere(mesh: Mesh, profile: Profile) -> Bool {
  tolerances = mesh.design.tolerances
  for assembly in mesh.assemblies {
    standoffs = exhaustive.standoffs(assembly, profile.track)
    for i in 0..9 {
      excess = tolerances.pin * (i % 3 - 1) + tolerances.profile * (i / 3 - 1)
      if standoffs.any(standoff => gap(standoff, profile.change.trim, excess) < 0.000_1) {
        return true
      }
    }
  }

  false
}

test "no change on the grid runs with less play, and it fails only if none runs" (recipe: Recipe) {
  set_time_limit(120s)
  mesh = Mesh.new(recipe.design(), 64)
  grid = Grid { step: recipe.grain() * 6 + 0.000_05, steps: 3 }
  least = least_play_of_all(mesh, grid)
  if least is some(play) {
    expect best_on(mesh, grid).best.play == play
  } else {
    expect best_on(mesh, grid) fails _
  }
}

test "a shrink with a negative trim beats any trim alone" {
  choice = choice_for(twelve_pins())
  expect choice.best.profile.change.trim < 0
  expect choice.best.play == least_play_of_all(Mesh.new(twelve_pins(), 64), coarse)
  expect choice.trial(0) is :runs(trim_only) and choice.best.play < 0.9 * trim_only.play
}

test "a perfect reducer gets a small gap, and not none" {
  perfect = Sizes { ..twelve_pins(), tolerances: all_within(0) }

  // A shrink opens the flank by sqrt(1 - 0.6^2) of itself, so this leaves 0.000108.
  expect change_for(perfect, Grid { step: 0.000_06, steps: 2 })
    == Change { shrink: 0.000_06, trim: 0.000_06 }
  expect choice_for(perfect, Grid { step: 0.000_01, steps: 4 }) fails Fault.binds
  expect choice_for(perfect, Grid { step: 1, steps: 0 }) fails Fault.binds
}

test "a profile that would have less play is passed over if it folds" {
  // The sharpest bend's radius is 5.1474, and a shrink takes more than its own size from that.
  roomy = choice_for(Sizes { ..twelve_pins(), offset: 4, pin_radius: 5 })
  tight = choice_for(Sizes { ..twelve_pins(), offset: 4, pin_radius: 5.115 })
  expect tight.trial(0) is :runs(_) and tight.trial(12) is :rejected(:folds)
  expect tight.best.profile.change.shrink < roomy.best.profile.change.shrink
}

test "the search says why nothing runs" {
  expect choice_for(Sizes { ..twelve_pins(), tolerances: all_within(0.05) }) fails Fault.binds
  expect choice_for(Sizes { ..twelve_pins(), offset: 4.1 }) fails Fault.folds
  expect choice_for(Sizes { ..twelve_pins(), offset: 0.01 }) fails Fault.slips
}

fn compare_search(mesh: Mesh, grid: Grid) {
  trials = try_in_turn(mesh, grid)
  for steps, trial in trials { expect try_shrink(mesh, grid, grid.step * steps) == trial }

  candidates = trials.filter_map(trial => if trial is :runs(candidate) { candidate } else { none })
  if candidates.min_by(candidate => candidate.play) is some(best) {
    expect best_on(mesh, grid).best == best and explore_grid(mesh, grid, :worst) == best
  } else if trials.has(:rejected(:slips)) {
    expect best_on(mesh, grid) fails Fault.slips
  } else if trials[0] is :rejected(:folds) {
    expect best_on(mesh, grid) fails Fault.folds
  } else {
    expect best_on(mesh, grid) fails Fault.binds
  }
}

test "pruning changes neither the winner nor the fault" (recipe: Recipe, pick: u8) {
  set_time_limit(120s)
  step = recipe.grain() * (2 + 6 * (Int(pick) % 4)) + 0.000_01
  compare_search(Mesh.new(recipe.design(), 64 + Int(pick) / 2), Grid { step, steps: 20 })
}

test "pruning changes nothing in a fine search, or one that goes on until it folds or slips" {
  set_time_limit(120s)
  (sizes, grid) = each(
    (twelve_pins(), Grid { step: 0.000_5, steps: 300 }),
    (Sizes { ..twelve_pins(), tolerances: all_within(0) }, Grid { step: 0.000_01, steps: 200 }),
    (Sizes { ..twelve_pins(), pin_radius: 0.1 }, Grid { step: 0.2, steps: 120 }),
    (Sizes { ..twelve_pins(), offset: 4, pin_radius: 5.115 }, Grid { step: 0.001, steps: 100 }),
    (Sizes { ..twelve_pins(), offset: 0.03 }, Grid { step: 0.001, steps: 100 }),
  )

  compare_search(Mesh.new(sizes.checked(), 240), grid)
}

test "pruning changes nothing in the searches that the command's tests make" {
  set_time_limit(120s)
  exact = all_within(0)
  (tolerances, grid) = each(
    (all_within(0.005), Grid { step: 0.01, steps: 10 }),
    (all_within(0.005), Grid { step: 0.005, steps: 4 }),
    (Tolerances { ..exact, ring: 0.024 }, Grid { step: 0.01, steps: 3 }),
    (Tolerances { ..exact, offset: 0.024 }, Grid { step: 0.01, steps: 3 }),
  )

  compare_search(Mesh.new(Sizes { ..twelve_pins(), tolerances }.checked(), 1000), grid)
}

test "pruning changes nothing if the likely winner's worst play isn't at a handover" {
  // This takes a track that very nearly has cusps.
  tolerances = Tolerances { ..all_within(0), offset: 0.000_08 }
  design = Sizes { pins: 6, ring_radius: 130, pin_radius: 0.3, offset: 21.64, tolerances }
  (mesh, grid) = (Mesh.new(design.checked(), 1000), Grid { step: 0.000_18, steps: 1 })
  best = best_on(mesh, grid).best
  expect explore_grid(mesh, grid, :likely).play < 0.99 * best.play
  expect best.play.is_near(exhaustive.worst_play(mesh, best.profile), 1e-10)
  compare_search(mesh, grid)
}
