import ./choice { Choice }
import ./clearance
import ./design { Design, Sizes }
import ./play { worst_play }
import ./samples { Recipe, best_on, twelve_pins }

// Holds every prospect to what went worst for one shrink, and returns them with the choice.
fn prospects_after(design: Design, grid: Grid, tried: Int) -> (List<Prospect>, Choice)? {
  mesh = Mesh.new(design, 240)
  choice = best_on(mesh, grid) catch _ { return none }
  :runs(candidate) = choice.trial(tried) else return none
  var open = prospects(mesh, grid)
  clear_pin(edit open, mesh, grid, clearance.closest(mesh, candidate.profile.track).center)
  measure_play(edit open, mesh, grid, worst_play(mesh, candidate.profile))
  (open, choice)
}

test "no shrink does better than its prospect" (recipe: Recipe, pick: u8) {
  set_time_limit(120s)
  grid = Grid { step: recipe.grain() * 4 + 0.000_02, steps: 20 }
  (open, choice) = prospects_after(recipe.design(), grid, Int(pick) % 21) else return
  for each in open {
    :runs(candidate) = choice.trial(each.shrink) else continue
    expect grid.step * each.trim <= candidate.profile.change.trim and each.play <= candidate.play
  }
}

test "near the shrink that was tried, the prospects are close" {
  (open, choice) =
    prospects_after(twelve_pins(), Grid { step: 0.001, steps: 100 }, 70) else panic("it runs")
  for each in open[65..75] {
    expect choice.trial(each.shrink) is :runs(candidate) and 0.99 < each.play / candidate.play < 1.0
  }
}

// Members of a group, as how far each is past the last, and how far its trim is short of the truth.
type Members = List<(u8, u8)> where 1 <= it.size <= 5

// The search's proof takes this for granted, for any group and not just the ones that it makes.
test "no shrink has less play than the baseline of any group that it's in" (
  recipe: Recipe,
  members: Members,
  pick: u16,
) {
  set_time_limit(120s)
  mesh = Mesh.new(recipe.design(), 64 + Int(pick) % 200)
  grid = Grid { step: recipe.grain() * 4 + 0.000_02, steps: 20 }
  var group = List<Prospect>(), plays = List<F64>(), next = 0
  for (skip, short) in members {
    shrink = next + Int(skip) % 4
    next = shrink + 1
    found = outcome(mesh, grid, shrink) else continue
    trim =
      found.profile.change.trim.units / grid.step.units - Int(short) % 41 / (1 + Int(pick) % 40)
    group.push(Prospect { shrink, trim: max(trim, -grid.steps) })
    plays.push(found.play)
  }

  if group.is_empty() { return }
  for assembly in mesh.assemblies {
    where_worst = Play { radians: 0.0, assembly, lead: Int(pick) }
    baseline = Baseline.of(group, mesh, grid, where_worst) else continue
    for i, each in group { expect baseline.play_of(each) <= plays[i] }
  }
}

test "each shrink whose track has no loops has a prospect" {
  // 12 x 2.5 is 50 - 20.
  mesh = Mesh.new(twelve_pins(), 64)
  expect prospects(mesh, Grid { step: 1, steps: 30 }).size == 20
  expect prospects(mesh, Grid { step: 0.999_999, steps: 30 }).size == 21
  expect prospects(mesh, Grid { step: 1, steps: 5 }).size == 6
}

test "a disc that folds is no baseline" {
  // The sharpest bend's radius is 5.1474.
  mesh = Mesh.new(Sizes { ..twelve_pins(), offset: 4, pin_radius: 0.1 }.checked(), 64)
  where_worst = Play { radians: 0.0, assembly: mesh.as_drawn(), lead: 0 }
  (trim, folds) = each((51, false), (52, true))
  group = [Prospect { shrink: 0, trim }]
  expect (Baseline.of(group, mesh, Grid { step: 0.1, steps: 60 }, where_worst) is none) == folds
}
