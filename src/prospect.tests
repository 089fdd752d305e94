import ./clearance
import ./design { Design }
import ./play { worst_play }
import ./samples { Recipe, twelve_pins }
import ./search { Search }

// Holds every prospect to what went worst for one shrink, and returns them with the search.
fn prospects_after(design: Design, grid: Grid, tried: Int) -> (List<Prospect>, Search)? {
  mesh = Mesh.new(design, 240)
  search = Search.run(mesh, grid) catch _ { return none }
  :runs(candidate) = search.trial(tried) else return none
  var open = prospects(mesh, grid)
  clear_pin(edit open, mesh, grid, clearance.closest(mesh, candidate.profile.track).center)
  measure_play(edit open, mesh, grid, worst_play(mesh, candidate.profile))
  (open, search)
}

test "no shrink does better than its prospect" (recipe: Recipe, pick: u8) {
  set_time_limit(120s)
  grid = Grid { step: recipe.grain() * 4 + 0.000_02, steps: 20 }
  (open, search) = prospects_after(recipe.design(), grid, Int(pick) % 21) else return
  for each in open {
    :runs(candidate) = search.trial(each.shrink) else continue
    expect grid.step * each.trim <= candidate.profile.change.trim and each.play <= candidate.play
  }
}

test "near the shrink that was tried, the prospects are close" {
  (open, search) =
    prospects_after(twelve_pins(), Grid { step: 0.001, steps: 100 }, 70) else panic("it runs")
  for each in open[65..75] {
    expect search.trial(each.shrink) is :runs(candidate) and 0.99 < each.play / candidate.play < 1.0
  }
}
