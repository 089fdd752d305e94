import ./grid { Grid }
import ./mesh { Mesh }
import ./samples { Recipe, best_on, default_duty, unlimited }

// Expects the figure to be no less than this play, and within a hundredth of it.
fn expect_play(figure: Str, radians: F64) {
  play = radians.to_degrees() * 60.0
  expect figure.to_float() is some(printed) and play - 1e-9 <= printed < play + 0.01
}

test "no printed play or gap looks better than it is" (recipe: Recipe) {
  set_time_limit(120s)
  grid = Grid { step: recipe.grain() * 11 + 0.000_1, steps: 4 }
  choice = best_on(Mesh.new(recipe.design(), 64), grid) catch _ { return }
  for steps in 0..=grid.steps {
    :runs(candidate) = choice.trial(steps) else continue
    row = Row.of(choice, unlimited, steps)
    [_, _, least_gap, drawn_play, worst_play, ..] =
      row.cells.words().list() else panic("it has seven cells")
    expect_play(drawn_play, Loads.of(choice.mesh, candidate.profile, default_duty).play)
    expect_play(worst_play, candidate.play)
    expect describe(candidate.profile.change, candidate.play)
      .contains("at most {worst_play} arcmin")

    // A gap is only stated to within a thousandth of a micrometer.
    gap = 1000.0 * candidate.least_gap
    expect least_gap.to_float() is some(printed) and gap - 0.01 < printed < gap + 0.001
  }
}

test "no printed load or stress looks better than it is" (thousandths: u32) {
  figure = F64(thousandths) / 1000.0
  expect newtons(figure).to_float() is some(load) and figure <= load < figure + 0.1
  expect megapascals(figure).to_int() is some(stress) and figure <= F64(stress) < figure + 1.0
}
