import ./samples { twelve_pins }

// Tries every shrink, and for each of them every trim in turn, until one runs.
pub fn try_in_turn(mesh: Mesh, grid: Grid) -> List<Trial> {
  List.filled_by(grid.steps + 1, steps => {
    shrink = grid.step * steps
    track = Track.shrunk(mesh.design, shrink) else return Trial.rejected(:folds)
    closest = clearance.closest(mesh, track).standoff
    var fault = Fault.binds
    for trim in -grid.steps..=grid.steps {
      least_gap = gap(closest, grid.step * trim, mesh.design.tolerances.excess())
      if least_gap < min_gap { continue }
      fault = :folds
      profile = Profile.of(mesh.design, Change { shrink, trim: grid.step * trim }) else continue
      play = worst_play(mesh, profile).amount() else return :rejected(:slips)
      return :runs(Candidate { profile, least_gap, play })
    }

    :rejected(fault)
  })
}

test "a shrink that makes the track loop is rejected" {
  // 12 x 2.5 is 50 - 20.
  trial = try_shrink(Mesh.new(twelve_pins(), 64), Grid { step: 1, steps: 30 }, each(20, 60))
  expect trial is :rejected(:folds)
}
