// A profile that's been chosen from a grid, and checked against every pin.
import ./binding { clears_every_pin, min_gap, never_binds }
import ./grid { Grid }
import ./mesh { Mesh }
import ./trial { Candidate, Trial, try_shrink }

pub type Choice { pub readonly mesh: Mesh, pub readonly grid: Grid, pub readonly best: Candidate }
  // The profile is this design's, is on the grid, and neither folds nor binds.
  claim @best.profile.is_drawn_for(@mesh.design)
  claim @best.profile.never_folds(@mesh.design)
  claim never_binds(@mesh.design, @mesh.shaft, @best.profile)
  claim @best.least_gap >= min_gap, @best.is_within(@grid)

pub fn Choice.checked(mesh: Mesh, grid: Grid, best: Candidate) -> Choice {
  proved require best.is_an_outcome(mesh, grid)
  claim identical(result.mesh, mesh), result.grid == grid, identical(result.best, best)

  if not clears_every_pin(mesh, best.profile) { panic("the search misses no pin that binds") }
  Choice { mesh, grid, best }
}

// The shrink is in steps.
pub fn Choice.trial(self, shrink: Int) -> Trial { try_shrink(@mesh, @grid, @grid.step * shrink) }
