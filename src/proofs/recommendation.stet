part of recommendation

spec fn are_over_when_rounded(
  shrinks: [Millimeters],
  mesh: Mesh,
  grid: Grid,
  rating: Rating,
  decimals: FewerPlaces?,
) -> Bool {
  every steps in 0..=grid.steps {
    if outcome(mesh, grid, steps) is some(found) and shrinks.has(found.profile.change.shrink) {
      is_over_when_rounded(found, mesh, rating, decimals)
    }
  }
}

// Only a shrink whose file is over is passed over, so the least play of the rest comes first.
proof fn least_of_the_rest(
  leader: Candidate?,
  passed_over: [Millimeters],
  mesh: Mesh,
  grid: Grid,
  rating: Rating,
  decimals: FewerPlaces?,
) {
  require are_over_when_rounded(passed_over, mesh, grid, rating, decimals)

  claim if has_least_play(leader, passed_over, mesh, grid, rating) {
    comes_first(leader, mesh, grid, rating, decimals)
  }

  unfold has_least_play(leader, passed_over, mesh, grid, rating)
}

proof fn binds_here(
  best: Candidate,
  mesh: Mesh,
  grid: Grid,
  rating: Rating,
  decimals: FewerPlaces?,
) {
  require best.is_an_outcome(mesh, grid), never_exceeds(mesh, best.profile, rating)
  require never_binds(mesh.design, mesh.shaft, best.profile)
  require if shortcuts_hold(mesh, grid) { comes_first(best, mesh, grid, rating, decimals) }

  claim stays_clear(mesh, best.profile) or winner_binds_on(mesh, grid, rating, decimals)

  prove wins(best, mesh, grid, rating, decimals)
}

proof fn keeps_its_place(
  choice: Choice,
  mesh: Mesh,
  grid: Grid,
  rating: Rating,
  decimals: FewerPlaces?,
) {
  require identical(choice.mesh, mesh)
  require if shortcuts_hold(mesh, grid) { comes_first(choice.best, mesh, grid, rating, decimals) }

  claim if shortcuts_hold(choice.mesh, grid) {
    comes_first(choice.best, choice.mesh, grid, rating, decimals)
  }
}

// What a pass finds of its mesh holds for that many angles.
proof fn ends_of_a_pass(
  mesh: Mesh,
  design: Design,
  count: AngleCount,
  grid: Grid,
  rating: Rating,
  decimals: FewerPlaces?,
) {
  require mesh.is_for(design, count)

  claim if not shortcuts_hold(mesh, grid) or has_least_play(none, [], mesh, grid, rating) {
    has_no_winner(design, count, grid, rating)
  }

  claim if winner_binds_on(mesh, grid, rating, decimals) {
    winner_binds(design, count, grid, rating, decimals)
  }
}

proof fn next_pass(
  pass: Int,
  design: Design,
  angles: AngleCount,
  count: AngleCount,
  grid: Grid,
  rating: Rating,
  decimals: FewerPlaces?,
) {
  require comes_to(pass, design, angles, grid, rating, decimals), count == angles_in(pass, angles)

  claim if has_no_winner(design, count, grid, rating)
      or (count == max_angles and winner_binds(design, count, grid, rating, decimals)) {
    gives_up_at(pass, design, angles, grid, rating, decimals)
  }

  claim if winner_binds(design, count, grid, rating, decimals) {
    comes_to(pass + 1, design, angles, grid, rating, decimals)
  }
}
