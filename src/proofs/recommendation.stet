part of recommendation

// What a pass finds of its mesh holds for that many angles.
proof fn ends_of_a_pass(
  mesh: Mesh,
  design: Design,
  count: AngleCount,
  grid: Grid,
  rating: Rating,
  decimals: FewerPlaces?,
) {
  require mesh.is_for(design, count)

  claim if not shortcuts_hold(mesh, grid) or has_least_play(none, mesh, grid, rating) {
    has_no_winner(design, count, grid, rating)
  }

  claim if winner_binds_on(mesh, grid, rating, decimals) {
    winner_binds(design, count, grid, rating, decimals)
  }
}

proof fn next_pass(
  pass: Int,
  design: Design,
  angles: AngleCount,
  count: AngleCount,
  grid: Grid,
  rating: Rating,
  decimals: FewerPlaces?,
) {
  require comes_to(pass, design, angles, grid, rating, decimals), count == angles_in(pass, angles)

  claim if has_no_winner(design, count, grid, rating)
      or (count == max_angles and winner_binds(design, count, grid, rating, decimals)) {
    gives_up_at(pass, design, angles, grid, rating, decimals)
  }

  claim if winner_binds(design, count, grid, rating, decimals) {
    comes_to(pass + 1, design, angles, grid, rating, decimals)
  }
}
