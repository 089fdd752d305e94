part of search

spec fn is_unbeaten(leader: Candidate?, mesh: Mesh, grid: Grid) -> Bool {
  every shrink in 0..=grid.steps { keeps_up(leader, outcome(mesh, grid, shrink)) }
}

spec fn Standings.are_sound(self, mesh: Mesh, grid: Grid, measure: Measure) -> Bool {
  if @leader is some(leader) {
    leader.is_within(grid) and (measure is :likely or leader.is_an_outcome(mesh, grid))
  }
}

spec fn Standings.cover(self, prospects: [Prospect], mesh: Mesh, grid: Grid) -> Bool {
  every each in prospects { keeps_up(@leader, outcome(mesh, grid, each.shrink)) }
}

proof fn first_in_rank_wins(first: Contender, mesh: Mesh, grid: Grid, rating: Rating) {
  require leads_all(first, mesh, grid, rating)

  claim if first.peaks.are_within(rating) {
    has_least_play(first.candidate, mesh, grid, rating)
  } else {
    has_least_play(none, mesh, grid, rating)
  }

  prove every shrink in 0..=grid.steps {
    if outcome(mesh, grid, shrink) is some(rival) and never_exceeds(mesh, rival.profile, rating) {
      first.peaks.are_within(rating) and keeps_up(first.candidate, rival)
    }
  } by {
    if outcome(mesh, grid, shrink) is some(rival) { wins_on_play(first, rival, mesh, rating) }
  }
}

proof fn wins_on_play(first: Contender, rival: Candidate, mesh: Mesh, rating: Rating) {
  require first.leads(rival, mesh, rating), never_exceeds(mesh, rival.profile, rating)

  claim first.peaks.are_within(rating), keeps_up(first.candidate, rival)
}

proof fn none_wins(mesh: Mesh, design: Design, count: AngleCount, grid: Grid, rating: Rating) {
  require mesh.is_for(design, count)

  claim if not shortcuts_hold(mesh, grid)
      or is_unbeaten(none, mesh, grid)
      or has_least_play(none, mesh, grid, rating) {
    has_no_winner(design, count, grid, rating)
  }
}

proof fn binds_here(search: Search, design: Design, count: AngleCount, rating: Rating) {
  require search.mesh.is_for(design, count), search.is_won(rating)

  claim stays_clear(search.mesh, search.best.profile)
    or winner_binds(design, count, search.grid, rating)
}

proof fn keeps_the_win(unlimited: Search, search: Search, rating: Rating) {
  require identical(search.mesh, unlimited.mesh), identical(search.grid, unlimited.grid)
  require if shortcuts_hold(unlimited.mesh, unlimited.grid) {
    has_least_play(search.best, unlimited.mesh, unlimited.grid, rating)
  }

  claim if shortcuts_hold(search.mesh, search.grid) {
    has_least_play(search.best, search.mesh, search.grid, rating)
  }
}

proof fn next_pass(
  pass: Int,
  design: Design,
  angles: AngleCount,
  count: AngleCount,
  grid: Grid,
  rating: Rating,
) {
  require comes_to(pass, design, angles, grid, rating), count == angles_in(pass, angles)

  claim if has_no_winner(design, count, grid, rating)
      or (count == max_angles and winner_binds(design, count, grid, rating)) {
    gives_up_at(pass, design, angles, grid, rating)
  }

  claim if winner_binds(design, count, grid, rating) {
    comes_to(pass + 1, design, angles, grid, rating)
  }
}
