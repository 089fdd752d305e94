part of search

spec fn is_unbeaten(leader: Candidate?, mesh: Mesh, grid: Grid) -> Bool {
  every shrink in 0..=grid.steps { keeps_up(leader, outcome(mesh, grid, shrink)) }
}

spec fn Standings.are_sound(self, mesh: Mesh, grid: Grid, measure: Measure) -> Bool {
  if @leader is some(leader) {
    leader.is_within(grid) and (measure is :likely or leader.is_an_outcome(mesh, grid))
  }
}

spec fn Standings.cover(self, prospects: [Prospect], mesh: Mesh, grid: Grid) -> Bool {
  every each in prospects { keeps_up(@leader, outcome(mesh, grid, each.shrink)) }
}

proof fn first_in_rank_wins(first: Contender, mesh: Mesh, grid: Grid, rating: Rating) {
  require leads_all(first, mesh, grid, rating)

  claim if first.peaks.are_within(rating) {
    has_least_play(first.candidate, mesh, grid, rating)
  } else {
    has_least_play(none, mesh, grid, rating)
  }

  prove every shrink in 0..=grid.steps {
    if outcome(mesh, grid, shrink) is some(rival) and never_exceeds(mesh, rival.profile, rating) {
      first.peaks.are_within(rating) and keeps_up(first.candidate, rival)
    }
  } by {
    if outcome(mesh, grid, shrink) is some(rival) { wins_on_play(first, rival, mesh, rating) }
  }
}

proof fn wins_on_play(first: Contender, rival: Candidate, mesh: Mesh, rating: Rating) {
  require first.leads(rival, mesh, rating), never_exceeds(mesh, rival.profile, rating)

  claim first.peaks.are_within(rating), keeps_up(first.candidate, rival)
}
