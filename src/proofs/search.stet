part of search

spec fn Standings.are_sound(self, mesh: Mesh, grid: Grid, measure: Measure) -> Bool {
  if @leader is some(leader) {
    leader.is_within(grid) and (measure is :likely or leader.is_an_outcome(mesh, grid))
  }
}

spec fn Standings.cover(self, prospects: [Prospect], mesh: Mesh, grid: Grid) -> Bool {
  every each in prospects { keeps_up(@leader, outcome(mesh, grid, each.shrink)) }
}
