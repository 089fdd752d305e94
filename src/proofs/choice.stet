part of choice

spec fn Contender.is_floor(self, mesh: Mesh, rating: Rating) -> Bool {
  opaque
  are_reached(@peaks, mesh, @candidate.profile, rating)
}

// If the shrink runs, it's either still open, with peaks that aren't overstated, or it's beaten.
spec fn accounts_for(
  place: Contender?,
  leader: Contender?,
  found: Candidate?,
  mesh: Mesh,
  rating: Rating,
) -> Bool {
  candidate = found else return place is none
  if place is some(open) {
    identical(open.candidate, candidate) and open.is_floor(mesh, rating)
  } else {
    leader is some(best) and best.leads(candidate, mesh, rating)
  }
}

spec fn account_for(
  open: [Contender?],
  leader: Contender?,
  outcomes: [Candidate?],
  mesh: Mesh,
  rating: Rating,
) -> Bool {
  open.size == outcomes.size
    and every i in 0..open.size { accounts_for(open[i], leader, outcomes[i], mesh, rating) }
}

spec fn Contender.is_among(self, outcomes: [Candidate?], mesh: Mesh, rating: Rating) -> Bool {
  are_worst(@peaks, mesh, @candidate.profile, rating)
    and any found in outcomes { identical(found, some(@candidate)) }
}

// An empty place stays empty, and a contender is still accounted for.
spec fn follows(
  next: Contender?,
  place: Contender?,
  leader: Contender,
  mesh: Mesh,
  rating: Rating,
) -> Bool {
  contender = place else return next is none
  if contender.is_floor(mesh, rating) {
    accounts_for(next, leader, contender.candidate, mesh, rating)
  }
}

spec fn all_follow(
  next: [Contender?],
  open: [Contender?],
  leader: Contender,
  mesh: Mesh,
  rating: Rating,
) -> Bool {
  next.size == open.size
    and every i in 0..open.size { follows(next[i], open[i], leader, mesh, rating) }
}

proof fn still_accounted_for(
  next: [Contender?],
  open: [Contender?],
  leader: Contender,
  outcomes: [Candidate?],
  mesh: Mesh,
  rating: Rating,
) {
  require account_for(open, leader, outcomes, mesh, rating)
  require all_follow(next, open, leader, mesh, rating)

  claim account_for(next, leader, outcomes, mesh, rating)
}

// Once a shrink has been measured, the better of it and the leader answers for its place too.
proof fn trial_settles(
  open: [Contender?],
  at: Int,
  leader: Contender?,
  tried: Contender,
  best: Contender,
  outcomes: [Candidate?],
  mesh: Mesh,
  rating: Rating,
) {
  require account_for(open, leader, outcomes, mesh, rating), 0 <= at < open.size
  require open[at] is some(each) and identical(each.candidate, tried.candidate)
  require are_worst(tried.peaks, mesh, tried.candidate.profile, rating)
  require best.keeps_up(tried, rating), if leader is some(held) { best.keeps_up(held, rating) }

  claim account_for(open.with_item_at(at, none), best, outcomes, mesh, rating)
  claim tried.is_among(outcomes, mesh, rating)

  floor_is_first(tried, best, mesh, rating)
  prove every i in 0..open.size { accounts_for(open[i], best, outcomes[i], mesh, rating) } by {
    if leader is some(held) and outcomes[i] is some(rival) {
      lead_passes_on(held, best, rival, mesh, rating)
    }
  }
}

// A leader that keeps up with a floor keeps up with whatever is above it.
proof fn floor_is_first(floor: Contender, leader: Contender, mesh: Mesh, rating: Rating) {
  require floor.is_floor(mesh, rating)

  claim if leader.keeps_up(floor, rating) { leader.leads(floor.candidate, mesh, rating) }

  profile = floor.candidate.profile
  prove if never_exceeds(mesh, profile, rating) { floor.peaks.are_within(rating) }
  prove every peaks: Peaks {
    if are_worst(peaks, mesh, profile, rating) {
      floor.peaks.are_at_most(peaks) and rating.ratio(floor.peaks) <= rating.ratio(peaks)
    }
  } by {
    ratio_grows(rating, floor.peaks, peaks)
  }
}

proof fn lead_passes_on(
  leader: Contender,
  better: Contender,
  rival: Candidate,
  mesh: Mesh,
  rating: Rating,
) {
  require better.keeps_up(leader, rating)

  claim if leader.leads(rival, mesh, rating) { better.leads(rival, mesh, rating) }
}

proof fn leads_every_outcome(
  first: Contender?,
  outcomes: [Candidate?],
  mesh: Mesh,
  grid: Grid,
  rating: Rating,
) {
  require outcomes.size == grid.steps + 1
  require every shrink, found in outcomes { identical(found, outcome(mesh, grid, shrink)) }
  require every found in outcomes { accounts_for(none, first, found, mesh, rating) }

  claim leads_all(first, mesh, grid, rating)

  prove every shrink in 0..=grid.steps {
    if outcome(mesh, grid, shrink) is some(rival) {
      first is some(best) and best.leads(rival, mesh, rating)
    }
  } by {
    is_led(first, outcomes[shrink], outcome(mesh, grid, shrink), mesh, rating)
  }
}

proof fn is_led(
  first: Contender?,
  found: Candidate?,
  same: Candidate?,
  mesh: Mesh,
  rating: Rating,
) {
  require identical(found, same), accounts_for(none, first, found, mesh, rating)

  claim if same is some(rival) { first is some(best) and best.leads(rival, mesh, rating) }
}
