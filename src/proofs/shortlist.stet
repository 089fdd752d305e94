part of shortlist

spec fn Contender.is_floor(self, mesh: Mesh, rating: Rating) -> Bool {
  opaque
  are_reached(@peaks, mesh, @candidate.profile, rating)
}

// If the shrink runs, it's either in its slot, with peaks that aren't overstated, or passed over.
spec fn accounts_for(
  slot: Contender?,
  found: Candidate?,
  passed_over: [Millimeters],
  mesh: Mesh,
  rating: Rating,
) -> Bool {
  candidate = found else return slot is none
  if slot is some(open) {
    identical(open.candidate, candidate) and open.is_floor(mesh, rating)
  } else {
    passed_over.has(candidate.profile.change.shrink)
  }
}

spec fn account_for(
  slots: [Contender?],
  passed_over: [Millimeters],
  mesh: Mesh,
  grid: Grid,
  rating: Rating,
) -> Bool {
  slots.size == grid.steps + 1 and every steps in 0..=grid.steps {
    accounts_for(slots[steps], outcome(mesh, grid, steps), passed_over, mesh, rating)
  }
}

// An empty slot stays empty, and a contender stays in its own, with peaks that aren't overstated.
spec fn follows(next: Contender?, slot: Contender?, mesh: Mesh, rating: Rating) -> Bool {
  contender = slot else return next is none
  if contender.is_floor(mesh, rating) {
    next is some(held)
      and identical(held.candidate, contender.candidate)
      and held.is_floor(mesh, rating)
  }
}

spec fn all_follow(next: [Contender?], slots: [Contender?], mesh: Mesh, rating: Rating) -> Bool {
  next.size == slots.size and every i in 0..slots.size { follows(next[i], slots[i], mesh, rating) }
}

// A leader that keeps up with a floor keeps up with whatever is above it.
proof fn floor_is_first(floor: Contender, leader: Contender, mesh: Mesh, rating: Rating) {
  require floor.is_floor(mesh, rating)

  claim if leader.keeps_up(floor, rating) { leader.leads(floor.candidate, mesh, rating) }

  profile = floor.candidate.profile
  prove if never_exceeds(mesh, profile, rating) { floor.peaks.are_within(rating) }
  prove every peaks: Peaks {
    if are_worst(peaks, mesh, profile, rating) {
      floor.peaks.are_at_most(peaks) and rating.ratio(floor.peaks) <= rating.ratio(peaks)
    }
  } by {
    ratio_grows(rating, floor.peaks, peaks)
  }
}

// A leader that the most promising can't beat leads them all.
proof fn none_can_beat(
  leader: Contender,
  promising: Contender,
  slots: [Contender?],
  passed_over: [Millimeters],
  mesh: Mesh,
  grid: Grid,
  rating: Rating,
) {
  require account_for(slots, passed_over, mesh, grid, rating), leader.keeps_up(promising, rating)
  require every slot in slots {
    if slot is some(each) { promising.keeps_up(each, rating) }
  }

  claim leads_all(leader, passed_over, mesh, grid, rating)

  prove every shrink in 0..=grid.steps {
    if outcome(mesh, grid, shrink) is some(rival) {
      passed_over.has(rival.profile.change.shrink) or leader.leads(rival, mesh, rating)
    }
  } by {
    if slots[shrink] is some(each) and outcome(mesh, grid, shrink) is some(rival) {
      lead_passes_on(leader, promising, each, rival, mesh, rating)
    }
  }
}

proof fn lead_passes_on(
  leader: Contender,
  promising: Contender,
  floor: Contender,
  rival: Candidate,
  mesh: Mesh,
  rating: Rating,
) {
  require leader.keeps_up(promising, rating), promising.keeps_up(floor, rating)
  require identical(floor.candidate, rival), floor.is_floor(mesh, rating)

  claim leader.leads(rival, mesh, rating)

  floor_is_first(floor, leader, mesh, rating)
}

proof fn first_in_rank_wins(
  first: Contender,
  passed_over: [Millimeters],
  mesh: Mesh,
  grid: Grid,
  rating: Rating,
) {
  require leads_all(first, passed_over, mesh, grid, rating)

  claim if first.peaks.are_within(rating) {
    has_least_play(first.candidate, passed_over, mesh, grid, rating)
  } else {
    has_least_play(none, passed_over, mesh, grid, rating)
  }

  prove every shrink in 0..=grid.steps {
    if outcome(mesh, grid, shrink) is some(rival) and never_exceeds(mesh, rival.profile, rating) {
      passed_over.has(rival.profile.change.shrink)
        or (first.peaks.are_within(rating) and keeps_up(first.candidate, rival))
    }
  } by {
    if outcome(mesh, grid, shrink) is some(rival) { wins_on_play(first, rival, mesh, rating) }
  }
}

proof fn wins_on_play(first: Contender, rival: Candidate, mesh: Mesh, rating: Rating) {
  require never_exceeds(mesh, rival.profile, rating)

  claim if first.leads(rival, mesh, rating) {
    first.peaks.are_within(rating) and keeps_up(first.candidate, rival)
  }
}
