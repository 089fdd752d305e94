// Brings up the shrinks that are within the limits, one at a time, in order of their play.
//
// Measuring a profile at every site is slow. But its peaks at any one site are a floor under its
// worst, and the site that's hardest on one shrink is hard on the others too. So this measures the
// most promising shrink in full, holds the rest to its hardest site, and goes on until none of them
// could beat the best that it has measured.
part proofs/shortlist

import parallel
import ./design { Millimeters }
import ./grid { Grid }
import ./mesh { Mesh }
import ./prospect { shortcuts_hold }
import ./rating { Peaks, Rating, ratio_grows }
import ./search { least_play }
import ./trial { Candidate, keeps_up, outcome }
import ./worst { Site, Worst, are_reached, are_worst, never_exceeds, profile_peaks, sites_of }

// A profile that runs, with the greatest load and stress that it's been found to have.
pub data Contender { candidate: Candidate, peaks: Peaks = Peaks {} }

// Those that are within the limits come first, by their play. The rest go by how close they are.
// Finding greater peaks can only move a contender back.
fn Contender.rank(self, rating: Rating) -> (Bool, F64, Millimeters) {
  shrink = @candidate.profile.change.shrink
  if rating.allows(@peaks) { return (false, @candidate.play, shrink) }
  (true, rating.ratio(@peaks), shrink)
}

fn Contender.beats(self, other: Contender, rating: Rating) -> Bool {
  claim result == not other.keeps_up(self, rating)

  @rank(rating) < other.rank(rating)
}

// The ranking as claims state it. One that's within the limits is ahead of one that isn't. Two that
// are go by their play, and two that aren't by their ratios. A tie goes to the smaller shrink.
spec fn Contender.keeps_up(self, other: Contender, rating: Rating) -> Bool {
  (mine, theirs) = (@candidate, other.candidate)
  wins_a_tie = mine.profile.change.shrink <= theirs.profile.change.shrink
  if @peaks.are_within(rating) != other.peaks.are_within(rating) {
    @peaks.are_within(rating)
  } else if @peaks.are_within(rating) {
    mine.play < theirs.play or (mine.play == theirs.play and wins_a_tie)
  } else {
    (ratio, other_ratio) = (rating.ratio(@peaks), rating.ratio(other.peaks))
    ratio < other_ratio or (ratio == other_ratio and wins_a_tie)
  }
}

// It keeps up with the rival at the rival's worst. If that's within the limits, it wins on play.
spec fn Contender.leads(self, rival: Candidate, mesh: Mesh, rating: Rating) -> Bool {
  opaque
  (every peaks: Peaks {
    if are_worst(peaks, mesh, rival.profile, rating) {
      @keeps_up(Contender { candidate: rival, peaks }, rating)
    }
  })
    and if never_exceeds(mesh, rival.profile, rating) {
      @keeps_up(Contender { candidate: rival }, rating)
    }
}

// It leads every shrink that runs and hasn't been passed over. If it's none, there's no such
// shrink.
spec fn leads_all(
  leader: Contender?,
  passed_over: [Millimeters],
  mesh: Mesh,
  grid: Grid,
  rating: Rating,
) -> Bool {
  every shrink in 0..=grid.steps {
    if outcome(mesh, grid, shrink) is some(rival) {
      passed_over.has(rival.profile.change.shrink)
        or (leader is some(best) and best.leads(rival, mesh, rating))
    }
  }
}

// The same, by play alone, among the shrinks that are within the limits.
pub spec fn has_least_play(
  leader: Candidate?,
  passed_over: [Millimeters],
  mesh: Mesh,
  grid: Grid,
  rating: Rating,
) -> Bool {
  opaque
  every shrink in 0..=grid.steps {
    if outcome(mesh, grid, shrink) is some(rival) and never_exceeds(mesh, rival.profile, rating) {
      passed_over.has(rival.profile.change.shrink) or keeps_up(leader, rival)
    }
  }
}

// It's what some shrink's trial finds, with its worst peaks.
spec fn Contender.is_measured(self, mesh: Mesh, grid: Grid, rating: Rating) -> Bool {
  @candidate.is_an_outcome(mesh, grid) and are_worst(@peaks, mesh, @candidate.profile, rating)
}

// Shrinks run, but none is within the limits.
pub data Exceeded { closest: Contender }

pub type Shortlist {
  pub readonly first: Candidate,
  pub readonly worst: Worst?,  // This is the first one's. It's only measured if there's a limit.
  pub readonly passed_over: List<Millimeters> = [],

  // There's a slot for each shrink, which is empty if it doesn't run or was passed over. They're
  // only listed once the least play of all turns out not to do.
  slots: List<Contender?> = [],
}

// Its first is within the limits, and no other shrink is overstated or lost.
pub spec fn Shortlist.is_sound(self, mesh: Mesh, grid: Grid, rating: Rating) -> Bool {
  @first.is_an_outcome(mesh, grid)
    and never_exceeds(mesh, @first.profile, rating)
    and (if @worst is some(worst) { are_worst(worst.peaks, mesh, @first.profile, rating) })
    and (@slots.size == 0 or account_for(@slots, @passed_over, mesh, grid, rating))
}

// Fails with the reason if no shrink runs, or with the closest if none is within the limits.
pub fn Shortlist.of(mesh: Mesh, grid: Grid, rating: Rating) -> Shortlist {
  claim if succeeds {
    result.is_sound(mesh, grid, rating) and result.passed_over.size == 0
  }

  claim if succeeds and shortcuts_hold(mesh, grid) {
    has_least_play(result.first, result.passed_over, mesh, grid, rating)
  }

  // Without limits, it's the least play of all.
  claim if succeeds and rating.max_load is none and rating.max_stress is none {
    any least_play returned found { identical(found, result.first) }
  }

  claim if fails and shortcuts_hold(mesh, grid) { has_least_play(none, [], mesh, grid, rating) }
  claim if fails Exceeded(exceeded) {
    (rating.max_load is not none or rating.max_stress is not none)
      and has_least_play(none, [], mesh, grid, rating)
      and exceeded.closest.is_measured(mesh, grid, rating)
      and leads_all(exceeded.closest, [], mesh, grid, rating)
  }

  favorite = least_play(mesh, grid)
  if not rating.has_limits() { return Shortlist { first: favorite, worst: none } }
  worst = Worst.of(mesh, favorite.profile, rating)
  if rating.allows(worst.peaks) { return Shortlist { first: favorite, worst } }

  var slots = every_shrink(mesh, grid, rating)
  (leader, hardest) = first_in_rank(edit slots, [], mesh, grid, rating) else panic("one runs")
  proof first_in_rank_wins(leader, [], mesh, grid, rating)
  if not rating.allows(leader.peaks) { fail Exceeded { closest: leader } }
  Shortlist { first: leader.candidate, worst: Worst { peaks: leader.peaks, hardest }, slots }
}

// Passes over the first. Returns none if no other shrink is within the limits.
pub fn Shortlist.rest(take self, mesh: Mesh, grid: Grid, rating: Rating) -> Shortlist? {
  proved require @is_sound(mesh, grid, rating)
  claim if result is some(rest) {
    rest.is_sound(mesh, grid, rating)
      and rest.passed_over[..] == (old self).passed_over + [(old self).first.profile.change.shrink]
      and has_least_play(rest.first, rest.passed_over, mesh, grid, rating)
  }

  claim if result is none {
    has_least_play(
      none,
      (old self).passed_over + [(old self).first.profile.change.shrink],
      mesh,
      grid,
      rating,
    )
  }

  shrink = @first.profile.change.shrink
  passed_over = @passed_over + [shrink]
  var slots = if @slots.is_empty() { every_shrink(mesh, grid, rating) } else { take @slots }
  slots[shrink.units / grid.step.units] = none
  (leader, hardest) = try first_in_rank(edit slots, passed_over, mesh, grid, rating)
  proof first_in_rank_wins(leader, passed_over, mesh, grid, rating)
  if not rating.allows(leader.peaks) { return none }
  worst = Worst { peaks: leader.peaks, hardest }
  Shortlist { first: leader.candidate, worst, passed_over, slots }
}

fn every_shrink(mesh: Mesh, grid: Grid, rating: Rating) -> List<Contender?> {
  claim account_for(result, [], mesh, grid, rating)

  parallel.filled_by(grid.steps + 1, steps => {
    outcome(mesh, grid, steps).map(candidate => Contender { candidate })
  })
}

// Returns the first in rank, with its worst peaks and its hardest site. The slots keep the peaks
// that are found on the way, so the next call needn't find them again.
fn first_in_rank(
  edit slots: List<Contender?>,
  passed_over: [Millimeters],
  mesh: Mesh,
  grid: Grid,
  rating: Rating,
) -> (Contender, Site)? {
  proved require account_for(slots, passed_over, mesh, grid, rating)
  claim account_for(slots, passed_over, mesh, grid, rating)
  claim if result is some((leader, _)) {
    leader.is_measured(mesh, grid, rating) and leads_all(leader, passed_over, mesh, grid, rating)
  } else {
    leads_all(none, passed_over, mesh, grid, rating)
  }

  var best: (Contender, Site)? = none
  loop {
    invariant account_for(slots, passed_over, mesh, grid, rating)
    invariant if best is some((leader, _)) { leader.is_measured(mesh, grid, rating) }

    (at, promising) = most_promising(slots, rating) else return none
    if best is some((leader, _)) and not promising.beats(leader, rating) {
      proof none_can_beat(leader, promising, slots, passed_over, mesh, grid, rating)
      return best
    }

    worst = Worst.of(mesh, promising.candidate.profile, rating)
    tried = Contender { ..promising, peaks: worst.peaks }
    (leader, hardest) = if best is some(held) and held.0.beats(tried, rating) {
      held
    } else {
      (tried, worst.hardest)
    }

    best = (leader, hardest)
    slots[at] = tried
    slots = hold_all_to(worst.hardest, slots, leader, mesh, rating)
  }
}

// Returns the first in rank by the peaks that have been found so far, and its slot.
fn most_promising(slots: [Contender?], rating: Rating) -> (Int, Contender)? {
  claim if result is none {
    every slot in slots { slot is none }
  }

  claim if result is some((at, first)) {
    0 <= at < slots.size and identical(slots[at], some(first)) and every slot in slots {
      if slot is some(each) { first.keeps_up(each, rating) }
    }
  }

  var first: (Int, Contender)? = none
  for at, slot in slots {
    each = slot else continue
    if first is some((_, held)) and held.beats(each, rating) { continue }
    first = (at, each)
  }

  first
}

fn hold_all_to(
  site: Site,
  slots: [Contender?],
  leader: Contender,
  mesh: Mesh,
  rating: Rating,
) -> List<Contender?> {
  proved require any each in sites_of(mesh) { identical(each, site) }
  claim all_follow(result, slots, mesh, rating)

  parallel.filled_by(slots.size, i => hold_to(site, slots[i], leader, mesh, rating))
}

// Adds a contender's peaks at this site, unless it's already behind the leader.
fn hold_to(
  site: Site,
  slot: Contender?,
  leader: Contender,
  mesh: Mesh,
  rating: Rating,
) -> Contender? {
  proved require any each in sites_of(mesh) { identical(each, site) }
  claim follows(result, slot, mesh, rating)

  contender = try slot
  if not contender.beats(leader, rating) { return contender }
  found = profile_peaks(site, mesh, contender.candidate.profile, rating)
  Contender { ..contender, peaks: contender.peaks.with_those_of(found) }
}
