// Chooses among the shrinks when the one with the least play exceeds a limit.
//
// Measuring a profile at every site is slow. But its peaks at any one site are a floor under its
// worst, and the site that's hardest on one shrink is hard on the others too. So this measures the
// most promising shrink in full, holds the rest to its hardest site, and drops those that can no
// longer beat it.
part proofs/choice

import parallel
import ./design { Millimeters }
import ./grid { Grid }
import ./mesh { Mesh }
import ./rating { Peaks, Rating, ratio_grows }
import ./trial { Candidate, outcome }
import ./worst { Site, Worst, are_reached, are_worst, never_exceeds, peaks_at, sites_of }

// A profile that runs, with the greatest load and stress that it's been found to have.
pub data Contender { candidate: Candidate, peaks: Peaks = Peaks {} }

// Those that are within the limits come first, by their play. The rest go by how close they are.
// Finding greater peaks can only move a contender back.
fn Contender.rank(self, rating: Rating) -> (Bool, F64, Millimeters) {
  shrink = @candidate.profile.change.shrink
  if rating.allows(@peaks) { return (false, @candidate.play, shrink) }
  (true, rating.ratio(@peaks), shrink)
}

fn Contender.beats(self, other: Contender, rating: Rating) -> Bool {
  claim result == not other.keeps_up(self, rating)

  @rank(rating) < other.rank(rating)
}

// The ranking as claims state it. One that's within the limits is ahead of one that isn't. Two that
// are go by their play, and two that aren't by their ratios. A tie goes to the smaller shrink.
pub spec fn Contender.keeps_up(self, other: Contender, rating: Rating) -> Bool {
  (mine, theirs) = (@candidate, other.candidate)
  wins_a_tie = mine.profile.change.shrink <= theirs.profile.change.shrink
  if @peaks.are_within(rating) != other.peaks.are_within(rating) {
    @peaks.are_within(rating)
  } else if @peaks.are_within(rating) {
    mine.play < theirs.play or (mine.play == theirs.play and wins_a_tie)
  } else {
    (ratio, other_ratio) = (rating.ratio(@peaks), rating.ratio(other.peaks))
    ratio < other_ratio or (ratio == other_ratio and wins_a_tie)
  }
}

// It keeps up with the rival at the rival's worst. If that's within the limits, it wins on play.
pub spec fn Contender.leads(self, rival: Candidate, mesh: Mesh, rating: Rating) -> Bool {
  opaque
  (every peaks: Peaks {
    if are_worst(peaks, mesh, rival.profile, rating) {
      @keeps_up(Contender { candidate: rival, peaks }, rating)
    }
  })
    and if never_exceeds(mesh, rival.profile, rating) {
      @keeps_up(Contender { candidate: rival }, rating)
    }
}

pub spec fn leads_all(leader: Contender?, mesh: Mesh, grid: Grid, rating: Rating) -> Bool {
  every shrink in 0..=grid.steps {
    if outcome(mesh, grid, shrink) is some(rival) {
      leader is some(best) and best.leads(rival, mesh, rating)
    }
  }
}

// It's what some shrink's trial finds, with its worst peaks.
pub spec fn Contender.is_measured(self, mesh: Mesh, grid: Grid, rating: Rating) -> Bool {
  @candidate.is_an_outcome(mesh, grid) and are_worst(@peaks, mesh, @candidate.profile, rating)
}

// Returns the first in rank, with its worst peaks. It's none if no shrink runs.
pub fn choose(mesh: Mesh, grid: Grid, rating: Rating) -> Contender? {
  claim if result is some(best) { best.is_measured(mesh, grid, rating) }
  claim leads_all(result, mesh, grid, rating)

  outcomes = parallel.filled_by(grid.steps + 1, steps => outcome(mesh, grid, steps))
  first = first_among(outcomes, mesh, rating)
  proof leads_every_outcome(first, outcomes, mesh, grid, rating)
  first
}

fn first_among(outcomes: [Candidate?], mesh: Mesh, rating: Rating) -> Contender? {
  claim if result is some(best) { best.is_among(outcomes, mesh, rating) }
  claim every found in outcomes { accounts_for(none, result, found, mesh, rating) }

  // There's a place for each shrink, which is emptied once it's measured or ruled out.
  var open = outcomes.map(found => found.map(candidate => Contender { candidate }))
  var leader: Contender? = none
  loop {
    invariant if leader is some(best) { best.is_among(outcomes, mesh, rating) }

    // Each shrink that runs is either still open, or is known not to beat the leader.
    invariant account_for(open, leader, outcomes, mesh, rating)

    (at, candidate) = most_promising(open, rating) else return leader
    worst = Worst.of(mesh, candidate.profile, rating)
    tried = Contender { candidate, peaks: worst.peaks }
    best = if leader is some(held) and held.beats(tried, rating) { held } else { tried }
    proof trial_settles(open, at, leader, tried, best, outcomes, mesh, rating)
    open[at] = none
    spec waiting = open
    open = hold_all_to(worst.hardest, open, best, mesh, rating)
    proof still_accounted_for(open, waiting, best, outcomes, mesh, rating)
    leader = best
  }
}

fn most_promising(open: [Contender?], rating: Rating) -> (Int, Candidate)? {
  claim if result is none {
    every place in open { place is none }
  }

  claim if result is some((at, candidate)) {
    0 <= at < open.size and open[at] is some(each) and identical(each.candidate, candidate)
  }

  var first: (Int, Contender)? = none
  for at, place in open {
    each = place else continue
    if first is some((_, held)) and held.beats(each, rating) { continue }
    first = (at, each)
  }

  first.map(((at, each)) => (at, each.candidate))
}

fn hold_all_to(
  site: Site,
  open: [Contender?],
  leader: Contender,
  mesh: Mesh,
  rating: Rating,
) -> List<Contender?> {
  proved require any each in sites_of(mesh) { identical(each, site) }
  claim all_follow(result, open, leader, mesh, rating)

  parallel.filled_by(open.size, i => hold_to(site, open[i], leader, mesh, rating))
}

// Adds a contender's peaks at this site. Returns none if it can't beat the leader.
fn hold_to(
  site: Site,
  place: Contender?,
  leader: Contender,
  mesh: Mesh,
  rating: Rating,
) -> Contender? {
  proved require any each in sites_of(mesh) { identical(each, site) }
  claim follows(result, place, leader, mesh, rating)

  contender = try place
  proof if contender.is_floor(mesh, rating) { floor_is_first(contender, leader, mesh, rating) }
  if not contender.beats(leader, rating) { return none }

  found = peaks_at(site, mesh, contender.candidate.profile, rating)
  held = Contender { ..contender, peaks: contender.peaks.with_those_of(found) }
  proof if held.is_floor(mesh, rating) { floor_is_first(held, leader, mesh, rating) }
  if held.beats(leader, rating) { held } else { none }
}
