// Chooses among the shrinks when the one with the least play exceeds a limit.
//
// Measuring a profile at every site is slow. But its peaks at any one site are a floor under its
// worst, and the site that's hardest on one shrink is hard on the others too. So this measures the
// most promising shrink in full, holds the rest to its hardest site, and drops those that can no
// longer beat it.
import parallel
import ./design { Millimeters }
import ./mesh { Mesh }
import ./rating { Peaks, Rating }
import ./search { Candidate, Grid, outcome }
import ./worst { Site, Worst, peaks_at }

// A profile that runs, with the greatest load and stress that it's been found to have.
pub data Contender { candidate: Candidate, peaks: Peaks = Peaks {} }

// Those that are within the limits come first, by their play. The rest go by how close they are.
// Finding greater peaks can only move a contender back.
fn Contender.rank(self, rating: Rating) -> (Bool, F64, Millimeters) {
  shrink = @candidate.profile.change.shrink
  if rating.allows(@peaks) { return (false, @candidate.play, shrink) }
  (true, rating.ratio(@peaks), shrink)
}

fn Contender.beats(self, other: Contender, rating: Rating) -> Bool {
  @rank(rating) < other.rank(rating)
}

// Returns the first in rank, with its worst peaks. It's none if no shrink runs.
pub fn choose(mesh: Mesh, grid: Grid, rating: Rating) -> Contender? {
  // There's a place for each shrink, which is emptied once it's measured or ruled out.
  var open = parallel.filled_by(grid.steps + 1, steps => {
    outcome(mesh, grid, steps).map(candidate => Contender { candidate })
  })

  var leader: Contender? = none
  loop {
    (at, candidate) = most_promising(open, rating) else return leader
    open[at] = none
    worst = Worst.of(mesh, candidate.profile, rating)
    measured = Contender { candidate, peaks: worst.peaks }
    best = if leader is some(held) and held.beats(measured, rating) { held } else { measured }
    open = parallel.map(open, place => hold_to(worst.hardest, try place, best, mesh, rating))
    leader = best
  }
}

fn most_promising(open: [Contender?], rating: Rating) -> (Int, Candidate)? {
  var first: (Int, Contender)? = none
  for at, place in open {
    each = place else continue
    if first is some((_, held)) and held.beats(each, rating) { continue }
    first = (at, each)
  }

  first.map(((at, each)) => (at, each.candidate))
}

// Adds the contender's peaks at this site. Returns none if it can't beat the leader.
fn hold_to(
  site: Site,
  contender: Contender,
  leader: Contender,
  mesh: Mesh,
  rating: Rating,
) -> Contender? {
  if not contender.beats(leader, rating) { return none }
  found = peaks_at(site, mesh, contender.candidate.profile, rating)
  held = Contender { ..contender, peaks: contender.peaks.with_those_of(found) }
  if held.beats(leader, rating) { held } else { none }
}
