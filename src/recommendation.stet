// Settles on the profile to save. Below nine places, its file has to be within the limits too.
part proofs/recommendation

import parallel
import ./between { stays_clear }
import ./binding { never_binds }
import ./decimals { FewerPlaces, TooFewPlaces }
import ./design { Design, Millimeters }
import ./grid { Grid }
import ./mesh { AngleCount, Mesh, max_angles }
import ./outline { Outline }
import ./prospect { shortcuts_hold }
import ./rating { Rating }
import ./rounding { Rounded }
import ./search { Search, has_least_play }
import ./trial { Candidate, Fault, keeps_up, outcome }
import ./worst { Site, Worst, never_exceeds, peaks_at, sites_of }
import ./written { Written, keeps_the_limits }

pub type Recommendation {
  pub readonly search: Search,     // Its best is the recommended profile.
  pub readonly written: Written?,  // This is none if nothing is rounded.

  // These shrinks are within the limits, and come before the best, but their files aren't.
  pub readonly passed_over: List<Millimeters> = [],
}
  claim if @written is some(file) {
    identical(file.rounded.outline.profile, @search.best.profile)
      and identical(file.rounded.mesh, @search.mesh)
      and @search.best.play <= file.play
  }

// Neither the profile nor its file binds or exceeds a limit, and the file has these places.
spec fn Recommendation.is_sound(self, rating: Rating, decimals: FewerPlaces?) -> Bool {
  (mesh, best) = (@search.mesh, @search.best)
  best.is_an_outcome(mesh, @search.grid)
    and stays_clear(mesh, best.profile)
    and never_exceeds(mesh, best.profile, rating)
    and if @written is some(file) {
      file.rounded.decimals == decimals and keeps_the_limits(file.rounded, rating)
    } else {
      decimals is none
    }
}

// Searches at this many shaft angles, and then at more for as long as it comes to a shrink that
// binds between them.
pub fn Recommendation.of(
  design: Design,
  angles: AngleCount,
  grid: Grid,
  rating: Rating,
  decimals: FewerPlaces?,
) -> Recommendation {
  claim if succeeds {
    (mesh, search) = (result.search.mesh, result.search)
    mesh.design == design and mesh.shaft.angles() >= angles and search.grid == grid
  }

  claim if succeeds { result.is_sound(rating, decimals) }

  // A shrink with less play is left out only if its profile or its file exceeds a limit.
  claim if succeeds and shortcuts_hold(result.search.mesh, grid) {
    comes_first(result.search.best, result.search.mesh, grid, rating, decimals)
  }

  // Unless it's for too few places, it fails only if it comes to a pass in which no shrink runs
  // within the limits, or if even the winner at the most angles binds between them.
  claim if fails TooFewPlaces(refusal) { decimals == refusal.decimals }
  claim if fails and not fails TooFewPlaces(_) {
    any last: Int { gives_up_at(last, design, angles, grid, rating, decimals) }
  }

  var count = angles
  spec var pass = 0
  loop {
    invariant 0 <= pass < count, count == angles_in(pass, angles), count >= angles

    // Every earlier pass had a winner that binds between its angles.
    invariant comes_to(pass, design, angles, grid, rating, decimals)

    mesh = Mesh.new(design, count)
    proof next_pass(pass, design, angles, count, grid, rating, decimals)
    proof ends_of_a_pass(mesh, design, count, grid, rating, decimals)
    if Recommendation.on(mesh, grid, rating, decimals) is some(found) { return found }
    if count == max_angles { fail Fault.binds }
    count = min(4 * count, max_angles)
    spec pass += 1
  }
}

// Makes one pass, at this mesh's angles. Returns none if it comes to a shrink that binds between
// them.
fn Recommendation.on(
  mesh: Mesh,
  grid: Grid,
  rating: Rating,
  decimals: FewerPlaces?,
) -> Recommendation? {
  claim if succeeds and result is some(found) {
    identical(found.search.mesh, mesh)
      and found.search.grid == grid
      and found.is_sound(rating, decimals)
      and if shortcuts_hold(mesh, grid) {
        comes_first(found.search.best, mesh, grid, rating, decimals)
      }
  }

  claim if succeeds and result is none { winner_binds_on(mesh, grid, rating, decimals) }
  claim if fails TooFewPlaces(refusal) { decimals == refusal.decimals }
  claim if fails and not fails TooFewPlaces(_) and shortcuts_hold(mesh, grid) {
    has_least_play(none, mesh, grid, rating)
  }

  search = Search.run(mesh, grid).within(rating)
  if not stays_clear(mesh, search.best.profile) { return none }
  places = decimals else return Recommendation { search, written: none }
  first_to_hold(search, rating, places)
}

// Takes the shrinks that are within the limits in order of their play, until one's file is too.
// Returns none if it comes to one that binds between the tested angles.
fn first_to_hold(search: Search, rating: Rating, decimals: FewerPlaces) -> Recommendation? {
  proved require search.best.is_an_outcome(search.mesh, search.grid)
  claim if succeeds and result is some(found) {
    identical(found.search.mesh, search.mesh)
      and found.search.grid == search.grid
      and found.is_sound(rating, decimals)
      and (identical(found.search.best, search.best)
        or comes_first(found.search.best, search.mesh, search.grid, rating, decimals))
  }

  claim if fails TooFewPlaces(refusal) and refusal.harm == :all_over {
    comes_first(none, search.mesh, search.grid, rating, decimals)
  }

  // The winner usually holds, and then no other shrink has to be tried.
  (mesh, grid) = (search.mesh, search.grid)
  if judge(search.best, mesh, rating, decimals) is :holds(written) {
    return Recommendation { search, written }
  }

  // There's a place for each shrink, which is emptied once it's ruled out.
  var open = parallel.filled_by(grid.steps + 1, steps => outcome(mesh, grid, steps))
  var passed_over = List<Millimeters>()
  loop {
    invariant open.size == grid.steps + 1
    invariant every steps, place in open {
      is_kept_or_out(place, outcome(mesh, grid, steps), mesh, rating, decimals)
    }

    (at, candidate) = least_play(open) else fail TooFewPlaces { decimals, harm: :all_over }
    match judge(candidate, mesh, rating, decimals) {
      :holds(written) => {
        return Recommendation { search: search.with_best(candidate), written, passed_over }
      }
      :binds_between => return none
      :over_when_rounded => passed_over.push(candidate.profile.change.shrink)

      // The site that's hardest on one shrink rules out most of the others that are over.
      :over(site) => {
        open = parallel.filled_by(open.size, i => unless_over_at(site, open[i], mesh, rating))
      }
    }

    open[at] = none
  }
}

fn least_play(open: [Candidate?]) -> (Int, Candidate)? {
  claim if result is none {
    every place in open { place is none }
  }

  claim if result is some((at, candidate)) {
    0 <= at < open.size
      and identical(open[at], some(candidate))
      and every place in open { keeps_up(candidate, place) }
  }

  var least: (Int, Candidate)? = none
  for at, place in open {
    candidate = place else continue
    if least is some((_, held)) and held.rank() <= candidate.rank() { continue }
    least = (at, candidate)
  }

  least
}

fn unless_over_at(site: Site, place: Candidate?, mesh: Mesh, rating: Rating) -> Candidate? {
  proved require any each in sites_of(mesh) { identical(each, site) }
  claim identical(result, place)
    or (result is none and place is some(rival) and not never_exceeds(mesh, rival.profile, rating))

  candidate = try place
  if rating.allows(peaks_at(site, mesh, candidate.profile, rating)) { place } else { none }
}

// What comes of a shrink that runs. One that's over has the site that's hardest on its profile.
type Verdict = over(Site) | binds_between | over_when_rounded | holds(Written)

// Fails if the rounding is too coarse, or else if it slips.
fn judge(candidate: Candidate, mesh: Mesh, rating: Rating, decimals: FewerPlaces) -> Verdict {
  claim if succeeds {
    match result {
      :over(site) => {
        not never_exceeds(mesh, candidate.profile, rating)
          and any each in sites_of(mesh) { identical(each, site) }
      }
      :binds_between => not stays_clear(mesh, candidate.profile)
      :over_when_rounded => is_over_when_rounded(candidate, mesh, rating, decimals)
      :holds(file) => {
        is_rounding_of(file.rounded, candidate, mesh, decimals)
          and stays_clear(mesh, candidate.profile)
          and never_exceeds(mesh, candidate.profile, rating)
          and keeps_the_limits(file.rounded, rating)
          and candidate.play <= file.play
      }
    }
  }

  profile = candidate.profile
  exact = if rating.needs_peaks() { some(Worst.of(mesh, profile, rating)) } else { none }
  if exact is some(worst) and not rating.allows(worst.peaks) { return :over(worst.hardest) }
  if not stays_clear(mesh, profile) { return :binds_between }

  rounded = Rounded.of(mesh, Outline.of(profile), decimals)
  :holds(Written.of(rounded, candidate.play, exact, rating) else return :over_when_rounded)
}

spec fn is_rounding_of(
  rounded: Rounded,
  candidate: Candidate,
  mesh: Mesh,
  decimals: FewerPlaces?,
) -> Bool {
  identical(rounded.outline.profile, candidate.profile)
    and identical(rounded.mesh, mesh)
    and rounded.decimals == decimals
}

spec fn is_over_when_rounded(
  candidate: Candidate,
  mesh: Mesh,
  rating: Rating,
  decimals: FewerPlaces?,
) -> Bool {
  any rounded: Rounded {
    is_rounding_of(rounded, candidate, mesh, decimals) and not keeps_the_limits(rounded, rating)
  }
}

// Its profile or its file exceeds a limit.
spec fn is_out(candidate: Candidate, mesh: Mesh, rating: Rating, decimals: FewerPlaces?) -> Bool {
  not never_exceeds(mesh, candidate.profile, rating)
    or is_over_when_rounded(candidate, mesh, rating, decimals)
}

spec fn is_kept_or_out(
  place: Candidate?,
  found: Candidate?,
  mesh: Mesh,
  rating: Rating,
  decimals: FewerPlaces?,
) -> Bool {
  identical(place, found)
    or (place is none and found is some(rival) and is_out(rival, mesh, rating, decimals))
}

// The leader keeps up with every shrink that runs and isn't out. If it's none, they all are.
spec fn comes_first(
  leader: Candidate?,
  mesh: Mesh,
  grid: Grid,
  rating: Rating,
  decimals: FewerPlaces?,
) -> Bool {
  every steps in 0..=grid.steps {
    if outcome(mesh, grid, steps) is some(rival) {
      keeps_up(leader, rival) or is_out(rival, mesh, rating, decimals)
    }
  }
}

spec fn gives_up_at(
  last: Int,
  design: Design,
  angles: AngleCount,
  grid: Grid,
  rating: Rating,
  decimals: FewerPlaces?,
) -> Bool {
  count = angles_in(last, angles)
  comes_to(last, design, angles, grid, rating, decimals)
    and (has_no_winner(design, count, grid, rating)
      or (count == 1_000_000 and winner_binds(design, count, grid, rating, decimals)))
}

spec fn comes_to(
  pass: Int,
  design: Design,
  angles: AngleCount,
  grid: Grid,
  rating: Rating,
  decimals: FewerPlaces?,
) -> Bool {
  pass >= 0 and every earlier in 0..pass {
    winner_binds(design, angles_in(earlier, angles), grid, rating, decimals)
  }
}

// Passes count from 0, and each has four times the angles of the last.
spec fn angles_in(pass: Int, first: AngleCount) -> AngleCount {
  if pass <= 0 { first } else { min(4 * angles_in(pass - 1, first), 1_000_000) }
}

// No shrink runs within the limits.
spec fn has_no_winner(design: Design, count: AngleCount, grid: Grid, rating: Rating) -> Bool {
  opaque
  any mesh: Mesh {
    mesh.is_for(design, count)
      and if shortcuts_hold(mesh, grid) { has_least_play(none, mesh, grid, rating) }
  }
}

spec fn winner_binds(
  design: Design,
  count: AngleCount,
  grid: Grid,
  rating: Rating,
  decimals: FewerPlaces?,
) -> Bool {
  opaque
  any mesh: Mesh {
    mesh.is_for(design, count) and winner_binds_on(mesh, grid, rating, decimals)
  }
}

// The shrink that comes first is within the limits, and binds only between the tested angles.
spec fn winner_binds_on(mesh: Mesh, grid: Grid, rating: Rating, decimals: FewerPlaces?) -> Bool {
  opaque
  any best: Candidate {
    best.is_an_outcome(mesh, grid)
      and never_exceeds(mesh, best.profile, rating)
      and never_binds(mesh.design, mesh.shaft, best.profile)
      and not stays_clear(mesh, best.profile)
      and if shortcuts_hold(mesh, grid) { comes_first(best, mesh, grid, rating, decimals) }
  }
}
