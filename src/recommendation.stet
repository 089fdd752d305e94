// Settles on the profile to save. Below nine places, its file has to be within the limits too.
import parallel
import ./between { stays_clear }
import ./decimals { FewerPlaces, TooFewPlaces }
import ./design { Design, Millimeters }
import ./grid { Grid }
import ./mesh { AngleCount, Mesh, max_angles }
import ./outline { Outline }
import ./prospect { shortcuts_hold }
import ./rating { Rating }
import ./rounding { Rounded }
import ./search { Search, has_least_play }
import ./trial { Candidate, Fault, keeps_up, outcome }
import ./worst { Site, Worst, never_exceeds, peaks_at, sites_of }
import ./written { Written, keeps_the_limits }

pub type Recommendation {
  pub readonly search: Search,     // Its best is the recommended profile.
  pub readonly written: Written?,  // This is none if nothing is rounded.

  // These shrinks are within the limits, and come before the best, but their files aren't.
  pub readonly passed_over: List<Millimeters> = [],
}
  claim if @written is some(file) {
    identical(file.rounded.outline.profile, @search.best.profile)
      and identical(file.rounded.mesh, @search.mesh)
      and @search.best.play <= file.play
  }

// Neither the profile nor its file binds or exceeds a limit, and the file has these places.
spec fn Recommendation.is_sound(self, rating: Rating, decimals: FewerPlaces?) -> Bool {
  (mesh, best) = (@search.mesh, @search.best)
  best.is_an_outcome(mesh, @search.grid)
    and stays_clear(mesh, best.profile)
    and never_exceeds(mesh, best.profile, rating)
    and if @written is some(file) {
      file.rounded.decimals == decimals and keeps_the_limits(file.rounded, rating)
    } else {
      decimals is none
    }
}

// As a search does, this starts again at more angles if it comes to a shrink that binds between
// them.
pub fn Recommendation.of(
  design: Design,
  angles: AngleCount,
  grid: Grid,
  rating: Rating,
  decimals: FewerPlaces?,
) -> Recommendation {
  claim if succeeds {
    (mesh, search) = (result.search.mesh, result.search)
    mesh.design == design and mesh.shaft.angles() >= angles and search.grid == grid
  }

  claim if succeeds { result.is_sound(rating, decimals) }

  // A shrink with less play is left out only if its profile or its file exceeds a limit.
  claim if succeeds and shortcuts_hold(result.search.mesh, grid) {
    comes_first(result.search.best, result.search.mesh, grid, rating, decimals)
  }

  // At nine places, the answer is that of one search for what was asked.
  claim before Search.of(sizes, count, steps, limits) {
    sizes == design
      and steps == grid
      and identical(limits, rating)
      and (count == angles or decimals is not none)
  }

  claim if succeeds and decimals is none {
    any Search.of returned found { identical(found, result.search) }
  }

  var count = angles
  loop {
    invariant count >= angles, count == angles or decimals is not none

    search = Search.of(design, count, grid, rating)
    proof unfold has_least_play(search.best, search.mesh, search.grid, rating)
    places = decimals else return Recommendation { search, written: none }
    if first_to_hold(search, rating, places) is some(found) { return found }
    if count == max_angles { fail Fault.binds }
    count = min(4 * count, max_angles)
  }
}

// Takes the shrinks that are within the limits in order of their play, until one's file is too.
// Returns none if it comes to one that binds between the tested angles.
fn first_to_hold(search: Search, rating: Rating, decimals: FewerPlaces) -> Recommendation? {
  proved require search.best.is_an_outcome(search.mesh, search.grid)
  claim if succeeds and result is some(found) {
    identical(found.search.mesh, search.mesh)
      and found.search.grid == search.grid
      and found.is_sound(rating, decimals)
      and (identical(found.search.best, search.best)
        or comes_first(found.search.best, search.mesh, search.grid, rating, decimals))
  }

  claim if fails TooFewPlaces(refusal) and refusal.harm == :all_over {
    comes_first(none, search.mesh, search.grid, rating, decimals)
  }

  // The winner usually holds, and then no other shrink has to be tried.
  (mesh, grid) = (search.mesh, search.grid)
  if judge(search.best, mesh, rating, decimals) is :holds(written) {
    return Recommendation { search, written }
  }

  // There's a place for each shrink, which is emptied once it's ruled out.
  var open = parallel.filled_by(grid.steps + 1, steps => outcome(mesh, grid, steps))
  var passed_over = List<Millimeters>()
  loop {
    invariant open.size == grid.steps + 1
    invariant every steps, place in open {
      is_kept_or_out(place, outcome(mesh, grid, steps), mesh, rating, decimals)
    }

    (at, candidate) = least_play(open) else fail TooFewPlaces { decimals, harm: :all_over }
    match judge(candidate, mesh, rating, decimals) {
      :holds(written) => {
        return Recommendation { search: search.with_best(candidate), written, passed_over }
      }
      :binds_between => return none
      :over_when_rounded => passed_over.push(candidate.profile.change.shrink)

      // The site that's hardest on one shrink rules out most of the others that are over.
      :over(site) => {
        open = parallel.filled_by(open.size, i => unless_over_at(site, open[i], mesh, rating))
      }
    }

    open[at] = none
  }
}

fn least_play(open: [Candidate?]) -> (Int, Candidate)? {
  claim if result is none {
    every place in open { place is none }
  }

  claim if result is some((at, candidate)) {
    0 <= at < open.size
      and identical(open[at], some(candidate))
      and every place in open { keeps_up(candidate, place) }
  }

  var least: (Int, Candidate)? = none
  for at, place in open {
    candidate = place else continue
    if least is some((_, held)) and held.rank() <= candidate.rank() { continue }
    least = (at, candidate)
  }

  least
}

fn unless_over_at(site: Site, place: Candidate?, mesh: Mesh, rating: Rating) -> Candidate? {
  proved require any each in sites_of(mesh) { identical(each, site) }
  claim identical(result, place)
    or (result is none and place is some(rival) and not never_exceeds(mesh, rival.profile, rating))

  candidate = try place
  if rating.allows(peaks_at(site, mesh, candidate.profile, rating)) { place } else { none }
}

// What comes of a shrink that runs. One that's over has the site that's hardest on its profile.
type Verdict = over(Site) | binds_between | over_when_rounded | holds(Written)

// Fails if the rounding is too coarse, or else if it slips.
fn judge(candidate: Candidate, mesh: Mesh, rating: Rating, decimals: FewerPlaces) -> Verdict {
  claim if succeeds {
    match result {
      :over(site) => {
        not never_exceeds(mesh, candidate.profile, rating)
          and any each in sites_of(mesh) { identical(each, site) }
      }
      :binds_between => not stays_clear(mesh, candidate.profile)
      :over_when_rounded => is_over_when_rounded(candidate, mesh, rating, decimals)
      :holds(file) => {
        is_rounding_of(file.rounded, candidate, mesh, decimals)
          and stays_clear(mesh, candidate.profile)
          and never_exceeds(mesh, candidate.profile, rating)
          and keeps_the_limits(file.rounded, rating)
          and candidate.play <= file.play
      }
    }
  }

  profile = candidate.profile
  exact = if rating.needs_peaks() { some(Worst.of(mesh, profile, rating)) } else { none }
  if exact is some(worst) and not rating.allows(worst.peaks) { return :over(worst.hardest) }
  if not stays_clear(mesh, profile) { return :binds_between }

  rounded = Rounded.of(mesh, Outline.of(profile), decimals)
  :holds(Written.of(rounded, candidate.play, exact, rating) else return :over_when_rounded)
}

spec fn is_rounding_of(
  rounded: Rounded,
  candidate: Candidate,
  mesh: Mesh,
  decimals: FewerPlaces?,
) -> Bool {
  identical(rounded.outline.profile, candidate.profile)
    and identical(rounded.mesh, mesh)
    and rounded.decimals == decimals
}

spec fn is_over_when_rounded(
  candidate: Candidate,
  mesh: Mesh,
  rating: Rating,
  decimals: FewerPlaces?,
) -> Bool {
  any rounded: Rounded {
    is_rounding_of(rounded, candidate, mesh, decimals) and not keeps_the_limits(rounded, rating)
  }
}

// Its profile or its file exceeds a limit.
spec fn is_out(candidate: Candidate, mesh: Mesh, rating: Rating, decimals: FewerPlaces?) -> Bool {
  not never_exceeds(mesh, candidate.profile, rating)
    or is_over_when_rounded(candidate, mesh, rating, decimals)
}

spec fn is_kept_or_out(
  place: Candidate?,
  found: Candidate?,
  mesh: Mesh,
  rating: Rating,
  decimals: FewerPlaces?,
) -> Bool {
  identical(place, found)
    or (place is none and found is some(rival) and is_out(rival, mesh, rating, decimals))
}

// The leader keeps up with every shrink that runs and isn't out. If it's none, they all are.
spec fn comes_first(
  leader: Candidate?,
  mesh: Mesh,
  grid: Grid,
  rating: Rating,
  decimals: FewerPlaces?,
) -> Bool {
  every steps in 0..=grid.steps {
    if outcome(mesh, grid, steps) is some(rival) {
      keeps_up(leader, rival) or is_out(rival, mesh, rating, decimals)
    }
  }
}
