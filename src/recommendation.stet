// Settles on the profile to save. Below nine places, its file has to be within the limits too.
part proofs/recommendation

import ./between { stays_clear }
import ./binding { never_binds }
import ./choice { Choice }
import ./decimals { FewerPlaces, TooFewPlaces }
import ./design { Design, Millimeters }
import ./grid { Grid }
import ./mesh { AngleCount, Mesh, max_angles }
import ./outline { Outline }
import ./prospect { shortcuts_hold }
import ./rating { Rating }
import ./rounding { Rounded }
import ./shortlist { Shortlist, has_least_play }
import ./trial { Candidate, Fault, keeps_up, outcome }
import ./worst { Worst, never_exceeds }
import ./written { Written, keeps_the_limits }

pub type Recommendation {
  pub readonly choice: Choice,
  pub readonly written: Written?,  // This is none if nothing is rounded.

  // These shrinks are within the limits, and come before the best, but their files aren't.
  pub readonly passed_over: List<Millimeters> = [],
}
  claim if @written is some(file) {
    identical(file.rounded.outline.profile, @choice.best.profile)
      and identical(file.rounded.mesh, @choice.mesh)
      and @choice.best.play <= file.play
  }

// Neither the profile nor its file binds or exceeds a limit, and the file has these places.
spec fn Recommendation.is_sound(self, rating: Rating, decimals: FewerPlaces?) -> Bool {
  (mesh, best) = (@choice.mesh, @choice.best)
  best.is_an_outcome(mesh, @choice.grid)
    and stays_clear(mesh, best.profile)
    and never_exceeds(mesh, best.profile, rating)
    and if @written is some(file) {
      file.rounded.decimals == decimals and keeps_the_limits(file.rounded, rating)
    } else {
      decimals is none
    }
}

// Searches at this many shaft angles, and then at more for as long as it comes to a shrink that
// binds between them.
pub fn Recommendation.of(
  design: Design,
  angles: AngleCount,
  grid: Grid,
  rating: Rating,
  decimals: FewerPlaces?,
) -> Recommendation {
  claim if succeeds {
    (mesh, choice) = (result.choice.mesh, result.choice)
    mesh.design == design and mesh.shaft.angles() >= angles and choice.grid == grid
  }

  claim if succeeds { result.is_sound(rating, decimals) }

  // A shrink with less play is left out only if its profile or its file exceeds a limit.
  claim if succeeds and shortcuts_hold(result.choice.mesh, grid) {
    comes_first(result.choice.best, result.choice.mesh, grid, rating, decimals)
  }

  // Unless it's for too few places, it fails only if it comes to a pass in which no shrink runs
  // within the limits, or if even the winner at the most angles binds between them.
  claim if fails TooFewPlaces(refusal) { decimals == refusal.decimals }
  claim if fails and not fails TooFewPlaces(_) {
    any last: Int { gives_up_at(last, design, angles, grid, rating, decimals) }
  }

  var count = angles
  spec var pass = 0
  loop {
    invariant 0 <= pass < count, count == angles_in(pass, angles), count >= angles

    // Every earlier pass had a winner that binds between its angles.
    invariant comes_to(pass, design, angles, grid, rating, decimals)

    mesh = Mesh.new(design, count)
    proof next_pass(pass, design, angles, count, grid, rating, decimals)
    proof ends_of_a_pass(mesh, design, count, grid, rating, decimals)
    if Recommendation.on(mesh, grid, rating, decimals) is some(found) {
      proof keeps_its_place(found.choice, mesh, grid, rating, decimals)
      return found
    }

    if count == max_angles { fail Fault.binds }
    count = min(4 * count, max_angles)
    spec pass += 1
  }
}

// Makes one pass, at this mesh's angles. Returns none if it comes to a shrink that binds between
// them.
fn Recommendation.on(
  mesh: Mesh,
  grid: Grid,
  rating: Rating,
  decimals: FewerPlaces?,
) -> Recommendation? {
  claim if succeeds and result is some(found) {
    identical(found.choice.mesh, mesh)
      and found.choice.grid == grid
      and found.is_sound(rating, decimals)
      and if shortcuts_hold(mesh, grid) {
        comes_first(found.choice.best, mesh, grid, rating, decimals)
      }
  }

  claim if succeeds and result is none { winner_binds_on(mesh, grid, rating, decimals) }
  claim if fails TooFewPlaces(refusal) { decimals == refusal.decimals }
  claim if fails TooFewPlaces(refusal) and refusal.harm == :all_over {
    comes_first(none, mesh, grid, rating, decimals)
  }

  claim if fails and not fails TooFewPlaces(_) and shortcuts_hold(mesh, grid) {
    has_least_play(none, [], mesh, grid, rating)
  }

  var shortlist = Shortlist.of(mesh, grid, rating)
  loop {
    invariant shortlist.is_sound(mesh, grid, rating)
    invariant if shortcuts_hold(mesh, grid) {
      has_least_play(shortlist.first, shortlist.passed_over, mesh, grid, rating)
    }

    // A shrink is passed over only if its file exceeds a limit.
    invariant are_over_when_rounded(shortlist.passed_over, mesh, grid, rating, decimals)

    choice = Choice.checked(mesh, grid, shortlist.first)
    proof least_of_the_rest(choice.best, shortlist.passed_over, mesh, grid, rating, decimals)
    proof binds_here(choice.best, mesh, grid, rating, decimals)
    if not stays_clear(mesh, choice.best.profile) { return none }
    places = decimals else return Recommendation { choice, written: none }
    if file_for(choice.best, shortlist.worst, mesh, rating, places) is some(written) {
      return Recommendation { choice, written, passed_over: shortlist.passed_over }
    }

    spec passed = shortlist.passed_over + [shortlist.first.profile.change.shrink]
    proof least_of_the_rest(none, passed, mesh, grid, rating, decimals)
    shortlist = shortlist.rest(mesh, grid, rating)
      else fail TooFewPlaces { decimals: places, harm: :all_over }
  }
}

// Rounds the outline and measures it. Returns none if it exceeds a limit, and fails if the rounding
// is too coarse or slips. `measured` is the profile's worst, if that's already known.
fn file_for(
  candidate: Candidate,
  measured: Worst?,
  mesh: Mesh,
  rating: Rating,
  decimals: FewerPlaces,
) -> Written? {
  claim if succeeds and result is some(file) {
    is_rounding_of(file.rounded, candidate, mesh, decimals)
      and keeps_the_limits(file.rounded, rating)
      and candidate.play <= file.play
  }

  claim if succeeds and result is none { is_over_when_rounded(candidate, mesh, rating, decimals) }
  claim if fails TooFewPlaces(refusal) {
    refusal.decimals == decimals and refusal.harm != :all_over
  }

  profile = candidate.profile
  rounded = Rounded.of(mesh, Outline.of(profile), decimals)
  if not rating.needs_peaks() { return Written.of(rounded, candidate.play, none, rating) }
  Written.of(rounded, candidate.play, some(measured else Worst.of(mesh, profile, rating)), rating)
}

spec fn is_rounding_of(
  rounded: Rounded,
  candidate: Candidate,
  mesh: Mesh,
  decimals: FewerPlaces?,
) -> Bool {
  identical(rounded.outline.profile, candidate.profile)
    and identical(rounded.mesh, mesh)
    and rounded.decimals == decimals
}

spec fn is_over_when_rounded(
  candidate: Candidate,
  mesh: Mesh,
  rating: Rating,
  decimals: FewerPlaces?,
) -> Bool {
  opaque
  any rounded: Rounded {
    is_rounding_of(rounded, candidate, mesh, decimals) and not keeps_the_limits(rounded, rating)
  }
}

// Its profile or its file exceeds a limit.
spec fn is_out(candidate: Candidate, mesh: Mesh, rating: Rating, decimals: FewerPlaces?) -> Bool {
  not never_exceeds(mesh, candidate.profile, rating)
    or is_over_when_rounded(candidate, mesh, rating, decimals)
}

// The leader keeps up with every shrink that runs and isn't out. If it's none, they all are.
spec fn comes_first(
  leader: Candidate?,
  mesh: Mesh,
  grid: Grid,
  rating: Rating,
  decimals: FewerPlaces?,
) -> Bool {
  opaque
  every steps in 0..=grid.steps {
    if outcome(mesh, grid, steps) is some(rival) {
      keeps_up(leader, rival) or is_out(rival, mesh, rating, decimals)
    }
  }
}

spec fn gives_up_at(
  last: Int,
  design: Design,
  angles: AngleCount,
  grid: Grid,
  rating: Rating,
  decimals: FewerPlaces?,
) -> Bool {
  count = angles_in(last, angles)
  comes_to(last, design, angles, grid, rating, decimals)
    and (has_no_winner(design, count, grid, rating)
      or (count == 1_000_000 and winner_binds(design, count, grid, rating, decimals)))
}

spec fn comes_to(
  pass: Int,
  design: Design,
  angles: AngleCount,
  grid: Grid,
  rating: Rating,
  decimals: FewerPlaces?,
) -> Bool {
  pass >= 0 and every earlier in 0..pass {
    winner_binds(design, angles_in(earlier, angles), grid, rating, decimals)
  }
}

// Passes count from 0, and each has four times the angles of the last.
spec fn angles_in(pass: Int, first: AngleCount) -> AngleCount {
  if pass <= 0 { first } else { min(4 * angles_in(pass - 1, first), 1_000_000) }
}

// No shrink runs within the limits.
spec fn has_no_winner(design: Design, count: AngleCount, grid: Grid, rating: Rating) -> Bool {
  opaque
  any mesh: Mesh {
    mesh.is_for(design, count)
      and if shortcuts_hold(mesh, grid) { has_least_play(none, [], mesh, grid, rating) }
  }
}

spec fn winner_binds(
  design: Design,
  count: AngleCount,
  grid: Grid,
  rating: Rating,
  decimals: FewerPlaces?,
) -> Bool {
  opaque
  any mesh: Mesh {
    mesh.is_for(design, count) and winner_binds_on(mesh, grid, rating, decimals)
  }
}

// The winner binds between the tested angles.
spec fn winner_binds_on(mesh: Mesh, grid: Grid, rating: Rating, decimals: FewerPlaces?) -> Bool {
  opaque
  any best: Candidate {
    wins(best, mesh, grid, rating, decimals) and not stays_clear(mesh, best.profile)
  }
}

// It comes first, is within the limits, and clears the pins at the tested angles.
spec fn wins(
  best: Candidate,
  mesh: Mesh,
  grid: Grid,
  rating: Rating,
  decimals: FewerPlaces?,
) -> Bool {
  opaque
  best.is_an_outcome(mesh, grid)
    and never_exceeds(mesh, best.profile, rating)
    and never_binds(mesh.design, mesh.shaft, best.profile)
    and if shortcuts_hold(mesh, grid) { comes_first(best, mesh, grid, rating, decimals) }
}
