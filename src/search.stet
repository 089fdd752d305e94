// Tries small changes to the profile, and picks the one that runs with the least free play.
part proofs/search

import ./between { stays_clear }
import ./binding { clears_every_pin, min_gap, never_binds }
import ./choice { Contender, choose, leads_all }
import ./clearance { limits_hold }
import ./design { Amount, Design, Millimeters }
import ./grid { Grid }
import ./mesh { AngleCount, Mesh, gap, max_angles }
import ./play { Play, likely_worst_play, worst_play }
import ./profile { Change, Profile, deeper_folds_too, is_too_deep, safe_profile_is_made }
import ./prospect { Prospect, all_hold, in_order, shortcuts_hold }
import ./rating { Rating }
import ./sweep
import ./track { Track }
import ./worst { Worst, never_exceeds }

pub type Radians = F64 where 0.0 <= it <= F64.max_value()

// A profile that runs. The gap and the play are the worst at any tested tolerance and angle.
pub type Candidate {
  pub readonly profile: Profile,
  pub readonly least_gap: F64,
  pub readonly play: Radians,
}

spec fn Candidate.is_sound(self, design: Design) -> Bool {
  @profile.is_drawn_for(design) and @profile.never_folds(design) and @least_gap >= min_gap
}

spec fn Candidate.is_on(self, grid: Grid, shrink: Millimeters) -> Bool {
  @profile.change.shrink == shrink
    and any steps in -grid.steps..=grid.steps { @profile.change.trim == grid.step * steps }
}

spec fn Candidate.is_within(self, grid: Grid) -> Bool {
  any steps in 0..=grid.steps { @is_on(grid, grid.step * steps) }
}

// It's just what the trial of some shrink on the grid finds, with its worst play and not its
// likely.
pub spec fn Candidate.is_an_outcome(self, mesh: Mesh, grid: Grid) -> Bool {
  any steps in 0..=grid.steps {
    outcome(mesh, grid, steps) is some(found) and identical(found, self)
  }
}

pub table Fault | advice: LogLine {
  binds         | "no profile runs without binding; try tighter tolerances or a larger --max-change"
  folds         | "the profile folds over itself; try smaller pins or a smaller offset"
  slips         | "the lobes slip past the pins; try tighter tolerances or a larger offset"
}

// Shrinks run, but none is within the limits.
pub data Exceeded { closest: Contender }

// What came of one shrink.
pub type Trial = runs(Candidate) | rejected(Fault)

pub type Search { pub readonly mesh: Mesh, pub readonly grid: Grid, pub readonly best: Candidate }
  // The recommended profile is this design's, is on the grid, and neither folds nor binds.
  claim @best.profile.is_drawn_for(@mesh.design)
  claim @best.profile.never_folds(@mesh.design)
  claim never_binds(@mesh.design, @mesh.shaft, @best.profile)
  claim @best.least_gap >= min_gap, @best.is_within(@grid)

// Searches at this many shaft angles, and then at more for as long as the winner binds between
// them.
pub fn Search.of(design: Design, angles: AngleCount, grid: Grid, rating: Rating) -> Search {
  claim if succeeds {
    result.mesh.design == design and result.mesh.shaft.angles() >= angles and result.grid == grid
  }

  claim if succeeds { stays_clear(result.mesh, result.best.profile) }
  claim if succeeds { result.best.is_an_outcome(result.mesh, grid) }
  claim if succeeds { never_exceeds(result.mesh, result.best.profile, rating) }
  claim if succeeds and shortcuts_hold(result.mesh, result.grid) {
    has_least_play(result.best, result.mesh, result.grid, rating)
  }

  // It fails only if it comes to a pass in which no shrink runs within the limits, or if even the
  // winner at the most angles binds between them.
  claim if fails {
    any last: Int { gives_up_at(last, design, angles, grid, rating) }
  }

  var count = angles
  spec var pass = 0
  loop {
    invariant 0 <= pass < count, count == angles_in(pass, angles), count >= angles

    // Every earlier pass had a winner that binds between its angles.
    invariant comes_to(pass, design, angles, grid, rating)

    proof next_pass(pass, design, angles, count, grid, rating)
    if Search.pass(design, count, grid, rating) is some(search) { return search }
    if count == max_angles { fail Fault.binds }
    count = min(4 * count, max_angles)
    spec pass += 1
  }
}

spec fn gives_up_at(
  last: Int,
  design: Design,
  angles: AngleCount,
  grid: Grid,
  rating: Rating,
) -> Bool {
  count = angles_in(last, angles)
  comes_to(last, design, angles, grid, rating)
    and (has_no_winner(design, count, grid, rating)
      or (count == 1_000_000 and winner_binds(design, count, grid, rating)))
}

spec fn comes_to(
  pass: Int,
  design: Design,
  angles: AngleCount,
  grid: Grid,
  rating: Rating,
) -> Bool {
  pass >= 0 and every earlier in 0..pass {
    winner_binds(design, angles_in(earlier, angles), grid, rating)
  }
}

// Passes count from 0, and each has four times the angles of the last.
spec fn angles_in(pass: Int, first: AngleCount) -> AngleCount {
  if pass <= 0 { first } else { min(4 * angles_in(pass - 1, first), 1_000_000) }
}

// No shrink runs within the limits.
spec fn has_no_winner(design: Design, count: AngleCount, grid: Grid, rating: Rating) -> Bool {
  opaque
  any mesh: Mesh {
    mesh.is_for(design, count)
      and if shortcuts_hold(mesh, grid) { has_least_play(none, mesh, grid, rating) }
  }
}

// The least play within the limits belongs to a profile that binds between the tested angles.
spec fn winner_binds(design: Design, count: AngleCount, grid: Grid, rating: Rating) -> Bool {
  opaque
  any search: Search {
    search.mesh.is_for(design, count)
      and search.grid == grid
      and search.is_won(rating)
      and not stays_clear(search.mesh, search.best.profile)
  }
}

// Its best has the least play of the shrinks that run within the limits.
spec fn Search.is_won(self, rating: Rating) -> Bool {
  @best.is_an_outcome(@mesh, @grid)
    and never_exceeds(@mesh, @best.profile, rating)
    and if shortcuts_hold(@mesh, @grid) { has_least_play(@best, @mesh, @grid, rating) }
}

// Returns none if the winner binds between the tested angles.
fn Search.pass(design: Design, count: AngleCount, grid: Grid, rating: Rating) -> Search? {
  claim if succeeds and result is some(search) {
    search.mesh.design == design
      and search.mesh.shaft.angles() >= count
      and search.grid == grid
      and search.is_won(rating)
      and stays_clear(search.mesh, search.best.profile)
  }

  claim if succeeds and result is none { winner_binds(design, count, grid, rating) }
  claim if fails { has_no_winner(design, count, grid, rating) }

  mesh = Mesh.new(design, count)
  proof none_wins(mesh, design, count, grid, rating)
  unlimited = Search.run(mesh, grid)
  search = unlimited.within(rating)
  proof keeps_the_win(unlimited, search, rating)
  proof binds_here(search, design, count, rating)
  if stays_clear(search.mesh, search.best.profile) { search } else { none }
}

// Fails with the reason if no change on the grid gives a profile that runs.
pub fn Search.run(mesh: Mesh, grid: Grid) -> Search {
  claim if succeeds { identical(result.mesh, mesh) and result.grid == grid }
  claim if succeeds { result.best.is_an_outcome(mesh, grid) }

  // No other shrink has less play, and it fails only if none runs. `shortcuts_hold` is only tested.
  claim if succeeds and shortcuts_hold(result.mesh, grid) {
    every shrink in 0..=grid.steps { keeps_up(result.best, outcome(result.mesh, grid, shrink)) }
  }

  claim if fails and shortcuts_hold(mesh, grid) {
    every shrink in 0..=grid.steps { outcome(mesh, grid, shrink) is none }
  }

  Search.checked(mesh, grid, winner(mesh, grid))
}

// Keeps the winner if it's within the limits, and otherwise finds the least play that is.
pub fn Search.within(self, rating: Rating) -> Search {
  proved require @best.is_an_outcome(@mesh, @grid)
  claim if rating.max_load is none and rating.max_stress is none {
    succeeds and identical(result, self)
  }

  claim if succeeds { identical(result.mesh, @mesh) and result.grid == @grid }
  claim if succeeds { result.best.is_an_outcome(@mesh, @grid) }
  claim if succeeds { never_exceeds(@mesh, result.best.profile, rating) }
  claim if succeeds and is_unbeaten(@best, @mesh, @grid) {
    has_least_play(result.best, @mesh, @grid, rating)
  }

  claim if fails { has_least_play(none, @mesh, @grid, rating) }
  claim if fails Exceeded(exceeded) {
    exceeded.closest.is_measured(@mesh, @grid, rating)
      and leads_all(exceeded.closest, @mesh, @grid, rating)
  }

  if not rating.has_limits() { return self }
  if rating.allows(Worst.of(@mesh, @best.profile, rating).peaks) { return self }

  chosen = choose(@mesh, @grid, rating) else panic("the winner runs")
  proof first_in_rank_wins(chosen, @mesh, @grid, rating)
  if not rating.allows(chosen.peaks) { fail Exceeded { closest: chosen } }
  Search.checked(@mesh, @grid, chosen.candidate)
}

// The leader keeps up with every shrink that runs within the limits. If it's none, no shrink does.
pub spec fn has_least_play(leader: Candidate?, mesh: Mesh, grid: Grid, rating: Rating) -> Bool {
  opaque
  every shrink in 0..=grid.steps {
    if outcome(mesh, grid, shrink) is some(rival) and never_exceeds(mesh, rival.profile, rating) {
      keeps_up(leader, rival)
    }
  }
}

// The same search, with another of its shrinks in the winner's place.
pub fn Search.with_best(self, best: Candidate) -> Search {
  proved require best.is_an_outcome(@mesh, @grid)
  claim identical(result.mesh, @mesh), result.grid == @grid, identical(result.best, best)

  Search.checked(@mesh, @grid, best)
}

fn Search.checked(mesh: Mesh, grid: Grid, best: Candidate) -> Search {
  proved require best.is_sound(mesh.design), best.is_within(grid)

  if not clears_every_pin(mesh, best.profile) { panic("the search misses no pin that binds") }
  Search { mesh, grid, best }
}

// If the other shrink runs, the leader has less play, or as much and no larger a shrink.
pub spec fn keeps_up(leader: Candidate?, other: Candidate?) -> Bool {
  if other is some(rival) {
    leader is some(best)
      and (best.play < rival.play
        or (best.play == rival.play and best.profile.change.shrink <= rival.profile.change.shrink))
  }
}

fn winner(mesh: Mesh, grid: Grid) -> Candidate {
  claim if succeeds { result.is_sound(mesh.design) and result.is_within(grid) }
  claim if succeeds { result.is_an_outcome(mesh, grid) }
  claim if shortcuts_hold(mesh, grid) {
    is_unbeaten(if succeeds { some(result) } else { none }, mesh, grid)
  }

  // No shrink has less than its likely play, so if the likely winner has just that, it has won.
  likely = least_play(mesh, grid, :likely)
  if try_shrink(mesh, grid, likely.profile.change.shrink) is :runs(best)
      and best.play == likely.play {
    return best
  }

  least_play(mesh, grid, :worst)
}

// The shrink is in steps.
pub fn Search.trial(self, shrink: Int) -> Trial { try_shrink(@mesh, @grid, @grid.step * shrink) }

// The candidate for a shrink of this many steps, if it runs. Its trial uses no other shrink's.
pub fn outcome(mesh: Mesh, grid: Grid, steps: Int) -> Candidate? {
  claim if result is some(found) {
    found.is_sound(mesh.design) and found.is_on(grid, grid.step * steps)
  }

  claim if result is some(found) and limits_hold(mesh, found.profile.track) {
    has_least_gap(mesh, found)
  }

  if try_shrink(mesh, grid, grid.step * steps) is :runs(found) { found } else { none }
}

fn try_shrink(mesh: Mesh, grid: Grid, shrink: Amount) -> Trial {
  claim if result is :runs(candidate) {
    candidate.is_sound(mesh.design) and candidate.is_on(grid, shrink)
  }

  claim if result is :runs(candidate) and limits_hold(mesh, candidate.profile.track) {
    has_least_gap(mesh, candidate) and never_binds(mesh.design, mesh.shaft, candidate.profile)
  }

  track = Track.shrunk(mesh.design, shrink) else return :rejected(:folds)
  closest = clearance.closest(mesh, track).standoff
  trial = measure_trial(mesh, grid, shrink, closest, :worst).0
  proof if trial is :runs(candidate) and limits_hold(mesh, track) {
    closest_clears(mesh, candidate, closest)
  }

  trial
}

// No pin has a smaller gap than the one that's reported.
spec fn has_least_gap(mesh: Mesh, candidate: Candidate) -> Bool {
  (profile, excess) = (candidate.profile, mesh.design.tolerances.excess())
  every assembly in mesh.assemblies {
    every lead in 0..=mesh.shaft.angles() / 2 {
      standoff = clearance.exact(assembly, profile.track, lead)
      gap(standoff, profile.change.trim, excess) >= candidate.least_gap
    }
  }
}

// Which play a trial goes by.
type Measure = likely | worst

// A deeper trim can only add play, so the first one that runs stands for all the rest. This also
// returns where its play is, if it gets that far.
fn measure_trial(
  mesh: Mesh,
  grid: Grid,
  shrink: Amount,
  closest: F64,
  measure: Measure,
) -> (Trial, Play?) {
  claim if result.0 is :runs(candidate) {
    change = candidate.profile.change
    candidate.is_sound(mesh.design)
      and candidate.is_on(grid, shrink)
      and candidate.least_gap == gap(closest, change.trim, mesh.design.tolerances.excess())
  }

  claim if result.1 is some(play) { mesh.has(play.assembly) }

  // A usable profile is rejected only if it slips, and otherwise goes by its worst play.
  claim if measure is :worst and first_profile(mesh.design, grid, shrink, closest) is some(usable) {
    radians = worst_play(mesh, usable).radians
    match result.0 {
      :runs(found) => identical(found.profile, usable) and found.play == radians
      :rejected(fault) => fault == :slips and radians == F64.infinity()
    }
  }

  excess = mesh.design.tolerances.excess()
  profile = first_profile(mesh.design, grid, shrink, closest)
    else return (
      :rejected(if grid.least_trim(closest, excess) > grid.steps { :binds } else { :folds }),
      none,
    )

  found = match measure {
    :likely => likely_worst_play(mesh, profile)
    :worst => worst_play(mesh, profile)
  }

  play = found.amount() else return (:rejected(:slips), found)
  (:runs(Candidate { profile, least_gap: gap(closest, profile.change.trim, excess), play }), found)
}

// Returns the profile with the least trim on the grid that neither binds nor folds.
fn first_profile(design: Design, grid: Grid, shrink: Amount, closest: F64) -> Profile? {
  claim if result is some(profile) {
    profile.change.shrink == shrink
      and profile.is_drawn_for(design)
      and profile.never_folds(design)
      and gap(closest, profile.change.trim, design.tolerances.excess()) >= min_gap
      and any steps in -grid.steps..=grid.steps { profile.change.trim == grid.step * steps }
  }

  claim every steps in -grid.steps..=grid.steps {
    if is_usable(design, Change { shrink, trim: grid.step * steps }, closest) {
      result is some(profile) and profile.change.trim <= grid.step * steps
    }
  }

  excess = design.tolerances.excess()
  for steps in grid.least_trim(closest, excess)..grid.steps + 1 {
    change = Change { shrink, trim: grid.step * steps }
    if not (gap(closest, change.trim, excess) >= min_gap) { continue }
    if is_too_deep(design, change) {
      prove every more in steps..=grid.steps {
        Profile.of(design, Change { shrink, trim: grid.step * more }) is none
      } by {
        deeper_folds_too(design, change, Change { shrink, trim: grid.step * more })
      }

      break
    }

    if Profile.of(design, change) is some(profile) { return profile }
  }

  none
}

spec fn is_usable(design: Design, change: Change, closest: F64) -> Bool {
  gap(closest, change.trim, design.tolerances.excess()) >= min_gap
    and Profile.of(design, change) is not none
}

// What the trials have found so far.
data Standings { leader: Candidate? = none, has_slipped: Bool = false }

// A tie goes to the smaller shrink.
fn Standings.add(edit self, trial: Trial) {
  claim keeps_up(@leader, (old self).leader)
  claim if trial is :runs(candidate) { keeps_up(@leader, candidate) }
  claim identical(@leader, (old self).leader)
    or (trial is :runs(candidate) and identical(@leader, some(candidate)))

  if trial is :rejected(:slips) { @has_slipped = true }
  :runs(candidate) = trial else return
  if @leader is some(leader) and leader.rank() <= candidate.rank() { return }
  @leader = candidate
}

pub fn Candidate.rank(self) -> (F64, Millimeters) { (@play, @profile.change.shrink) }

// Fails with the fault of the trial that came nearest to running. One that slips has neither bound
// nor folded. One that folds may only have been shrunk too far, so it's blamed only if the first
// did.
fn least_play(mesh: Mesh, grid: Grid, measure: Measure) -> Candidate {
  claim if succeeds {
    result.is_within(grid) and (measure is :likely or result.is_an_outcome(mesh, grid))
  }

  claim if shortcuts_hold(mesh, grid) {
    is_unbeaten(if succeeds { some(result) } else { none }, mesh, grid)
  }

  var standings = Standings {}
  explore(mesh, grid, measure, prospect.prospects(mesh, grid), edit standings)
  if standings.leader is some(leader) { return leader }
  if standings.has_slipped { fail Fault.slips }
  fail if try_shrink(mesh, grid, 0) is :rejected(:folds) { Fault.folds } else { Fault.binds }
}

// Tries one of the prospects, and holds the rest to what went worst for it. Then explores those on
// each side of it that could still take the lead.
fn explore(
  mesh: Mesh,
  grid: Grid,
  measure: Measure,
  take open: List<Prospect>,
  edit standings: Standings,
) {
  proved require in_order(open), every each in open { each.shrink <= grid.steps }
  proved require standings.are_sound(mesh, grid, measure)
  claim standings.are_sound(mesh, grid, measure), keeps_up(standings.leader, (old standings).leader)
  claim if shortcuts_hold(mesh, grid) and all_hold(old open, mesh, grid) {
    standings.cover(old open, mesh, grid)
  }

  drop_hopeless(edit open, mesh, grid, standings)
  if open.is_empty() { return }

  spec hopeful = open
  at = most_promising(open)
  chosen = open.remove(at)
  try_prospect(mesh, grid, measure, chosen, edit open, edit standings)

  spec rest = open
  var later = open.split_off(at)
  if least_of(later) < least_of(open) { swap(edit open, edit later) }
  spec (first, second) = (open, later)
  explore(mesh, grid, measure, open, edit standings)
  spec halfway = standings
  explore(mesh, grid, measure, later, edit standings)
  proof if shortcuts_hold(mesh, grid) and all_hold(hopeful, mesh, grid) {
    prove halfway.cover(first, mesh, grid), standings.cover(second, mesh, grid)
    prove standings.cover(first, mesh, grid)
    prove every i, each in hopeful {
      i == at or each.shrink == rest[if i < at { i } else { i - 1 }].shrink
    }

    prove standings.cover(hopeful, mesh, grid)
  }
}

// Only a trial that ran or slipped shows that others slip, so dropping those loses no fault.
fn drop_hopeless(edit open: List<Prospect>, mesh: Mesh, grid: Grid, standings: Standings) {
  proved require in_order(open)
  claim in_order(open),
    every each in open {
      any other in old open { identical(each, other) }
    }

  claim every each in old open {
    if each.holds(mesh, grid) {
      (any kept in open { kept.shrink == each.shrink })
        or keeps_up(standings.leader, outcome(mesh, grid, each.shrink))
    }
  }

  to_beat = standings.leader?.play else F64.max_value()
  open.retain(each => each.trim <= grid.steps and each.play <= to_beat)
}

// Tries one prospect, and holds the rest to what went worst for it.
fn try_prospect(
  mesh: Mesh,
  grid: Grid,
  measure: Measure,
  chosen: Prospect,
  edit rest: [Prospect],
  edit standings: Standings,
) {
  proved require in_order(rest),
    chosen.shrink <= grid.steps,
    standings.are_sound(mesh, grid, measure)
  claim prospect.same_shrinks(rest, old rest)
  claim standings.are_sound(mesh, grid, measure), keeps_up(standings.leader, (old standings).leader)
  claim if chosen.holds(mesh, grid) {
    keeps_up(standings.leader, outcome(mesh, grid, chosen.shrink))
  }

  claim if shortcuts_hold(mesh, grid) and all_hold(old rest, mesh, grid) {
    all_hold(rest, mesh, grid)
  }

  shrink = grid.step * chosen.shrink
  least = Change { shrink, trim: grid.step * chosen.trim }
  if is_too_deep(mesh.design, least) {
    proof if chosen.holds(mesh, grid) and outcome(mesh, grid, chosen.shrink) is some(found) {
      safe_profile_is_made(mesh.design, found.profile)
      deeper_folds_too(mesh.design, least, found.profile.change)
    }

    return
  }

  track = Track.shrunk(mesh.design, shrink) else panic("a prospect's track has no loops")
  closest = clearance.closest(mesh, track)
  (trial, play) = measure_trial(mesh, grid, shrink, closest.standoff, measure)
  proof if outcome(mesh, grid, chosen.shrink) is some(found) {
    prove first_profile(mesh.design, grid, shrink, closest.standoff) is some(profile)
      and identical(profile, found.profile)
    prove worst_play(mesh, found.profile).radians == found.play
    prove trial is :runs(candidate) and candidate.play <= found.play
  }

  prove if measure is :worst and trial is :runs(candidate) {
    outcome(mesh, grid, chosen.shrink) is some(found) and identical(found, candidate)
  }

  standings.add(trial)
  prospect.clear_pin(edit rest, mesh, grid, closest.center)
  if play is some(where_worst) { prospect.measure_play(edit rest, mesh, grid, where_worst) }
}

// Chooses from the middle half, so that the recursion stays shallow.
fn most_promising(open: [Prospect]) -> Int {
  var best = open.size / 2
  for at in open.size / 4..open.size - open.size / 4 {
    if open[at].play < open[best].play { best = at }
  }

  best
}

fn least_of(open: [Prospect]) -> F64 { open.min_by(each => each.play)?.play else F64.infinity() }
