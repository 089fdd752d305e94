// Finds the shrink that runs with the least free play, whatever the limits. It tries only those
// whose prospects could still beat the best so far.
part proofs/search

import ./clearance
import ./grid { Grid }
import ./mesh { Mesh }
import ./play { worst_play }
import ./profile { Change, deeper_folds_too, is_too_deep, safe_profile_is_made }
import ./prospect { Prospect, all_hold, in_order, shortcuts_hold }
import ./track { Track }
import ./trial {
  Candidate, Fault, Measure, Trial, first_profile, keeps_up, measure_trial, outcome, try_shrink,
}

// Fails with the reason if no change on the grid gives a profile that runs.
pub fn least_play(mesh: Mesh, grid: Grid) -> Candidate {
  claim if succeeds { result.is_an_outcome(mesh, grid) }

  // No other shrink has less play, and it fails only if none runs. `shortcuts_hold` is only tested.
  claim if shortcuts_hold(mesh, grid) {
    is_unbeaten(if succeeds { some(result) } else { none }, mesh, grid)
  }

  // No shrink has less than its likely play, so if the likely winner has just that, it has won.
  likely = explore_grid(mesh, grid, :likely)
  if try_shrink(mesh, grid, likely.profile.change.shrink) is :runs(best)
      and best.play == likely.play {
    return best
  }

  explore_grid(mesh, grid, :worst)
}

pub spec fn is_unbeaten(leader: Candidate?, mesh: Mesh, grid: Grid) -> Bool {
  every shrink in 0..=grid.steps { keeps_up(leader, outcome(mesh, grid, shrink)) }
}

// What the trials have found so far.
data Standings { leader: Candidate? = none, has_slipped: Bool = false }

// A tie goes to the smaller shrink.
fn Standings.add(edit self, trial: Trial) {
  claim keeps_up(@leader, (old self).leader)
  claim if trial is :runs(candidate) { keeps_up(@leader, candidate) }
  claim identical(@leader, (old self).leader)
    or (trial is :runs(candidate) and identical(@leader, some(candidate)))

  if trial is :rejected(:slips) { @has_slipped = true }
  :runs(candidate) = trial else return
  if @leader is some(leader) and leader.rank() <= candidate.rank() { return }
  @leader = candidate
}

// Returns the leader by this measure of play.
//
// Fails with the fault of the trial that came nearest to running. One that slips has neither bound
// nor folded. One that folds may only have been shrunk too far, so it's blamed only if the first
// did.
fn explore_grid(mesh: Mesh, grid: Grid, measure: Measure) -> Candidate {
  claim if succeeds {
    result.is_within(grid) and (measure is :likely or result.is_an_outcome(mesh, grid))
  }

  claim if shortcuts_hold(mesh, grid) {
    is_unbeaten(if succeeds { some(result) } else { none }, mesh, grid)
  }

  var standings = Standings {}
  explore(mesh, grid, measure, prospect.prospects(mesh, grid), edit standings)
  if standings.leader is some(leader) { return leader }
  if standings.has_slipped { fail Fault.slips }
  fail if try_shrink(mesh, grid, 0) is :rejected(:folds) { Fault.folds } else { Fault.binds }
}

// Tries one of the prospects, and holds the rest to what went worst for it. Then explores those on
// each side of it that could still take the lead.
fn explore(
  mesh: Mesh,
  grid: Grid,
  measure: Measure,
  take open: List<Prospect>,
  edit standings: Standings,
) {
  proved require in_order(open), every each in open { each.shrink <= grid.steps }
  proved require standings.are_sound(mesh, grid, measure)
  claim standings.are_sound(mesh, grid, measure), keeps_up(standings.leader, (old standings).leader)
  claim if shortcuts_hold(mesh, grid) and all_hold(old open, mesh, grid) {
    standings.cover(old open, mesh, grid)
  }

  drop_hopeless(edit open, mesh, grid, standings)
  if open.is_empty() { return }

  spec hopeful = open
  at = next_to_try(open)
  chosen = open.remove(at)
  try_prospect(mesh, grid, measure, chosen, edit open, edit standings)

  spec rest = open
  var later = open.split_off(at)
  if lowest_floor(later) < lowest_floor(open) { swap(edit open, edit later) }
  spec (first, second) = (open, later)
  explore(mesh, grid, measure, open, edit standings)
  spec halfway = standings
  explore(mesh, grid, measure, later, edit standings)
  proof if shortcuts_hold(mesh, grid) and all_hold(hopeful, mesh, grid) {
    prove halfway.cover(first, mesh, grid), standings.cover(second, mesh, grid)
    prove standings.cover(first, mesh, grid)
    prove every i, each in hopeful {
      i == at or each.shrink == rest[if i < at { i } else { i - 1 }].shrink
    }

    prove standings.cover(hopeful, mesh, grid)
  }
}

// Only a trial that ran or slipped shows that others slip, so dropping those loses no fault.
fn drop_hopeless(edit open: List<Prospect>, mesh: Mesh, grid: Grid, standings: Standings) {
  proved require in_order(open)
  claim in_order(open),
    every each in open {
      any other in old open { identical(each, other) }
    }

  claim every each in old open {
    if each.holds(mesh, grid) {
      (any kept in open { kept.shrink == each.shrink })
        or keeps_up(standings.leader, outcome(mesh, grid, each.shrink))
    }
  }

  to_beat = standings.leader?.play else F64.max_value()
  open.retain(each => each.trim <= grid.steps and each.play <= to_beat)
}

// Tries one prospect, and holds the rest to what went worst for it.
fn try_prospect(
  mesh: Mesh,
  grid: Grid,
  measure: Measure,
  chosen: Prospect,
  edit rest: [Prospect],
  edit standings: Standings,
) {
  proved require in_order(rest),
    chosen.shrink <= grid.steps,
    standings.are_sound(mesh, grid, measure)
  claim prospect.same_shrinks(rest, old rest)
  claim standings.are_sound(mesh, grid, measure), keeps_up(standings.leader, (old standings).leader)
  claim if chosen.holds(mesh, grid) {
    keeps_up(standings.leader, outcome(mesh, grid, chosen.shrink))
  }

  claim if shortcuts_hold(mesh, grid) and all_hold(old rest, mesh, grid) {
    all_hold(rest, mesh, grid)
  }

  shrink = grid.step * chosen.shrink
  least = Change { shrink, trim: grid.step * chosen.trim }
  if is_too_deep(mesh.design, least) {
    proof if chosen.holds(mesh, grid) and outcome(mesh, grid, chosen.shrink) is some(found) {
      safe_profile_is_made(mesh.design, found.profile)
      deeper_folds_too(mesh.design, least, found.profile.change)
    }

    return
  }

  track = Track.shrunk(mesh.design, shrink) else panic("a prospect's track has no loops")
  closest = clearance.closest(mesh, track)
  (trial, play) = measure_trial(mesh, grid, shrink, closest.standoff, measure)
  proof if outcome(mesh, grid, chosen.shrink) is some(found) {
    prove first_profile(mesh.design, grid, shrink, closest.standoff) is some(profile)
      and identical(profile, found.profile)
    prove worst_play(mesh, found.profile).radians == found.play
    prove trial is :runs(candidate) and candidate.play <= found.play
  }

  prove if measure is :worst and trial is :runs(candidate) {
    outcome(mesh, grid, chosen.shrink) is some(found) and identical(found, candidate)
  }

  standings.add(trial)
  prospect.clear_pin(edit rest, mesh, grid, closest.center)
  if play is some(where_worst) { prospect.measure_play(edit rest, mesh, grid, where_worst) }
}

// Returns the prospect with the lowest floor. It's from the middle half, so that the recursion
// stays shallow.
fn next_to_try(open: [Prospect]) -> Int {
  var best = open.size / 2
  for at in open.size / 4..open.size - open.size / 4 {
    if open[at].play < open[best].play { best = at }
  }

  best
}

fn lowest_floor(open: [Prospect]) -> F64 {
  open.min_by(each => each.play)?.play else F64.infinity()
}
