// Tries one shrink: finds its least trim that runs, and measures the play that this leaves.
part proofs/trial

import ./binding { min_gap, never_binds }
import ./clearance { limits_hold }
import ./design { Amount, Design, Millimeters }
import ./grid { Grid }
import ./mesh { Mesh, gap }
import ./play { Play, likely_worst_play, worst_play }
import ./profile { Change, Profile, deeper_folds_too, is_too_deep }
import ./sweep
import ./track { Track }

pub type Radians = F64 where 0.0 <= it <= F64.max_value()

// A profile that runs. The gap and the play are the worst at any tested tolerance and angle.
pub type Candidate {
  pub readonly profile: Profile,
  pub readonly least_gap: F64,
  pub readonly play: Radians,
}

pub spec fn Candidate.is_sound(self, design: Design) -> Bool {
  @profile.is_drawn_for(design) and @profile.never_folds(design) and @least_gap >= min_gap
}

pub spec fn Candidate.is_on(self, grid: Grid, shrink: Millimeters) -> Bool {
  @profile.change.shrink == shrink
    and any steps in -grid.steps..=grid.steps { @profile.change.trim == grid.step * steps }
}

pub spec fn Candidate.is_within(self, grid: Grid) -> Bool {
  any steps in 0..=grid.steps { @is_on(grid, grid.step * steps) }
}

// It's just what the trial of some shrink on the grid finds, with its worst play and not its
// likely.
pub spec fn Candidate.is_an_outcome(self, mesh: Mesh, grid: Grid) -> Bool {
  any steps in 0..=grid.steps {
    outcome(mesh, grid, steps) is some(found) and identical(found, self)
  }
}

// A tie goes to the smaller shrink.
pub fn Candidate.rank(self) -> (F64, Millimeters) { (@play, @profile.change.shrink) }

// If the other shrink runs, the leader has less play, or as much and no larger a shrink.
pub spec fn keeps_up(leader: Candidate?, other: Candidate?) -> Bool {
  if other is some(rival) {
    leader is some(best)
      and (best.play < rival.play
        or (best.play == rival.play and best.profile.change.shrink <= rival.profile.change.shrink))
  }
}

pub table Fault | advice: LogLine {
  binds         | "no profile runs without binding; try tighter tolerances or a larger --max-change"
  folds         | "the profile folds over itself; try smaller pins or a smaller offset"
  slips         | "the lobes slip past the pins; try tighter tolerances or a larger offset"
}

// What came of one shrink.
pub type Trial = runs(Candidate) | rejected(Fault)

// The candidate for a shrink of this many steps, if it runs. Its trial uses no other shrink's.
pub fn outcome(mesh: Mesh, grid: Grid, steps: Int) -> Candidate? {
  claim if result is some(found) {
    found.is_sound(mesh.design) and found.is_on(grid, grid.step * steps)
  }

  claim if result is some(found) and limits_hold(mesh, found.profile.track) {
    has_least_gap(mesh, found)
  }

  if try_shrink(mesh, grid, grid.step * steps) is :runs(found) { found } else { none }
}

pub fn try_shrink(mesh: Mesh, grid: Grid, shrink: Amount) -> Trial {
  claim if result is :runs(candidate) {
    candidate.is_sound(mesh.design) and candidate.is_on(grid, shrink)
  }

  claim if result is :runs(candidate) and limits_hold(mesh, candidate.profile.track) {
    has_least_gap(mesh, candidate) and never_binds(mesh.design, mesh.shaft, candidate.profile)
  }

  track = Track.shrunk(mesh.design, shrink) else return :rejected(:folds)
  closest = clearance.closest(mesh, track).standoff
  trial = measure_trial(mesh, grid, shrink, closest, :worst).0
  proof if trial is :runs(candidate) and limits_hold(mesh, track) {
    closest_clears(mesh, candidate, closest)
  }

  trial
}

// No pin has a smaller gap than the one that's reported.
spec fn has_least_gap(mesh: Mesh, candidate: Candidate) -> Bool {
  (profile, excess) = (candidate.profile, mesh.design.tolerances.excess())
  every assembly in mesh.assemblies {
    every lead in 0..=mesh.shaft.angles() / 2 {
      standoff = clearance.exact(assembly, profile.track, lead)
      gap(standoff, profile.change.trim, excess) >= candidate.least_gap
    }
  }
}

// Which play a trial goes by.
pub type Measure = likely | worst

// A deeper trim can only add play, so the first one that runs stands for all the rest. This also
// returns where its play is, if it gets that far.
pub fn measure_trial(
  mesh: Mesh,
  grid: Grid,
  shrink: Amount,
  closest: F64,
  measure: Measure,
) -> (Trial, Play?) {
  claim if result.0 is :runs(candidate) {
    change = candidate.profile.change
    candidate.is_sound(mesh.design)
      and candidate.is_on(grid, shrink)
      and candidate.least_gap == gap(closest, change.trim, mesh.design.tolerances.excess())
  }

  claim if result.1 is some(play) { mesh.has(play.assembly) }

  // A usable profile is rejected only if it slips, and otherwise goes by its worst play.
  claim if measure is :worst and first_profile(mesh.design, grid, shrink, closest) is some(usable) {
    radians = worst_play(mesh, usable).radians
    match result.0 {
      :runs(found) => identical(found.profile, usable) and found.play == radians
      :rejected(fault) => fault == :slips and radians == F64.infinity()
    }
  }

  excess = mesh.design.tolerances.excess()
  profile = first_profile(mesh.design, grid, shrink, closest)
    else return (
      :rejected(if grid.least_trim(closest, excess) > grid.steps { :binds } else { :folds }),
      none,
    )

  found = match measure {
    :likely => likely_worst_play(mesh, profile)
    :worst => worst_play(mesh, profile)
  }

  play = found.amount() else return (:rejected(:slips), found)
  (:runs(Candidate { profile, least_gap: gap(closest, profile.change.trim, excess), play }), found)
}

// Returns the profile with the least trim on the grid that neither binds nor folds.
pub fn first_profile(design: Design, grid: Grid, shrink: Amount, closest: F64) -> Profile? {
  claim if result is some(profile) {
    profile.change.shrink == shrink
      and profile.is_drawn_for(design)
      and profile.never_folds(design)
      and gap(closest, profile.change.trim, design.tolerances.excess()) >= min_gap
      and any steps in -grid.steps..=grid.steps { profile.change.trim == grid.step * steps }
  }

  claim every steps in -grid.steps..=grid.steps {
    if is_usable(design, Change { shrink, trim: grid.step * steps }, closest) {
      result is some(profile) and profile.change.trim <= grid.step * steps
    }
  }

  excess = design.tolerances.excess()
  for steps in grid.least_trim(closest, excess)..grid.steps + 1 {
    change = Change { shrink, trim: grid.step * steps }
    if not (gap(closest, change.trim, excess) >= min_gap) { continue }
    if is_too_deep(design, change) {
      prove every more in steps..=grid.steps {
        Profile.of(design, Change { shrink, trim: grid.step * more }) is none
      } by {
        deeper_folds_too(design, change, Change { shrink, trim: grid.step * more })
      }

      break
    }

    if Profile.of(design, change) is some(profile) { return profile }
  }

  none
}

spec fn is_usable(design: Design, change: Change, closest: F64) -> Bool {
  gap(closest, change.trim, design.tolerances.excess()) >= min_gap
    and Profile.of(design, change) is not none
}
