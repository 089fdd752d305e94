// Tries small changes to the profile, and picks the one that runs with the least free play.
import parallel
import ./clearance
import ./design { Length, Millimeters }
import ./mesh { Mesh, gap }
import ./play { worst_play }
import ./profile { Change, Profile }
import ./track { Track }

// A smaller gap than this counts as binding. It covers the error in a gap, and the metal that the
// written outline's straight sides add in a hollow.
pub const min_gap = 0.000_1

pub type StepCount = Int where 0 <= it <= 10_000

// Shrinks run from 0 to `steps` steps, and trims as far as that either way.
pub data Grid { step: Length, steps: StepCount }

// Returns none if it would take too many steps.
pub fn Grid.up_to(max_change: Millimeters, step: Length) -> Grid? {
  Grid { step, steps: try StepCount.of(max_change.units / step.units) }
}

pub fn Grid.max_change(self) -> Millimeters { @step * @steps }

pub type Radians = F64 where it >= 0.0

// A profile that runs. The gap and the play are the worst at any tested tolerance and angle.
pub type Candidate {
  pub readonly profile: Profile,
  pub readonly least_gap: F64,
  pub readonly play: Radians,
}

pub table Fault | advice: LogLine {
  binds         | "no profile runs without binding; try tighter tolerances or a larger --max-change"
  folds         | "the profile folds over itself; try smaller pins or a smaller offset"
  slips         | "the lobes slip past the pins; try tighter tolerances or a larger offset"
}

// What came of one shrink.
pub type Trial = runs(Candidate) | rejected(Fault)

pub type Search {
  pub readonly trials: List<Trial>,  // There's one for each shrink, in order.
  pub readonly best: Candidate,
}

// Fails with the reason if no change on the grid gives a profile that runs.
pub fn Search.run(mesh: Mesh, grid: Grid) -> Search {
  claim if succeeds { result.trials.size == grid.steps + 1 }
  claim if succeeds { result.best.profile.never_folds(mesh.design) }
  tested claim if succeeds { never_binds(mesh, result.best.profile) }
  claim if succeeds {
    every trial in result.trials {
      if trial is :runs(other) { result.best.play <= other.play }
    }
  }

  trials = parallel.filled_by(grid.steps + 1, steps => try_shrink(mesh, grid, grid.step * steps))
  best = least_play(trials) else fail main_fault(trials)
  Search { trials, best }
}

// Every gap is wide enough, in every assembly, with the largest pins and the fullest outline.
spec fn never_binds(mesh: Mesh, profile: Profile) -> Bool {
  every assembly in mesh.assemblies {
    every standoff in assembly.standoffs(profile.track) {
      gap(standoff, profile.change.trim, mesh.design.tolerances.excess()) >= min_gap
    }
  }
}

// A deeper trim can only add play, so the first one that runs stands for all the rest.
fn try_shrink(mesh: Mesh, grid: Grid, shrink: Millimeters) -> Trial {
  claim if result is :runs(candidate) { candidate.profile.never_folds(mesh.design) }
  tested claim if result is :runs(candidate) { never_binds(mesh, candidate.profile) }

  track = Track.shrunk(mesh.design, shrink) else return :rejected(:folds)
  closest = clearance.closest(mesh, track).standoff
  excess = mesh.design.tolerances.excess()

  var fault = Fault.binds
  for steps in -grid.steps..=grid.steps {
    trim = grid.step * steps
    least_gap = gap(closest, trim, excess)
    if least_gap >= min_gap {
      fault = :folds
      profile = Profile.of(mesh.design, Change { shrink, trim }) else continue
      play = worst_play(mesh, profile).amount() else return :rejected(:slips)
      return :runs(Candidate { profile, least_gap, play })
    }
  }

  :rejected(fault)
}

// A tie goes to the earlier trial, which has the smaller shrink.
fn least_play(trials: [Trial]) -> Candidate? {
  claim (result is none) == trials.all(trial => trial is :rejected(_))
  claim if result is some(chosen) {
    any trial in trials { trial is :runs(same) and identical(same, chosen) }
  }

  claim if result is some(chosen) {
    every trial in trials {
      if trial is :runs(other) { chosen.play <= other.play }
    }
  }

  var best: Candidate? = none
  for trial in trials {
    :runs(candidate) = trial else continue
    if best is some(earlier) and earlier.play <= candidate.play { continue }
    best = candidate
  }

  best
}

// Returns the fault of the trial that came nearest to running. One that slips has neither bound nor
// folded. One that folds may only have been shrunk too far, so it's blamed only if the first did.
fn main_fault(trials: [Trial]) -> Fault {
  if trials.any(trial => trial is :rejected(:slips)) { return :slips }
  if trials[0] is :rejected(:folds) { :folds } else { :binds }
}
