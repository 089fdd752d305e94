// The changes to the profile that may be tried.
import ./binding { min_gap, still_clears }
import ./design { Length, Millimeters }
import ./mesh { gap }

pub type StepCount = Int where 0 <= it <= 10_000

// Shrinks run from 0 to `steps` steps, and trims as far as that either way.
pub data Grid { step: Length, steps: StepCount }

// Returns none if it would take too many steps.
pub fn Grid.up_to(max_change: Millimeters, step: Length) -> Grid? {
  Grid { step, steps: try StepCount.of(max_change.units / step.units) }
}

pub fn Grid.max_change(self) -> Millimeters { @step * @steps }

// Returns the least trim, in steps, that leaves a wide enough gap at a pin with this standoff. It's
// one past the end of the grid if there's none.
pub fn Grid.least_trim(self, standoff: F64, excess: Millimeters) -> Int {
  require 0 <= excess <= 20_000

  claim -@steps <= result <= @steps + 1
  claim result > @steps or gap(standoff, @step * result, excess) >= min_gap
  claim every trim in -@steps..result { not (gap(standoff, @step * trim, excess) >= min_gap) }

  // The estimate only saves time, so that a gap that's right at the limit is judged by `gap` alone.
  estimate = (min_gap - standoff + F64(excess)) / F64(@step)
  var trim = estimate.ceil().to_int_clamped(-@steps, @steps + 1)
  while trim > -@steps and gap(standoff, @step * (trim - 1), excess) >= min_gap { trim -= 1 }
  prove every less in -@steps..trim { not (gap(standoff, @step * less, excess) >= min_gap) } by {
    still_clears(standoff, standoff, @step * less, @step * (trim - 1), excess)
  }

  while trim <= @steps and not (gap(standoff, @step * trim, excess) >= min_gap) { trim += 1 }

  trim
}
