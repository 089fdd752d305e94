# Notes

## Open questions
- **Which free play is to be least?** The spec doesn't say at which tolerance. The command takes the
  worst one: the most play at any tested tolerance and shaft angle.
- **Does load sharing affect the choice?** The spec compares it, but picks by free play alone, and so
  does the command. The tightest profile often loads fewer pins, so the report shows the others too.
- **May a "reduction" have a part that adds material?** Here it may. A change shrinks the ring that
  the profile is drawn for, and then trims the result by an even depth, which can be negative. The two
  together always leave a gap at every pin.
- **Should the play and the loads hold between the tested angles too?** Only binding is checked there.
  With 3 pins at the default angles, "at most 272.23 arcmin" is 272.30 at 100,000 angles, and the peak
  force is 0.1% higher. Following them between the angles would cost time in every trial.
- **Is a gap of exactly 0.0001 mm enough?** It goes by its computed value, which rounding nearly always
  puts just under. So at `--step 0.0001` a trim can be one step deeper than it need be on paper. Accepting
  it would mean promising a hair less than 0.0001 mm.
- **Should two runs be able to share a folder at once?** Nothing stops them, and they can leave one's
  outline beside the other's chart. A lock would keep the pair together, but still lose one run's files.

## Rules that must always hold
1. The outline closes, and has exactly one lobe fewer than there are pins.
2. A profile that folds over itself, at any tested tolerance, is never recommended.
3. A profile that binds, at any tested tolerance and any shaft angle at all, is never recommended.
4. No profile on the grid that runs freely has less free play than the recommended one.
5. Every gap is within 0.000001 mm of the plain version's.
6. The pins in the chart carry the whole torque between them, and none of them pulls.
7. The outline that's saved is the recommended profile's.

## Other rules
- A gap under 0.0001 mm counts as binding, so even a perfect reducer gets a small reduction.
- Between the tested angles a gap may dip to 0.00006 mm, and never to 0.00005 mm. If the winner's dips
  too far, the search starts again at four times the angles. If 1,000,000 aren't enough, it gives up as
  if every profile bound.
- A profile whose lobes could slip past the pins, at any tested tolerance and angle, isn't recommended.
- If two profiles have the same play, the smaller shrink wins.
- Sizes are refused unless, at every tolerance, the pins fit around the ring without touching, the pin
  radius and the offset are above zero, and offset x pins is below the ring radius.
- There are at least 3 pins and 1,000 shaft angles, and a length has at most 6 decimal places. The number
  of angles is rounded up to a multiple of twice the pin count.
- The report counts a shrink as tried if it was measured or ruled out.
- Plays are printed rounded up and gaps rounded down, so that neither looks better than it is.
- The table shows about ten evenly spaced shrinks, and the best one.
- The report warns if a contact gives by more than a tenth of the offset, where the spring model fails.
- The outline runs counterclockwise from a root on the x axis. In the chart, pins are numbered
  counterclockwise from the x axis, and the input shaft turns that way too.
- A run replaces outline.csv and then load.svg, each whole. One that finds no profile leaves an earlier
  run's files as they were.
