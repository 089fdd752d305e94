# Notes

## Rules that must always hold
1. The outline that's saved is the recommended profile's. To any number of places, it closes, has exactly one
   lobe fewer than there are pins, and doesn't cross or touch itself.
2. Neither the recommended profile nor its saved outline folds or binds, at any tested tolerance and any shaft
   angle at all. Neither slips past the pins, at any tested tolerance and angle.
3. Neither exceeds a limit that was given, or the play that the report promises, at any tested tolerance and
   angle, on any lobe or either way.
4. No shrink that runs within the limits has less free play than the recommended one. Play is the exact
   profile's, at the worst tested tolerance and angle, and a shrink counts only with the least trim that runs.
   Below nine places, it counts only if its file is within the limits too.
5. A search fails only if no shrink runs within the limits, at the angles that it has come to, or if the
   shrink that it would recommend at 1,000,000 angles still binds between them. Below nine places, it also
   fails if the file of a shrink that it comes to is too coarse or slips, or if every shrink is passed over.
6. Every gap is within 0.000001 mm of the plain version's.
7. The pins in the chart carry the whole torque between them, and none of them pulls.
8. With `--decimals N`, every x and y has exactly N decimal places, and is within one unit in the last
   place of its point on the profile. With N below 9, no two neighboring lines have the same x and y.
9. No zero in outline.csv has a minus sign, in any column and at any number of places.

## Other rules
### Options
- There are at least 3 pins and 1,000 shaft angles, and a length has at most 6 decimal places. The number
  of angles is rounded up to a multiple of twice the pin count.
- Sizes are refused unless, at every tolerance, the pins fit around the ring without touching, the pin
  radius and the offset are above zero, and offset x pins is below the ring radius.
- The limits and the modulus have the range of `--torque`. `--max-stress` or `--modulus` without `--width`
  is a wrong option.

### Choosing a shrink
- A gap under 0.0001 mm counts as binding, so even a perfect reducer gets a small reduction. A gap
  of exactly 0.0001 mm goes by its computed value.
- Between the tested angles a gap may dip to 0.00006 mm, and never to 0.00005 mm. If it dips too far for a
  shrink that comes up, even after others were passed over, the search starts again at four times the angles,
  with the same limits. If 1,000,000 aren't enough, it gives up as if every profile bound.
- If two profiles have the same play, the smaller shrink wins.
- Figures are compared with the limits unrounded, and one that equals its limit is within it.
- If shrinks run but none is within the limits, the closest is the one whose greatest ratio of figure to
  limit is smallest, and then the smaller shrink. Its stress is given only with `--width`.

### Rounding
- Below nine places, a point goes to the nearest place that adds no more than 0.000001 mm of metal, if
  that keeps rules 1 and 2. A side that does add metal has to leave a gap of 0.00005 mm.
- A rounded outline slips if its free play is a whole lobe or more, counting both ways from where it sits.
- A shrink's file is checked for too coarse a rounding, then for slipping, and then against the limits.
- A pin that would have to pass over a tip to touch a rounded outline bears no load. For one that touches it
  but not the exact profile, the stress goes by the tip's curvature.
- Of neighboring lines with the same x and y, the first stays, with its curvature.

### The report and the files
- The report counts a shrink as tried if it was measured or ruled out.
- The table shows about ten evenly spaced shrinks, and the best one. A shrink that's passed over gets no row
  of its own.
- Plays, worst loads (to 0.1 N) and stresses (to 1 MPa) are printed rounded up, and gaps rounded down, so
  that none looks better than it is.
- The report warns if a contact gives by more than a tenth of the offset, where the spring model fails.
  That goes by the table's worst load if it's shown, and otherwise by the peak force.
- The outline runs counterclockwise from a root on the x axis. In the chart, pins are numbered
  counterclockwise from the x axis, and the input shaft turns that way too.
- A run replaces outline.csv and then load.svg, each whole. One that finds no profile, or no rounding that
  will do, leaves an earlier run's files as they were.
