# Notes

## Open questions
- **Is a refusal right when `--decimals` is too coarse for the disc?** The ticket names no such failure, but
  rules 1 to 3 outrank it. If no rounding is found that keeps them, nothing is written and the exit code is 1.
- **Should the chart's "Recommended" line allow for the rounding too?** The ticket says that the chart stays
  that of the exact profile, so it can give less play than the report does.
- **Should every shrink that was passed over get a row?** The table keeps its ten or so rows, so only those
  among them say `over when rounded`.

## Rules that must always hold
1. The outline closes, and has exactly one lobe fewer than there are pins.
2. A profile that folds over itself, at any tested tolerance, is never recommended.
3. A profile that binds, at any tested tolerance and any shaft angle at all, is never recommended.
4. No shrink that runs within the limits has less free play than the recommended one. Play is judged at
   the worst tested tolerance and angle, and a shrink counts only with the least trim that runs. Below nine
   places, it counts only if its file is within the limits too, and the play is still its exact profile's.
5. Every gap is within 0.000001 mm of the plain version's.
6. The pins in the chart carry the whole torque between them, and none of them pulls.
7. The outline that's saved is the recommended profile's.
8. The recommended profile never exceeds a limit that was given, at any tested tolerance and angle.
   Below nine places, nor does its file, on any lobe or either way, and that has no more play than is promised.
9. A search fails only if no shrink runs within the limits, at the angles that it has come to, or if the
   winner at 1,000,000 angles still binds between them. Below nine places, a run also fails if the file of a
   shrink that it comes to is too coarse or slips, or if every shrink is passed over.
10. A run without `--max-load`, `--max-stress`, `--width` and `--modulus` measures no worst load or stress,
    so they change none of its answers or files, and cost it no time.
11. Rules 1 to 3 hold for the outline as it's written, to any number of places: it closes, keeps its lobes,
    doesn't cross or touch itself, and touches no pin. Nor does it slip, at any tested tolerance and angle.
12. With `--decimals N`, every x and y has exactly N decimal places, and is within one unit in the last
    place of its point on the profile. With N below 9, no two neighboring lines have the same x and y.
13. `--decimals` changes the recommendation only by passing over shrinks whose files exceed a limit. The table's
    figures and the chart are always the exact profile's. Without it, or with 9, nothing is rounded further or
    measured as a polygon, and the files and the speed are the same.
14. No zero in outline.csv has a minus sign, in any column and at any number of places.

## Other rules
- A gap under 0.0001 mm counts as binding, so even a perfect reducer gets a small reduction. A gap
  of exactly 0.0001 mm goes by its computed value.
- Between the tested angles a gap may dip to 0.00006 mm, and never to 0.00005 mm. If the winner's dips
  too far, the search starts again at four times the angles, with the same limits. So it does if that's true of
  a shrink that comes up after others were passed over. If 1,000,000 aren't enough, it gives up as if every
  profile bound.
- A profile whose lobes could slip past the pins, at any tested tolerance and angle, isn't recommended.
- If two profiles have the same play, the smaller shrink wins.
- Figures are compared with the limits unrounded, and one that equals its limit is within it.
- If shrinks run but none is within the limits, the closest is the one whose greatest ratio of figure to
  limit is smallest, and then the smaller shrink. Its stress is given only with `--width`.
- The limits and the modulus have the range of `--torque`. `--max-stress` or `--modulus` without `--width`
  is a wrong option.
- Sizes are refused unless, at every tolerance, the pins fit around the ring without touching, the pin
  radius and the offset are above zero, and offset x pins is below the ring radius.
- There are at least 3 pins and 1,000 shaft angles, and a length has at most 6 decimal places. The number
  of angles is rounded up to a multiple of twice the pin count.
- The report counts a shrink as tried if it was measured or ruled out.
- Plays, worst loads (to 0.1 N) and stresses (to 1 MPa) are printed rounded up, and gaps rounded down, so
  that none looks better than it is.
- The table shows about ten evenly spaced shrinks, and the best one.
- The report warns if a contact gives by more than a tenth of the offset, where the spring model fails.
  That goes by the table's worst load if it's shown, and otherwise by the peak force.
- The outline runs counterclockwise from a root on the x axis. In the chart, pins are numbered
  counterclockwise from the x axis, and the input shaft turns that way too.
- Below nine places, a point goes to the nearest place that adds no more than 0.000001 mm of metal, if
  that keeps rule 11. A side that does add metal has to leave a gap of 0.00005 mm.
- A rounded outline slips if its free play is a whole lobe or more, counting both ways from where it sits.
- A shrink's file is checked for too coarse a rounding, then for slipping, and then against the limits.
- A pin that would have to pass over a tip to touch a rounded outline bears no load. For one that touches it
  but not the exact profile, the stress goes by the tip's curvature.
- Of neighboring lines with the same x and y, the first stays, with its curvature.
- A run replaces outline.csv and then load.svg, each whole. One that finds no profile, or no rounding that will do,
  leaves an earlier run's files as they were.
