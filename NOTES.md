# Notes

## Open questions
- **Which free play is to be least?** The spec doesn't say at which tolerance. The command takes the
  worst one: the most play at any tested tolerance and shaft angle.
- **Does load sharing affect the choice?** The spec compares it, but picks by free play alone, and so
  does the command. The tightest profile often loads fewer pins, so the report shows the others too.
- **May a "reduction" have a part that adds material?** Here it may. A change shrinks the ring that
  the profile is drawn for, and then trims the result by an even depth, which can be negative. The two
  together always leave a gap at every pin.

## Rules that must always hold
1. The outline closes, and has exactly one lobe fewer than there are pins.
2. A profile that folds over itself, at any tested tolerance, is never recommended.
3. A profile that binds, at any tested tolerance and shaft angle, is never recommended.
4. No profile that was tried and runs freely has less free play than the recommended one.
5. Every gap is within 0.000001 mm of the plain version's.
6. The pins in the chart carry the whole torque between them, and none of them pulls.
