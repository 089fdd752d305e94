# Reviews

## 2027-01-09, after `--decimals`

### Bug: with `--decimals`, a disc that slips past its pins is written with no warning
    disc --pins 30 --ring-radius 20 --pin-radius 1 --offset 0.201 --tolerance 0.05 \
      --max-change 0.5 --decimals 2 -o out

- **The right answer** is a file that doesn't slip, or else a refusal. NOTES.md says that a profile whose
  lobes could slip past the pins, at any tested tolerance and angle, isn't recommended, and this file goes
  straight to the machine. README.md warned only of more play and shifted load.
- **What it did.** It exits with 0, says "at most 726.78 arcmin of free play", and writes a disc that slips.
  Take the tested combination with the ring at 20.05, the offset at 0.151, the pins at 0.95 and the outline
  cut 0.05 deep, and hold the shaft at 150 degrees. The polygon in outline.csv then turns through a whole
  lobe, and comes no nearer than 0.0011 mm to any pin. It slips at 24 of the 30 angles where the shaft points
  midway between two pins, and with `--decimals 3` at 11. With 4 or 9 places it slips at none of them.
- **How far it reaches.** I saw it only at the loosest tolerances, in designs that nearly slip already. This
  one is refused for slipping at `--offset 0.2`, and didn't slip at 0.202. Another that slips at two and three
  places is `--pins 30 --ring-radius 10 --pin-radius 0.5 --offset 0.07 --tolerance 0.0174`.

### Known gaps that could hurt, for the owner to decide
1. **A rounded file can be well over the limits and the play that the report gives.** README.md's 40-pin
   example with `--max-load 1900` reports 1887.2 N and 1.48 arcmin at any number of places. With the same
   linear springs, the written polygon has the figures below. They treat each corner as a contact, so a real
   disc may fare better. Should a limit hold for the file, or should the report warn?

   | places | worst load, N | worst play, arcmin |
   |-|-|-|
   | 9 | 1,894 | 1.47 |
   | 4 | 1,905 | 1.47 |
   | 3 | 1,993 | 1.52 |
   | 2 | 2,423 | 1.71 |

2. **A limit can be exceeded between the tested angles.** `--pins 250 --ring-radius 150 --pin-radius 1
   --offset 0.4 --tolerance 0.02 --torque 2 --width 10 --step 0.1 --max-change 0.1 --max-stress 335` passes at
   332 MPa with `--angles 1000`. With `--angles 100000` the same profile has 346 MPa, and another is chosen.
   At the default angles, the most that I saw in 183 designs was 1.1% more load.
3. **`--decimals 9` can write a minus zero,** which the ticket forbids, though it also wants the file to be
   the one that's written without the option. `--pins 13 --ring-radius 50 --pin-radius 5 --offset 2.5
   --tolerance 0.005 --decimals 9` has `-0.000000000` on line 8336.
4. **Two runs at once into one folder** left one's outline beside the other's chart in 18 of 100 tries. No
   file was torn.

### Tried, with no fault found
- **Rounding.** About 8,200 written files, at 2 to 8 places, for ordinary discs and for ones near a fold, a
  cusp or the limits on sizes. A separate checker found no binding, crossing, lost lobe, repeated line or wrong
  number of digits, and the table and chart never changed. (It sampled the sides of the larger files for
  binding.) None of 4,809 ordinary discs was refused. The 239 others that were had lobes under 40 units high,
  or pins under 0.02 mm in radius.
- **Limits.** On 3,286 designs of 3 to 200 pins, the worst play, load and stress matched a separate
  brute-force model to the printed digits. With limits on and just under a row's figures, the choice and the
  `over` marks were right.
- **Extremes.** About 2,100 command lines, with up to 1,000 pins, 10,000 steps and 100,000 angles, gave no
  panic. The slowest took 10 s when it was run alone.
- **Options and files.** The 16 given cases, odd spellings of `--decimals` and `--max-load`, a linked folder or
  file, a folder in a file's place, and a full standard output.

## 2027-01-09, a second look: the chart, the table, the choice and interrupted saves

I found no new bug. The code hasn't changed since the review above, so its bug and gaps still stand.

### Known gaps that could hurt, for the owner to decide
1. **"No profile is within the limits" can be untrue of the grid that was asked for,** since each shrink is
   judged at its least trim only, and a deeper trim can bear much less load.

       disc --pins 11 --ring-radius 40 --pin-radius 4 --offset 1.9 --tolerance 0.02 \
         --torque 10 --max-load 700 -o out

   This exits with 1, and says that the closest is shrink 100 um, at 1030.5 N. With `--step 0.02`, it
   recommends shrink 100 um and trim 0 um, at 674.1 N, which is on the default grid too. Of 398 ordinary
   designs, a coarser step beat the "closest" load by over 1% in 84, and by over 10% in 30. `--max-change 1`
   did at least as well in all 84, but the refusal suggests neither. Should deeper trims count, or should the
   message give advice?
2. **A limit can be exceeded by parts that are inside their tolerances,** since the load can peak between the
   81 combinations. `--pins 40 --ring-radius 150 --pin-radius 7 --offset 1.7 --tolerance 0.02 --max-load 335`
   passes at 330.4 N. With the ring at 149.98, the offset at 1.72, and the pins and outline each 0.015 oversize,
   the same springs give 350.3 N in my model, which agrees with the 330.4 N. More angles don't find it. It was
   over 1% in 4 of the 398 designs, and this 6% was the most. README.md warns of angles between the tested
   ones, but not of sizes.
3. **Ctrl-C or a kill can leave the new outline beside the old chart,** as in 40 of 300 interrupted runs. No
   file was torn. Most also left hidden `.saving~` files, which the next run removed.

### Tried, with no fault found
- **The table and the choice,** on about 3,500 designs, against a separate model of a round pin on the cut
  outline that tries every shrink: each row's trim, least gap, plays, loaded pins and peak force, its `binds`,
  `folds` or `slips`, the best row, and each refusal. They had unequal and zero tolerances, near cusps, and
  changes larger than the pins.
- **The chart,** for 1,149 designs: the loaded pins, the shares and their labels, both force curves, the gap
  and its band, the force axis and the peak's angle all matched the model. I viewed two, without their lettering.
- **The outline.** In those designs, sampled points, curvatures and sides matched the curve. In 299 rounded
  files, each line had its own point's curvature.
- **Between the tested angles.** None of 2,470 recommended profiles, with rings of up to 10 m, had a gap under
  0.00005 mm, and 94 of them came from a search that started again. None of those 3,400 runs panicked or took
  3 s. I didn't reach the give-up at 1,000,000 angles. In the 398 designs, play was at most 0.004% over the
  report's at eight times the angles.
- **Saving.** One to four cores gave the same bytes, and didn't hang when a save failed. A limit on file size
  left the old files whole. Odd folder names, a hard link and a pipe in a file's place did no harm.
