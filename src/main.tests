// These tests run the real main on a simulated machine. This file has its main job, and what the
// main_*.tests beside it share.
import server/scenarios { CommandResult, read_file, run_command }
import ./design { Millimeters }
import ./plain { Disc, Errors, Reducer, Spot }
import ./profile { Change }
import ./samples

pub const twelve_pins =
  "--pins 12 --ring-radius 50 --pin-radius 5 --offset 2.5 --tolerance 0.005 -o out"

pub const forty_pins =
  "--pins 40 --ring-radius 64 --pin-radius 3 --offset 1.3 --tolerance 0.002 -o out"

// Small searches, since tests run unoptimized. The numbers in their names are shrinks, in um.
pub const quickly = "--angles 1000 --step 0.01"
pub const ones_to_30 = "--angles 1000 --max-change 0.03"
pub const fives_to_20 = "--angles 1000 --step 0.005 --max-change 0.02"
pub const twelves_to_48 = "--angles 1000 --step 0.012 --max-change 0.048"

pub const only_least_trims =
  "only each shrink's least trim was tried, so a larger --max-change or --step may do better"

pub fn with_tool(scene: fn()) { scenarios.run(main, autostart: false, scene) }

pub fn saved_files() -> (Text, Text) {
  (some(csv), some(svg)) =
    (read_file("out/outline.csv"), read_file("out/load.svg")) else panic("both are saved")
  (csv, svg)
}

pub fn expect_no_files() {
  expect read_file("out/outline.csv") is none and read_file("out/load.svg") is none
}

test "the profiles are compared, and the best one's outline and chart are written" with scenarios {
  with_tool(() => {
    expect run_command("{twelve_pins} {quickly} --max-change 0.04") == CommandResult {
      stdout: """
        12 pins, 11 lobes, ratio 11:1
        Tried 5 shrinks, each with the least trim that runs, at 1008 shaft angles.
        Loads are for 20 N m, on contacts of 500 N/um.

            shrink       trim  least gap drawn play worst play     loaded peak force
                um         um         um     arcmin     arcmin       pins          N
                 0         30      10.00       7.64      11.29        1-2      741.7
                10         20      10.00       7.15      10.81        1-2      741.8
                20         10       9.97       6.66      10.31        1-2      742.7
                30          0       8.84       6.17       9.82        1-2      742.8
                40        -10       7.17       5.67       9.32        1-2      743.8  <- best

        Recommended: shrink 40 um and trim -10 um, for at most 9.32 arcmin of free play.
        That's the largest shrink tried, so a larger --max-change may do better.

        """,
    }

    // A root is 50 - 2.5 - 5 from the center, less the shrink and the trim.
    expect read_file("out/outline.csv") is some(csv) and csv.contains("\n42.470000000,0.000000000,")
    expect read_file("out/load.svg") is some(svg) and svg.contains("shrink 40 um and trim -10 um")
  })
}

test "README.md's first example prints what it shows" with scenarios {
  set_time_limit(120s)
  with_tool(() => {
    expect run_command("{twelve_pins} --torque 200") == CommandResult {
      stdout: """
        12 pins, 11 lobes, ratio 11:1
        Tried 101 shrinks, each with the least trim that runs, at 4104 shaft angles.
        Loads are for 200 N m, on contacts of 500 N/um.

            shrink       trim  least gap drawn play worst play     loaded peak force
                um         um         um     arcmin     arcmin       pins          N
                 0         21       1.00       5.35       8.97        3-4     4326.4
                10         11       1.00       4.86       8.48        2-3     4418.6
                20          1       0.97       4.37       7.99        2-3     4493.5
                30         -8       0.84       4.13       7.77        2-3     4611.0
                40        -17       0.17       3.90       7.56        2-3     4725.8
                50        -25       0.34       3.92       7.57        2-3     4882.9
                60        -33       0.45       3.93       7.58        2-3     5041.4
                67        -39       0.10       3.84       7.48        2-3     5135.0  <- best
                70        -41       0.52       3.95       7.59        2-3     5193.5
                80        -49       0.56       3.97       7.60        2-3     5350.6
                90        -57       0.59       3.98       7.61        2-3     5505.0
               100        -65       0.62       4.00       7.62        2-3     5655.4

        Recommended: shrink 67 um and trim -39 um, for at most 7.48 arcmin of free play.

        """,
    }
  })
}

fn recommended_change(printed: Str) -> Change {
  (_, some(sentence)) = printed.cut_text("Recommended: ") else panic("one is recommended")
  ["shrink", shrink, "um", "and", "trim", trim, ..] =
    sentence.words().list() else panic("it says which")
  Change { shrink: from_micrometers(shrink), trim: from_micrometers(trim) }
}

fn from_micrometers(text: Str) -> Millimeters {
  Millimeters.units(1000 * (text.to_int() else panic("it's a whole number")))
}

fn spots_in(csv: Str) -> List<Spot> {
  csv.lines()[1..].map(line => {
    [some(x), some(y), _] = line.split(',').map(cell => cell.to_float()) else panic("it's a point")
    Spot { x, y }
  })
}

test "the saved outline is the plain version's, for the change that's printed" with scenarios {
  set_time_limit(120s)
  with_tool(() => {
    change = recommended_change(run_command("{twelve_pins} --angles 1000 --step 0.004").stdout)
    expect 0 < change.shrink < 0.1  // It's neither the first that's tried nor the last.

    spots = spots_in(read_file("out/outline.csv") else panic("it's saved"))
    disc = Disc.of(samples.twelve_pins(), change)
    for i in 0..spots.size by 97 { expect disc.distance_to(spots[i]) < 1e-6 }

    radii = spots.map(spot => spot.x.hypot(spot.y))
    tips =
      List.filled_by(radii.size - 2, i => radii[i] < radii[i + 1] and radii[i + 1] >= radii[i + 2])
    expect spots.first() == spots.last() and tips.count(is_tip => is_tip) == 11
  })
}

test "a zero in the outline has no minus sign" with scenarios {
  set_time_limit(120s)
  with_tool(() => {
    expect run_command(twelve_pins.replace("--pins 12", "--pins 13")).exit_code == 0
    csv = saved_files().0
    expect csv.lines()[8335].starts_with("0.000000000,") and not csv.contains("-0.000000000")
  })
}

test "a pin doesn't bind between two of the angles that were asked for" with scenarios {
  set_time_limit(120s)
  tolerances = samples.all_within(0.6)
  design =
    Sizes { pins: 3, ring_radius: 200, pin_radius: 17.7, offset: 65.74, tolerances }.checked()
  sizes = "--pins 3 --ring-radius 200 --pin-radius 17.7 --offset 65.74 --tolerance 0.6"
  with_tool(() => {
    change = recommended_change(run_command("{sizes} --max-change 2 --angles 1000 -o out").stdout)
    tightest = Errors { ring: -0.6, pin: 0.6, offset: 0.6, profile: 0.6 }
    expect Reducer.of(design, change, tightest).least_gap_in_a_turn() > 0.0
  })
}

test "a narrow dip between two angles is found, and the search is run again at more"
    with scenarios {
  set_time_limit(120s)
  sizes = "--pins 4 --ring-radius 3000 --pin-radius 27.2 --offset 745.27 --tolerance 2 -o out"
  with_tool(() => {
    expect run_command("{sizes} --angles 1000 --step 0.008 --max-change 40") == CommandResult {
      stdout: """
        4 pins, 3 lobes, ratio 3:1
        Tried 5,001 shrinks, each with the least trim that runs, at 4000 shaft angles.
        Loads are for 20 N m, on contacts of 500 N/um.

            shrink       trim  least gap drawn play worst play     loaded peak force
                um         um         um     arcmin     arcmin       pins          N
                 0       8008       8.00      28.70      47.97          1       11.9
              4000       4008       8.00      20.27      39.59          1       11.8
              4080       3952       0.30      20.18      39.51          1       11.8  <- best
              8000       3528       7.21      24.26      43.54          1       11.6
             12000       3192       4.84      28.75      47.98          1       11.5
             16000       2856       2.43      33.23      52.44          1       11.4
             20000      folds
             24000      folds
             28000      folds
             32000      folds
             36000      folds
             40000      folds

        Recommended: shrink 4080 um and trim 3952 um, for at most 39.51 arcmin of free play.

        """,
    }
  })
}

test "a rejected shrink is listed with its fault, and left out of the chart" with scenarios {
  with_tool(() => {
    printed = run_command("{twelve_pins} {fives_to_20}").stdout
    expect printed.contains("\n         0      binds\n         5         20       5.00 ")
    expect read_file("out/load.svg") is some(svg) and not svg.contains("trim only")
  })
}

test "the shrinks that fold are listed as such" with scenarios {
  set_time_limit(120s)
  sizes = "--pins 12 --ring-radius 50 --pin-radius 5.1 --offset 4 --tolerance 0.002 -o out"
  tolerances = "--ring-tolerance 0.004 --pin-tolerance 0.001 --offset-tolerance 0.003"
  grid = "--angles 1000 --step 0.012 --max-change 0.072"
  with_tool(() => {
    expect run_command("{sizes} {tolerances} --torque 200 {grid}") == CommandResult {
      stdout: """
        12 pins, 11 lobes, ratio 11:1
        Tried 7 shrinks, each with the least trim that runs, at 1008 shaft angles.
        Loads are for 200 N m, on contacts of 500 N/um.

            shrink       trim  least gap drawn play worst play     loaded peak force
                um         um         um     arcmin     arcmin       pins          N
                 0         12       2.00       1.92       2.69        3-4     2716.1
                12         12      11.04       2.56       3.33        2-3     3578.1
                24          0       2.48       1.29       2.06        2-3     3967.7  <- best
                36      folds
                48      folds
                60      folds
                72      folds

        Recommended: shrink 24 um and trim 0 um, for at most 2.06 arcmin of free play.

        """,
    }
  })
}

test "a shrink that slips is listed as such" with scenarios {
  set_time_limit(120s)
  sizes = "--pins 16 --ring-radius 10 --pin-radius 1.5 --offset 0.31 --tolerance 0.071 -o out"
  grid = "--angles 1000 --step 0.073 --max-change 0.438"
  with_tool(() => {
    expect run_command("{sizes} --torque 2 {grid}") == CommandResult {
      stdout: """
        16 pins, 15 lobes, ratio 15:1
        Tried 7 shrinks, each with the least trim that runs, at 1024 shaft angles.
        Loads are for 2 N m, on contacts of 500 N/um.

            shrink       trim  least gap drawn play worst play     loaded peak force
                um         um         um     arcmin     arcmin       pins          N
                 0        292       8.00     454.16    1075.69        1-2      518.3
                73        219       8.00     442.39    1071.12        1-2      523.3
               146        146       8.00     430.64    1067.01        1-2      526.9
               219         73       8.00     418.92    1062.57        1-2      530.6
               292          0       8.00     406.56    1058.44        1-2      535.7
               365        -73       4.65     393.32    1054.06        1-2      539.5  <- best
               438      slips

        Recommended: shrink 365 um and trim -73 um, for at most 1054.06 arcmin of free play.

        """,
    }
  })
}

test "nothing is written if no profile runs" with scenarios {
  (arguments, message) = each(
    (
      twelve_pins.replace("2.5", "4.1"),
      "the profile folds over itself; try smaller pins or a smaller offset",
    ),
    (
      twelve_pins.replace("0.005", "0.1"),
      "no profile runs without binding; try tighter tolerances or a larger --max-change",
    ),
    (
      twelve_pins.replace("2.5", "0.01"),
      "the lobes slip past the pins; try tighter tolerances or a larger offset",
    ),
  )

  limit = each("", " --torque 200 --max-load 5000")
  with_tool(() => {
    expect run_command("{arguments} {quickly}{limit}")
      == CommandResult { exit_code: 1, stderr: "disc: {message}\n" }
    expect_no_files()
  })
}

test "a little free play isn't reported as none" with scenarios {
  set_time_limit(120s)
  sizes = "--pins 30 --ring-radius 500 --pin-radius 12 --offset 12 --tolerance 0"
  with_tool(() => {
    // A gap of 0.00014 each way, on a lever of 12 x 29, is 0.003 arcmin.
    printed = run_command("{sizes} --angles 1000 --step 0.0002 --max-change 0.0002 -o out").stdout
    expect printed.contains("shrink 0.2 um and trim 0 um, for at most 0.01 arcmin")
  })
}

test "a load that's too great for the model is pointed out" with scenarios {
  // The peak force is near 4 x 20000 / (27.5 x 12) N, so these give about 0.14 and 0.5 mm.
  (stiffness, is_too_soft) = each((2.0, false), (0.5, true))
  with_tool(() => {
    printed = run_command("{twelve_pins} {quickly} --stiffness {stiffness}").stdout
    expect printed.contains("Recommended") and printed.contains("don't rely") == is_too_soft
  })
}
