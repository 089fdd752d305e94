// These tests run the real main on a simulated machine.
import server/scenarios { CommandResult, read_file, run_command, write_file }
import ./design { Millimeters }
import ./plain { Disc, Errors, Reducer, Spot }
import ./profile { Change }
import ./samples { Recipe }

const twelve_pins =
  "--pins 12 --ring-radius 50 --pin-radius 5 --offset 2.5 --tolerance 0.005 -o out"

fn with_tool(scene: fn()) { scenarios.run(main, autostart: false, scene) }

// A small search, since tests run unoptimized.
const quickly = "--angles 1000 --step 0.01"

// A search of five shrinks, whose trims are enough for the recipe's tolerances.
fn arguments_for(recipe: Recipe) -> Text {
  (design, step) = (recipe.design(), recipe.grain() * 11 + 0.000_1)
  Tolerances { ring, pin, offset, profile } = design.tolerances
  "--pins {design.pins} --ring-radius {design.ring_radius} --pin-radius {design.pin_radius} "
    + "--offset {design.offset} --tolerance {profile} --ring-tolerance {ring} --pin-tolerance {pin} "
    + "--offset-tolerance {offset} --angles 1000 --step {step} --max-change {step * 4} -o out"
}

test "the profiles are compared, and the best one's outline and chart are written" with scenarios {
  with_tool(() => {
    expect run_command("{twelve_pins} {quickly} --max-change 0.04") == CommandResult {
      stdout: """
        12 pins, 11 lobes, ratio 11:1
        Tried 5 shrinks, each with the least trim that runs, at 1008 shaft angles.
        Loads are for 20 N m, on contacts of 500 N/um.

            shrink       trim  least gap drawn play worst play     loaded peak force
                um         um         um     arcmin     arcmin       pins          N
                 0         30      10.00       7.64      11.29        1-2      741.7
                10         20      10.00       7.15      10.81        1-2      741.8
                20         10       9.97       6.66      10.31        1-2      742.7
                30          0       8.84       6.17       9.82        1-2      742.8
                40        -10       7.17       5.67       9.32        1-2      743.8  <- best

        Recommended: shrink 40 um and trim -10 um, for at most 9.32 arcmin of free play.
        That's the largest shrink tried, so a larger --max-change may do better.

        """,
    }

    // A root is 50 - 2.5 - 5 from the center, less the shrink and the trim.
    expect read_file("out/outline.csv") is some(csv) and csv.contains("\n42.470000000,0.000000000,")
    expect read_file("out/load.svg") is some(svg) and svg.contains("shrink 40 um and trim -10 um")
  })
}

fn recommended_change(printed: Str) -> Change {
  (_, some(sentence)) = printed.cut_text("Recommended: ") else panic("one is recommended")
  ["shrink", shrink, "um", "and", "trim", trim, ..] =
    sentence.words().list() else panic("it says which")
  Change { shrink: from_micrometers(shrink), trim: from_micrometers(trim) }
}

fn from_micrometers(text: Str) -> Millimeters {
  Millimeters.units(1000 * (text.to_int() else panic("it's a whole number")))
}

fn spots_in(csv: Str) -> List<Spot> {
  csv.lines()[1..].map(line => {
    [some(x), some(y), _] = line.split(',').map(cell => cell.to_float()) else panic("it's a point")
    Spot { x, y }
  })
}

test "the saved outline is the plain version's, for the change that's printed" with scenarios {
  set_time_limit(120s)
  with_tool(() => {
    change = recommended_change(run_command("{twelve_pins} --angles 1000 --step 0.004").stdout)
    expect 0 < change.shrink < 0.1  // It's neither the first that's tried nor the last.

    spots = spots_in(read_file("out/outline.csv") else panic("it's saved"))
    disc = Disc.of(samples.twelve_pins(), change)
    for i in 0..spots.size by 97 { expect disc.distance_to(spots[i]) < 1e-6 }

    radii = spots.map(spot => spot.x.hypot(spot.y))
    tips =
      List.filled_by(radii.size - 2, i => radii[i] < radii[i + 1] and radii[i + 1] >= radii[i + 2])
    expect spots.first() == spots.last() and tips.count(is_tip => is_tip) == 11
  })
}

test "a pin doesn't bind between two of the angles that were asked for" with scenarios {
  set_time_limit(120s)
  tolerances = samples.all_within(0.6)
  design =
    Sizes { pins: 3, ring_radius: 200, pin_radius: 17.7, offset: 65.74, tolerances }.checked()
  sizes = "--pins 3 --ring-radius 200 --pin-radius 17.7 --offset 65.74 --tolerance 0.6"
  with_tool(() => {
    change = recommended_change(run_command("{sizes} --max-change 2 --angles 1000 -o out").stdout)
    tightest = Errors { ring: -0.6, pin: 0.6, offset: 0.6, profile: 0.6 }
    expect Reducer.of(design, change, tightest).least_gap_in_a_turn() > 0.0
  })
}

test "README.md's first example prints what it shows" with scenarios {
  set_time_limit(120s)
  with_tool(() => {
    expect run_command("{twelve_pins} --torque 200") == CommandResult {
      stdout: """
        12 pins, 11 lobes, ratio 11:1
        Tried 101 shrinks, each with the least trim that runs, at 4104 shaft angles.
        Loads are for 200 N m, on contacts of 500 N/um.

            shrink       trim  least gap drawn play worst play     loaded peak force
                um         um         um     arcmin     arcmin       pins          N
                 0         21       1.00       5.35       8.97        3-4     4326.4
                10         11       1.00       4.86       8.48        2-3     4418.6
                20          1       0.97       4.37       7.99        2-3     4493.5
                30         -8       0.84       4.13       7.77        2-3     4611.0
                40        -17       0.17       3.90       7.56        2-3     4725.8
                50        -25       0.34       3.92       7.57        2-3     4882.9
                60        -33       0.45       3.93       7.58        2-3     5041.4
                67        -39       0.10       3.84       7.48        2-3     5135.0  <- best
                70        -41       0.52       3.95       7.59        2-3     5193.5
                80        -49       0.56       3.97       7.60        2-3     5350.6
                90        -57       0.59       3.98       7.61        2-3     5505.0
               100        -65       0.62       4.00       7.62        2-3     5655.4

        Recommended: shrink 67 um and trim -39 um, for at most 7.48 arcmin of free play.

        """,
    }
  })
}

test "the shrinks that fold are listed as such" with scenarios {
  set_time_limit(120s)
  sizes = "--pins 12 --ring-radius 50 --pin-radius 5.1 --offset 4 --tolerance 0.002 -o out"
  tolerances = "--ring-tolerance 0.004 --pin-tolerance 0.001 --offset-tolerance 0.003"
  grid = "--angles 1000 --step 0.012 --max-change 0.072"
  with_tool(() => {
    expect run_command("{sizes} {tolerances} --torque 200 {grid}") == CommandResult {
      stdout: """
        12 pins, 11 lobes, ratio 11:1
        Tried 7 shrinks, each with the least trim that runs, at 1008 shaft angles.
        Loads are for 200 N m, on contacts of 500 N/um.

            shrink       trim  least gap drawn play worst play     loaded peak force
                um         um         um     arcmin     arcmin       pins          N
                 0         12       2.00       1.92       2.69        3-4     2716.1
                12         12      11.04       2.56       3.33        2-3     3578.1
                24          0       2.48       1.29       2.06        2-3     3967.7  <- best
                36      folds
                48      folds
                60      folds
                72      folds

        Recommended: shrink 24 um and trim 0 um, for at most 2.06 arcmin of free play.

        """,
    }
  })
}

test "a shrink that slips is listed as such" with scenarios {
  set_time_limit(120s)
  sizes = "--pins 16 --ring-radius 10 --pin-radius 1.5 --offset 0.31 --tolerance 0.071 -o out"
  grid = "--angles 1000 --step 0.073 --max-change 0.438"
  with_tool(() => {
    expect run_command("{sizes} --torque 2 {grid}") == CommandResult {
      stdout: """
        16 pins, 15 lobes, ratio 15:1
        Tried 7 shrinks, each with the least trim that runs, at 1024 shaft angles.
        Loads are for 2 N m, on contacts of 500 N/um.

            shrink       trim  least gap drawn play worst play     loaded peak force
                um         um         um     arcmin     arcmin       pins          N
                 0        292       8.00     454.16    1075.69        1-2      518.3
                73        219       8.00     442.39    1071.12        1-2      523.3
               146        146       8.00     430.64    1067.01        1-2      526.9
               219         73       8.00     418.92    1062.57        1-2      530.6
               292          0       8.00     406.56    1058.44        1-2      535.7
               365        -73       4.65     393.32    1054.06        1-2      539.5  <- best
               438      slips

        Recommended: shrink 365 um and trim -73 um, for at most 1054.06 arcmin of free play.

        """,
    }
  })
}

test "a narrow dip between two angles is found, and the search is run again at more"
    with scenarios {
  set_time_limit(120s)
  sizes = "--pins 4 --ring-radius 3000 --pin-radius 27.2 --offset 745.27 --tolerance 2 -o out"
  with_tool(() => {
    expect run_command("{sizes} --angles 1000 --step 0.008 --max-change 40") == CommandResult {
      stdout: """
        4 pins, 3 lobes, ratio 3:1
        Tried 5,001 shrinks, each with the least trim that runs, at 4000 shaft angles.
        Loads are for 20 N m, on contacts of 500 N/um.

            shrink       trim  least gap drawn play worst play     loaded peak force
                um         um         um     arcmin     arcmin       pins          N
                 0       8008       8.00      28.70      47.97          1       11.9
              4000       4008       8.00      20.27      39.59          1       11.8
              4080       3952       0.30      20.18      39.51          1       11.8  <- best
              8000       3528       7.21      24.26      43.54          1       11.6
             12000       3192       4.84      28.75      47.98          1       11.5
             16000       2856       2.43      33.23      52.44          1       11.4
             20000      folds
             24000      folds
             28000      folds
             32000      folds
             36000      folds
             40000      folds

        Recommended: shrink 4080 um and trim 3952 um, for at most 39.51 arcmin of free play.

        """,
    }
  })
}

test "a rejected shrink is listed with its fault, and left out of the chart" with scenarios {
  with_tool(() => {
    printed = run_command("{twelve_pins} --angles 1000 --step 0.005 --max-change 0.02").stdout
    expect printed.contains("\n         0      binds\n         5         20       5.00 ")
    expect read_file("out/load.svg") is some(svg) and not svg.contains("trim only")
  })
}

test "one size can have a tolerance of its own" with scenarios {
  size = each("ring", "pin", "offset", "profile")
  arguments = "{twelve_pins.replace("0.005", "0")} --{size}-tolerance 0.024"
  with_tool(() => {
    // With no shrink, each of the four closes the gap by its whole amount.
    printed = run_command("{arguments} {quickly} --max-change 0.03").stdout
    expect printed.contains("\n         0         30       6.00 ")
  })
}

test "a little free play isn't reported as none" with scenarios {
  set_time_limit(120s)
  sizes = "--pins 30 --ring-radius 500 --pin-radius 12 --offset 12 --tolerance 0"
  with_tool(() => {
    // A gap of 0.00014 each way, on a lever of 12 x 29, is 0.003 arcmin.
    printed = run_command("{sizes} --angles 1000 --step 0.0002 --max-change 0.0002 -o out").stdout
    expect printed.contains("shrink 0.2 um and trim 0 um, for at most 0.01 arcmin")
  })
}

test "a load that's too great for the model is pointed out" with scenarios {
  // The peak force is near 4 x 20000 / (27.5 x 12) N, so these give about 0.14 and 0.5 mm.
  (stiffness, is_too_soft) = each((2.0, false), (0.5, true))
  with_tool(() => {
    printed = run_command("{twelve_pins} {quickly} --stiffness {stiffness}").stdout
    expect printed.contains("Recommended") and printed.contains("don't rely") == is_too_soft
  })
}

test "a width adds the worst load and the stress, and the warning goes by that load"
    with scenarios {
  sizes = "--pins 16 --ring-radius 40 --pin-radius 3 --offset 1.5 --tolerance 0.05 -o out"
  plastic = "--torque 15 --stiffness 1.8 --width 8 --modulus 3.5"
  with_tool(() => {
    expect run_command("{sizes} {plastic} --angles 1000 --step 0.08 --max-change 0.32")
      == CommandResult {
        stdout: """
          16 pins, 15 lobes, ratio 15:1
          Tried 5 shrinks, each with the least trim that runs, at 1024 shaft angles.
          Loads are for 15 N m, on contacts of 1.8 N/um.
          Stress is for a width of 8 mm and a modulus of 3.5 GPa.

              shrink       trim  least gap drawn play worst play     loaded peak force worst load     stress
                  um         um         um     arcmin     arcmin       pins          N          N        MPa
                   0        240      40.00      74.12     118.88        4-5      234.5      264.4        128
                  80        160      40.00      69.32     114.10        4-5      236.8      266.3        129
                 160         80      40.00      64.51     109.33        4-5      238.9      268.2        129
                 240          0      35.65      59.69     104.57        4-5      241.0      270.1        130
                 320        -80      23.41      54.86      99.79        4-5      243.0      272.0        131  <- best

          Recommended: shrink 320 um and trim -80 um, for at most 99.79 arcmin of free play.
          That's the largest shrink tried, so a larger --max-change may do better.
          A contact gives by over a tenth of the offset, so don't rely on the loads.

          """,
      }
  })
}

const forty_pins = "--pins 40 --ring-radius 64 --pin-radius 3 --offset 1.3 --tolerance 0.002 -o out"
const up_to_30 = "--torque 400 --angles 1000 --max-change 0.03"
const up_to_20 = "--torque 200 --angles 1000 --step 0.005 --max-change 0.02"

test "a limit on the load gives up a little play" with scenarios {
  set_time_limit(120s)
  with_tool(() => {
    expect run_command("{forty_pins} {up_to_30} --max-load 1900") == CommandResult {
      stdout: """
        40 pins, 39 lobes, ratio 39:1
        Tried 31 shrinks, each with the least trim that runs, at 1040 shaft angles.
        Loads are for 400 N m, on contacts of 500 N/um.
        Limits: 1900 N.

            shrink       trim  least gap drawn play worst play     loaded peak force worst load
                um         um         um     arcmin     arcmin       pins          N          N
                 0          9       1.00       1.23       1.93       9-10     1404.0     1788.3
                 3          6       1.00       1.06       1.76        8-9     1462.1     1829.4
                 6          3       0.83       0.89       1.59        8-9     1516.1     1863.8
                 8          1       0.18       0.78       1.48        8-9     1552.5     1885.9  <- best
                 9          1       0.81       0.86       1.56        7-8     1600.4     1918.9  over
                12         -1       0.64       0.82       1.53        7-8     1672.6     1976.3  over
                15         -3       0.42       0.79       1.49        7-8     1747.9     2035.1  over
                18         -5       0.20       0.76       1.46        6-7     1819.6     2095.1  over
                21         -6       0.96       0.86       1.56        6-7     1902.9     2158.9  over
                24         -8       0.72       0.83       1.53        6-7     1964.6     2199.8  over
                27        -10       0.47       0.79       1.49        6-7     2028.1     2242.0  over
                30        -12       0.22       0.76       1.46        6-7     2089.0     2282.4  over

        Recommended: shrink 8 um and trim 1 um, for at most 1.48 arcmin of free play.

        """,
    }

    // A root is 64 - 1.3 - 3 from the center, less the shrink and the trim.
    expect read_file("out/outline.csv") is some(csv) and csv.contains("\n59.691000000,0.000000000,")
    expect read_file("out/load.svg") is some(svg) and svg.contains("shrink 8 um and trim 1 um")
  })
}

test "both limits have to be kept" with scenarios {
  set_time_limit(120s)
  limits = "--width 15 --max-load 2100 --max-stress 1795"
  with_tool(() => {
    expect run_command("{forty_pins} {up_to_30} {limits}") == CommandResult {
      stdout: """
        40 pins, 39 lobes, ratio 39:1
        Tried 31 shrinks, each with the least trim that runs, at 1040 shaft angles.
        Loads are for 400 N m, on contacts of 500 N/um.
        Stress is for a width of 15 mm and a modulus of 115 GPa.
        Limits: 2100 N and 1795 MPa.

            shrink       trim  least gap drawn play worst play     loaded peak force worst load     stress
                um         um         um     arcmin     arcmin       pins          N          N        MPa
                 0          9       1.00       1.23       1.93       9-10     1404.0     1788.3       1728
                 3          6       1.00       1.06       1.76        8-9     1462.1     1829.4       1744
                 6          3       0.83       0.89       1.59        8-9     1516.1     1863.8       1754
                 9          1       0.81       0.86       1.56        7-8     1600.4     1918.9       1773
                12         -1       0.64       0.82       1.53        7-8     1672.6     1976.3       1788
                13         -2       0.23       0.77       1.47        7-8     1688.3     1988.5       1791  <- best
                15         -3       0.42       0.79       1.49        7-8     1747.9     2035.1       1799  over
                18         -5       0.20       0.76       1.46        6-7     1819.6     2095.1       1803  over
                21         -6       0.96       0.86       1.56        6-7     1902.9     2158.9       1810  over
                24         -8       0.72       0.83       1.53        6-7     1964.6     2199.8       1818  over
                27        -10       0.47       0.79       1.49        6-7     2028.1     2242.0       1827  over
                30        -12       0.22       0.76       1.46        6-7     2089.0     2282.4       1837  over

        Recommended: shrink 13 um and trim -2 um, for at most 1.47 arcmin of free play.

        """,
    }
  })
}

test "a load that's printed as the limit is within it" with scenarios {
  grid = "--angles 1000 --step 0.012 --max-change 0.048"
  limits = "--width 10 --max-load 5495.2 --max-stress 2300"
  with_tool(() => {
    expect run_command("{twelve_pins} --torque 200 {grid} {limits}") == CommandResult {
      stdout: """
        12 pins, 11 lobes, ratio 11:1
        Tried 5 shrinks, each with the least trim that runs, at 1008 shaft angles.
        Loads are for 200 N m, on contacts of 500 N/um.
        Stress is for a width of 10 mm and a modulus of 115 GPa.
        Limits: 5495.2 N and 2300 MPa.

            shrink       trim  least gap drawn play worst play     loaded peak force worst load     stress
                um         um         um     arcmin     arcmin       pins          N          N        MPa
                 0         24       4.00       6.11       9.73        2-3     4450.5     5319.5       2106
                12         12       4.00       5.52       9.14        2-3     4550.3     5407.7       2130
                24          0       3.65       4.94       8.58        2-3     4633.5     5495.2       2153  <- best
                36        -12       1.87       4.35       8.01        2-3     4730.3     5585.3       2176  over
                48        -12      11.72       6.81      10.45        2-3     5283.4     6112.2       2302  over

        Recommended: shrink 24 um and trim 0 um, for at most 8.58 arcmin of free play.

        """,
    }
  })
}

test "the stress can be limited alone, and a shrink that binds isn't over" with scenarios {
  with_tool(() => {
    expect run_command("{twelve_pins} {up_to_20} --width 10 --max-stress 2140") == CommandResult {
      stdout: """
        12 pins, 11 lobes, ratio 11:1
        Tried 5 shrinks, each with the least trim that runs, at 1008 shaft angles.
        Loads are for 200 N m, on contacts of 500 N/um.
        Stress is for a width of 10 mm and a modulus of 115 GPa.
        Limits: 2140 MPa.

            shrink       trim  least gap drawn play worst play     loaded peak force worst load     stress
                um         um         um     arcmin     arcmin       pins          N          N        MPa
                 0      binds
                 5         20       5.00       6.12       9.74        2-3     4532.9     5391.7       2125
                10         15       5.00       5.88       9.50        2-3     4563.6     5419.8       2135  <- best
                15         10       5.00       5.63       9.27        2-3     4611.1     5459.5       2145  over
                20          5       4.97       5.39       9.04        2-3     4642.0     5497.9       2155  over

        Recommended: shrink 10 um and trim 15 um, for at most 9.50 arcmin of free play.

        """,
    }
  })
}

const only_least_trims =
  "only each shrink's least trim was tried, so a larger --max-change or --step may do better"

test "if no profile is within the limits, the closest is named and nothing is written"
    with scenarios {
  (limits, figures) = each(
    ("--width 10 --max-load 9000 --max-stress 1500", "5391.7 N and 2125 MPa"),
    ("--width 10 --max-load 5000", "5391.7 N and 2125 MPa"),
    ("--max-load 5000", "5391.7 N"),
  )

  problem = "no profile is within the limits; the closest is shrink 5 um, at {figures}"
  with_tool(() => {
    expect run_command("{twelve_pins} {up_to_20} {limits}")
      == CommandResult { exit_code: 1, stderr: "disc: {problem}; {only_least_trims}\n" }
    expect read_file("out/outline.csv") is none and read_file("out/load.svg") is none
  })
}

const eleven_pins = "--pins 11 --ring-radius 40 --pin-radius 4 --offset 1.9 --tolerance 0.02 -o out"

test "a refusal for the limits says how to try a deeper trim, and that finds a profile"
    with scenarios {
  set_time_limit(120s)
  arguments = "{eleven_pins} --torque 10 --max-load 700 --angles 1000"
  problem = "no profile is within the limits; the closest is shrink 100 um, at 851.8 N"
  with_tool(() => {
    expect run_command("{arguments} --step 0.005")
      == CommandResult { exit_code: 1, stderr: "disc: {problem}; {only_least_trims}\n" }
    expect run_command("{arguments} --step 0.02").exit_code == 0
    expect run_command("{arguments} --step 0.005 --max-change 1").exit_code == 0
  })
}

test "every refusal for the limits says what else to try" (
  recipe: Recipe,
  limits: u8,
  decimals: Decimals,
) with scenarios {
  set_time_limit(120s)
  few = recipe.with_pins_up_to(12)
  too_low = [
    "--max-load 1e-9",
    "--width 1 --max-stress 1e-9",
    "--width 1 --max-load 1e-9 --max-stress 1e9",
  ][Int(limits) % 3]
  with_tool(() => {
    refusal = run_command("{arguments_for(few)} {too_low} --decimals {decimals}")
    expect refusal.exit_code == 1
    expect refusal.stderr.ends_with("; {only_least_trims}\n") == refusal.stderr.contains("limits")
  })
}

const up_to_48 = "--torque 200 --angles 1000 --step 0.012 --max-change 0.048"

test "nine decimal places add a line to the heading" with scenarios {
  with_tool(() => {
    expect run_command("{twelve_pins} {up_to_48} --decimals 9") == CommandResult {
      stdout: """
        12 pins, 11 lobes, ratio 11:1
        Tried 5 shrinks, each with the least trim that runs, at 1008 shaft angles.
        Loads are for 200 N m, on contacts of 500 N/um.
        The outline is written to 9 decimal places.

            shrink       trim  least gap drawn play worst play     loaded peak force
                um         um         um     arcmin     arcmin       pins          N
                 0         24       4.00       6.11       9.73        2-3     4450.5
                12         12       4.00       5.52       9.14        2-3     4550.3
                24          0       3.65       4.94       8.58        2-3     4633.5
                36        -12       1.87       4.35       8.01        2-3     4730.3  <- best
                48        -12      11.72       6.81      10.45        2-3     5283.4

        Recommended: shrink 36 um and trim -12 um, for at most 8.01 arcmin of free play.

        """,
    }
  })
}

test "six decimal places add a line to the heading, and shorten the outline's numbers"
    with scenarios {
  options = "--profile-tolerance 0.005006 --decimals 6"
  with_tool(() => {
    expect run_command("{twelve_pins} {up_to_48} {options}") == CommandResult {
      stdout: """
        12 pins, 11 lobes, ratio 11:1
        Tried 5 shrinks, each with the least trim that runs, at 1008 shaft angles.
        Loads are for 200 N m, on contacts of 500 N/um.
        The outline is written to 6 decimal places.

            shrink       trim  least gap drawn play worst play     loaded peak force
                um         um         um     arcmin     arcmin       pins          N
                 0         24       3.99       6.11       9.73        2-3     4450.5
                12         12       3.99       5.52       9.14        2-3     4550.3
                24          0       3.64       4.94       8.59        2-3     4633.5
                36        -12       1.86       4.35       8.01        2-3     4730.3  <- best
                48        -12      11.71       6.81      10.45        2-3     5283.4

        Recommended: shrink 36 um and trim -12 um, for at most 8.01 arcmin of free play.

        """,
    }

    expect read_file("out/outline.csv") is some(csv) and csv.contains("\n42.476000,0.000000,")
  })
}

test "the heading gives the decimal places after the limits" with scenarios {
  set_time_limit(120s)
  grid = "--torque 400 --angles 1000 --step 0.004 --max-change 0.012"
  options = "--width 15 --max-load 1975 --profile-tolerance 0.002073 --decimals 7"
  with_tool(() => {
    expect run_command("{forty_pins} {grid} {options}") == CommandResult {
      stdout: """
        40 pins, 39 lobes, ratio 39:1
        Tried 4 shrinks, each with the least trim that runs, at 1040 shaft angles.
        Loads are for 400 N m, on contacts of 500 N/um.
        Stress is for a width of 15 mm and a modulus of 115 GPa.
        Limits: 1975 N.
        The outline is written to 7 decimal places.

            shrink       trim  least gap drawn play worst play     loaded peak force worst load     stress
                um         um         um     arcmin     arcmin       pins          N          N        MPa
                 0         12       3.92       1.64       2.35        8-9     1505.8     1857.5       1758
                 4          8       3.92       1.41       2.12          8     1578.6     1901.3       1773
                 8          4       3.11       1.19       1.90        7-8     1636.8     1950.2       1785  <- best
                12          0       1.56       0.96       1.67        7-8     1700.0     1999.9       1796  over

        Recommended: shrink 8 um and trim 4 um, for at most 1.90 arcmin of free play.
        As written, it bears at most 1950.2 N and 1786 MPa.

        """,
    }
  })
}

test "a loose disc can be written to eight places" with scenarios {
  sizes = "--pins 16 --ring-radius 40 --pin-radius 3 --offset 1.5 --tolerance 0.05 -o out"
  grid = "--torque 15 --angles 1000 --step 0.08 --max-change 0.32"
  options = "--profile-tolerance 0.050005 --decimals 8"
  with_tool(() => {
    expect run_command("{sizes} {grid} {options}") == CommandResult {
      stdout: """
        16 pins, 15 lobes, ratio 15:1
        Tried 5 shrinks, each with the least trim that runs, at 1024 shaft angles.
        Loads are for 15 N m, on contacts of 500 N/um.
        The outline is written to 8 decimal places.

            shrink       trim  least gap drawn play worst play     loaded peak force
                um         um         um     arcmin     arcmin       pins          N
                 0        240      39.99      74.12     118.88        1-2      685.6
                80        160      39.99      69.32     114.10        1-2      686.3
               160         80      39.99      64.51     109.33        1-2      687.1
               240          0      35.64      59.69     104.57        1-2      687.9
               320        -80      23.41      54.86      99.80        1-2      689.5  <- best

        Recommended: shrink 320 um and trim -80 um, for at most 99.80 arcmin of free play.
        That's the largest shrink tried, so a larger --max-change may do better.

        """,
    }
  })
}

fn saved_files() -> (Text, Text) {
  (some(csv), some(svg)) =
    (read_file("out/outline.csv"), read_file("out/load.svg")) else panic("both are saved")
  (csv, svg)
}

test "with no limits, the places change only the outline and the promised play, and nine neither"
    with scenarios {
  set_time_limit(120s)
  (decimals, play) = each((2, "9.80"), (9, "8.87"))

  // A tip of this disc is at an x that's a hair below zero.
  sizes = "--pins 21 --ring-radius 40 --pin-radius 3 --offset 1.2 --tolerance 0.005 -o out"
  with_tool(() => {
    printed = run_command("{sizes} {quickly}").stdout
    (csv, svg) = saved_files()
    expect csv.contains("\n0.000000000,")

    line = "The outline is written to {decimals} decimal places."
    stdout = printed.replace("N/um.\n", "N/um.\n{line}\n").replace("most 8.87", "most {play}")
    expect run_command("{sizes} {quickly} --decimals {decimals}") == CommandResult { stdout }
    (rounded, chart) = saved_files()
    expect chart == svg and (rounded == csv) == (decimals == 9)
    expect not rounded.contains("-0.00,")
  })
}

test "a zero in the outline has no minus sign" with scenarios {
  set_time_limit(120s)
  with_tool(() => {
    expect run_command(twelve_pins.replace("--pins 12", "--pins 13")).exit_code == 0
    csv = saved_files().0
    expect csv.lines()[8335].starts_with("0.000000000,") and not csv.contains("-0.000000000")
  })
}

test "with fewer places, a refusal for the limits names the closest and writes nothing"
    with scenarios {
  options = "--max-load 1000 --profile-tolerance 0.005126 --decimals 7"
  problem = "no profile is within the limits; the closest is shrink 5 um, at 5398.7 N"
  with_tool(() => {
    expect run_command("{twelve_pins} {up_to_20} {options}")
      == CommandResult { exit_code: 1, stderr: "disc: {problem}; {only_least_trims}\n" }
    expect read_file("out/outline.csv") is none and read_file("out/load.svg") is none
  })
}

test "a shrink whose file exceeds a limit is passed over" with scenarios {
  set_time_limit(120s)
  grid = "--torque 400 --angles 1000 --max-change 0.01"
  with_tool(() => {
    expect run_command("{forty_pins} {grid} --width 15 --max-load 1915 --decimals 3")
      == CommandResult {
        stdout: """
          40 pins, 39 lobes, ratio 39:1
          Tried 11 shrinks, each with the least trim that runs, at 1040 shaft angles.
          Loads are for 400 N m, on contacts of 500 N/um.
          Stress is for a width of 15 mm and a modulus of 115 GPa.
          Limits: 1915 N.
          The outline is written to 3 decimal places.

              shrink       trim  least gap drawn play worst play     loaded peak force worst load     stress
                  um         um         um     arcmin     arcmin       pins          N          N        MPa
                   0          9       1.00       1.23       1.93       9-10     1404.0     1788.3       1728
                   1          8       1.00       1.17       1.88        8-9     1425.4     1803.5       1734  <- best
                   2          7       1.00       1.12       1.82        8-9     1443.1     1816.5       1739  over when rounded
                   3          6       1.00       1.06       1.76        8-9     1462.1     1829.4       1744  over when rounded
                   4          5       1.00       1.00       1.71        8-9     1479.7     1841.2       1748  over when rounded
                   5          4       1.00       0.95       1.65        8-9     1498.1     1850.7       1751  over when rounded
                   6          3       0.83       0.89       1.59        8-9     1516.1     1863.8       1754  over when rounded
                   7          2       0.53       0.83       1.54        8-9     1533.7     1874.3       1758  over when rounded
                   8          1       0.18       0.78       1.48        8-9     1552.5     1885.9       1761  over when rounded
                   9          1       0.81       0.86       1.56        7-8     1600.4     1918.9       1773  over
                  10          0       0.43       0.80       1.50        7-8     1615.1     1932.2       1776  over

          Recommended: shrink 1 um and trim 8 um, for at most 1.94 arcmin of free play.
          As written, it bears at most 1912.0 N and 1823 MPa.

          """,
      }

    // A root is 64 - 1.3 - 3 from the center, less the shrink and the trim.
    (csv, svg) = saved_files()
    expect csv.contains("\n59.691,0.000,")
    expect svg.contains("shrink 1 um and trim 8 um, for at most 1.88 arcmin")
  })
}

test "the play that's promised allows for the rounding" with scenarios {
  set_time_limit(120s)
  with_tool(() => {
    expect run_command("{twelve_pins} {up_to_48} --decimals 2") == CommandResult {
      stdout: """
        12 pins, 11 lobes, ratio 11:1
        Tried 5 shrinks, each with the least trim that runs, at 1008 shaft angles.
        Loads are for 200 N m, on contacts of 500 N/um.
        The outline is written to 2 decimal places.

            shrink       trim  least gap drawn play worst play     loaded peak force
                um         um         um     arcmin     arcmin       pins          N
                 0         24       4.00       6.11       9.73        2-3     4450.5
                12         12       4.00       5.52       9.14        2-3     4550.3
                24          0       3.65       4.94       8.58        2-3     4633.5
                36        -12       1.87       4.35       8.01        2-3     4730.3  <- best
                48        -12      11.72       6.81      10.45        2-3     5283.4

        Recommended: shrink 36 um and trim -12 um, for at most 9.21 arcmin of free play.

        """,
    }
  })
}

test "the rounding can put a shrink over the stress alone" with scenarios {
  set_time_limit(120s)
  options = "--width 10 --max-stress 2180 --decimals 3"
  with_tool(() => {
    expect run_command("{twelve_pins} {up_to_48} {options}") == CommandResult {
      stdout: """
        12 pins, 11 lobes, ratio 11:1
        Tried 5 shrinks, each with the least trim that runs, at 1008 shaft angles.
        Loads are for 200 N m, on contacts of 500 N/um.
        Stress is for a width of 10 mm and a modulus of 115 GPa.
        Limits: 2180 MPa.
        The outline is written to 3 decimal places.

            shrink       trim  least gap drawn play worst play     loaded peak force worst load     stress
                um         um         um     arcmin     arcmin       pins          N          N        MPa
                 0         24       4.00       6.11       9.73        2-3     4450.5     5319.5       2106
                12         12       4.00       5.52       9.14        2-3     4550.3     5407.7       2130  <- best
                24          0       3.65       4.94       8.58        2-3     4633.5     5495.2       2153  over when rounded
                36        -12       1.87       4.35       8.01        2-3     4730.3     5585.3       2176  over when rounded
                48        -12      11.72       6.81      10.45        2-3     5283.4     6112.2       2302  over

        Recommended: shrink 12 um and trim 12 um, for at most 9.30 arcmin of free play.
        As written, it bears at most 5499.4 N and 2163 MPa.

        """,
    }
  })
}

test "the winner stays if its file is within the limit too" with scenarios {
  set_time_limit(120s)
  with_tool(() => {
    expect run_command("{twelve_pins} {up_to_48} --max-load 5600 --decimals 4") == CommandResult {
      stdout: """
        12 pins, 11 lobes, ratio 11:1
        Tried 5 shrinks, each with the least trim that runs, at 1008 shaft angles.
        Loads are for 200 N m, on contacts of 500 N/um.
        Limits: 5600 N.
        The outline is written to 4 decimal places.

            shrink       trim  least gap drawn play worst play     loaded peak force worst load
                um         um         um     arcmin     arcmin       pins          N          N
                 0         24       4.00       6.11       9.73        2-3     4450.5     5319.5
                12         12       4.00       5.52       9.14        2-3     4550.3     5407.7
                24          0       3.65       4.94       8.58        2-3     4633.5     5495.2
                36        -12       1.87       4.35       8.01        2-3     4730.3     5585.3  <- best
                48        -12      11.72       6.81      10.45        2-3     5283.4     6112.2  over

        Recommended: shrink 36 um and trim -12 um, for at most 8.02 arcmin of free play.
        As written, it bears at most 5590.4 N.

        """,
    }
  })
}

test "a shrink with more play than the recommended one isn't passed over" with scenarios {
  set_time_limit(120s)
  options = "--width 10 --max-load 6200 --decimals 2"
  with_tool(() => {
    expect run_command("{twelve_pins} {up_to_48} {options}") == CommandResult {
      stdout: """
        12 pins, 11 lobes, ratio 11:1
        Tried 5 shrinks, each with the least trim that runs, at 1008 shaft angles.
        Loads are for 200 N m, on contacts of 500 N/um.
        Stress is for a width of 10 mm and a modulus of 115 GPa.
        Limits: 6200 N.
        The outline is written to 2 decimal places.

            shrink       trim  least gap drawn play worst play     loaded peak force worst load     stress
                um         um         um     arcmin     arcmin       pins          N          N        MPa
                 0         24       4.00       6.11       9.73        2-3     4450.5     5319.5       2106
                12         12       4.00       5.52       9.14        2-3     4550.3     5407.7       2130
                24          0       3.65       4.94       8.58        2-3     4633.5     5495.2       2153  <- best
                36        -12       1.87       4.35       8.01        2-3     4730.3     5585.3       2176  over when rounded
                48        -12      11.72       6.81      10.45        2-3     5283.4     6112.2       2302

        Recommended: shrink 24 um and trim 0 um, for at most 9.66 arcmin of free play.
        As written, it bears at most 6125.5 N and 2351 MPa.

        """,
    }
  })
}

test "if every shrink is passed over, nothing is written" with scenarios {
  set_time_limit(120s)
  problem = "at 2 places no outline is within the limits; try a larger --decimals"
  with_tool(() => {
    expect run_command("{twelve_pins} {up_to_48} --max-load 6000 --decimals 2")
      == CommandResult { exit_code: 1, stderr: "disc: {problem}\n" }
    expect read_file("out/outline.csv") is none and read_file("out/load.svg") is none
  })
}

test "too few places for the lobes are refused, and the old files stay" with scenarios {
  sizes = "--pins 5 --ring-radius 4 --pin-radius 1 --offset 0.002 --tolerance 0 -o out"
  problem = "at 2 places the outline would bind, fold or lose its lobes; try a larger --decimals"
  with_tool(() => {
    write_file("out/outline.csv", "old")
    write_file("out/load.svg", "old")
    expect run_command("{sizes} --angles 1000 --step 0.0002 --max-change 0.001 --decimals 2")
      == CommandResult { exit_code: 1, stderr: "disc: {problem}\n" }
    expect saved_files() == ("old", "old")
  })
}

test "places at which the disc would slip past the pins are refused" with scenarios {
  set_time_limit(120s)
  sizes = "--pins 30 --ring-radius 20 --pin-radius 1 --offset 0.201 --tolerance 0.05 -o out"
  arguments = "{sizes} --max-change 0.5 --angles 1000"
  decimals = each(2, 3)
  problem = "at {decimals} places the outline would slip past the pins; try a larger --decimals"
  with_tool(() => {
    expect run_command("{arguments} --decimals {decimals}")
      == CommandResult { exit_code: 1, stderr: "disc: {problem}\n" }
    expect read_file("out/outline.csv") is none and read_file("out/load.svg") is none
    expect run_command("{arguments} --decimals 4").exit_code == 0
  })
}

fn expect_refusal(arguments: Str, message: Str) {
  refusal = run_command(arguments)
  expect refusal.exit_code == 2 and refusal.stdout == ""
  expect refusal.stderr.contains(message)
}

test "sizes that describe no reducer are refused" with scenarios {
  with_tool(() => {
    expect_refusal("", "--pins")
    expect_refusal(twelve_pins.replace("--pins 12", "--pins 2"), "from 3 to 1000")
    expect_refusal(twelve_pins.replace("2.5", "0"), "above 0")
    expect_refusal(twelve_pins.replace("2.5", "nan"), "--offset")
    expect_refusal(twelve_pins.replace("0.005", "-0.005"), "from 0 to")
    expect_refusal("{twelve_pins} --torque 0", "from 1e-9 to 1e9")
    expect_refusal("{twelve_pins} --angles 999", "from 1000 to 100000")
    expect_refusal("{twelve_pins} --width 0", "above 0")
    expect_refusal("{twelve_pins} --width 10 --modulus 0", "from 1e-9 to 1e9")
    expect_refusal("{twelve_pins} --modulus 115", "--width")
    expect_refusal("{twelve_pins} --torque 200 --angles 1000 --max-stress 1500", "--width")
    expect_refusal("{twelve_pins} --max-load 0", "from 1e-9 to 1e9")
    expect_refusal("{twelve_pins} --width 10 --max-stress 2e9", "from 1e-9 to 1e9")
    expect_refusal("{twelve_pins} --step 0.000001", "at most 10000 steps")
    expect_refusal("{twelve_pins} --pin-tolerance 5", "pin radius has to be above")
    expect_refusal("{twelve_pins} --offset-tolerance 2.5", "offset has to be above")
    expect_refusal("{twelve_pins} --ring-tolerance 20", "below the ring radius")
    expect_refusal(twelve_pins.replace("--pin-radius 5", "--pin-radius 13"), "too large to fit")
  })
}

test "the places have to be a whole number from 2 to 9, and the help lists them" with scenarios {
  with_tool(() => {
    for wrong in ["1", "10", "4.5", "-3", "four"] {
      expect_refusal("{twelve_pins} --torque 200 --angles 1000 --decimals {wrong}", "--decimals")
    }

    expect run_command("--help").stdout.contains("--decimals")
  })
}

test "nothing is written if no profile runs" with scenarios {
  (arguments, message) = each(
    (
      twelve_pins.replace("2.5", "4.1"),
      "the profile folds over itself; try smaller pins or a smaller offset",
    ),
    (
      twelve_pins.replace("0.005", "0.1"),
      "no profile runs without binding; try tighter tolerances or a larger --max-change",
    ),
    (
      twelve_pins.replace("2.5", "0.01"),
      "the lobes slip past the pins; try tighter tolerances or a larger offset",
    ),
  )

  limit = each("", " --torque 200 --max-load 5000")
  with_tool(() => {
    expect run_command("{arguments} {quickly}{limit}")
      == CommandResult { exit_code: 1, stderr: "disc: {message}\n" }
    expect read_file("out/outline.csv") is none and read_file("out/load.svg") is none
  })
}

test "a folder that can't be written is reported" with scenarios {
  with_tool(() => {
    write_file("out", "a file is in the way")
    failure = run_command("{twelve_pins} {quickly}")
    expect failure.exit_code == 3 and failure.stdout == "" and failure.stderr.contains("out")
  })
}

test "if the outline can't be saved, the chart stays as it was" with scenarios {
  with_tool(() => {
    write_file("out/outline.csv/x", "a folder is in the way")
    write_file("out/load.svg", "old")
    failure = run_command("{twelve_pins} {quickly}")
    expect failure.exit_code == 3
      and failure.stdout == ""
      and failure.stderr.contains("outline.csv")
    expect read_file("out/load.svg") == "old"
  })
}

test "if the chart can't be saved, the outline still is" with scenarios {
  with_tool(() => {
    write_file("out/load.svg/x", "a folder is in the way")
    failure = run_command("{twelve_pins} {quickly}")
    expect failure.exit_code == 3 and failure.stdout == "" and failure.stderr.contains("load.svg")
    expect read_file("out/outline.csv") is some(csv) and csv.starts_with("x_mm")
  })
}

test "whatever fails while both are being saved, each is whole, and the chart is never the newer"
    with scenarios {
  set_time_limit(120s)
  small = "--pins 3 --ring-radius 1 --pin-radius 0.1 --offset 0.1 --tolerance 0 --max-change 0.001"
  with_tool(() => {
    write_file("out/outline.csv", "old")
    write_file("out/load.svg", "old")
    ended = simulate(() => run_command("{small} --angles 1000 -o out"))
    (some(csv), some(svg)) =
      (read_file("out/outline.csv"), read_file("out/load.svg")) else panic("neither is lost")
    expect csv == "old" or csv.lines().last() == csv.lines().get(1)
    expect svg == "old" or (svg.ends_with("</svg>\n") and csv != "old")
    expect ended.exit_code != 0 or svg != "old"
  })
}
