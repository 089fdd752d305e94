// The command with `--width`, `--max-load` and `--max-stress`.
import server/scenarios { CommandResult, read_file, run_command }
import ./decimals { Decimals }
import ./design { Tolerances }
import ./main {
  expect_no_files, fives_to_20, forty_pins, ones_to_30, only_least_trims, twelve_pins,
  twelves_to_48, with_tool,
}
import ./samples { Recipe }

test "a width adds the worst load and the stress, and the warning goes by that load"
    with scenarios {
  sizes = "--pins 16 --ring-radius 40 --pin-radius 3 --offset 1.5 --tolerance 0.05 -o out"
  plastic = "--torque 15 --stiffness 1.8 --width 8 --modulus 3.5"
  with_tool(() => {
    expect run_command("{sizes} {plastic} --angles 1000 --step 0.08 --max-change 0.32")
      == CommandResult {
        stdout: """
          16 pins, 15 lobes, ratio 15:1
          Tried 5 shrinks, each with the least trim that runs, at 1024 shaft angles.
          Loads are for 15 N m, on contacts of 1.8 N/um.
          Stress is for a width of 8 mm and a modulus of 3.5 GPa.

              shrink       trim  least gap drawn play worst play     loaded peak force worst load     stress
                  um         um         um     arcmin     arcmin       pins          N          N        MPa
                   0        240      40.00      74.12     118.88        4-5      234.5      264.4        128
                  80        160      40.00      69.32     114.10        4-5      236.8      266.3        129
                 160         80      40.00      64.51     109.33        4-5      238.9      268.2        129
                 240          0      35.65      59.69     104.57        4-5      241.0      270.1        130
                 320        -80      23.41      54.86      99.79        4-5      243.0      272.0        131  <- best

          Recommended: shrink 320 um and trim -80 um, for at most 99.79 arcmin of free play.
          That's the largest shrink tried, so a larger --max-change may do better.
          A contact gives by over a tenth of the offset, so don't rely on the loads.

          """,
      }
  })
}

test "a limit on the load gives up a little play" with scenarios {
  set_time_limit(120s)
  with_tool(() => {
    expect run_command("{forty_pins} --torque 400 {ones_to_30} --max-load 1900") == CommandResult {
      stdout: """
        40 pins, 39 lobes, ratio 39:1
        Tried 31 shrinks, each with the least trim that runs, at 1040 shaft angles.
        Loads are for 400 N m, on contacts of 500 N/um.
        Limits: 1900 N.

            shrink       trim  least gap drawn play worst play     loaded peak force worst load
                um         um         um     arcmin     arcmin       pins          N          N
                 0          9       1.00       1.23       1.93       9-10     1404.0     1788.3
                 3          6       1.00       1.06       1.76        8-9     1462.1     1829.4
                 6          3       0.83       0.89       1.59        8-9     1516.1     1863.8
                 8          1       0.18       0.78       1.48        8-9     1552.5     1885.9  <- best
                 9          1       0.81       0.86       1.56        7-8     1600.4     1918.9  over
                12         -1       0.64       0.82       1.53        7-8     1672.6     1976.3  over
                15         -3       0.42       0.79       1.49        7-8     1747.9     2035.1  over
                18         -5       0.20       0.76       1.46        6-7     1819.6     2095.1  over
                21         -6       0.96       0.86       1.56        6-7     1902.9     2158.9  over
                24         -8       0.72       0.83       1.53        6-7     1964.6     2199.8  over
                27        -10       0.47       0.79       1.49        6-7     2028.1     2242.0  over
                30        -12       0.22       0.76       1.46        6-7     2089.0     2282.4  over

        Recommended: shrink 8 um and trim 1 um, for at most 1.48 arcmin of free play.

        """,
    }

    // A root is 64 - 1.3 - 3 from the center, less the shrink and the trim.
    expect read_file("out/outline.csv") is some(csv) and csv.contains("\n59.691000000,0.000000000,")
    expect read_file("out/load.svg") is some(svg) and svg.contains("shrink 8 um and trim 1 um")
  })
}

test "the stress can be limited alone, and a shrink that binds isn't over" with scenarios {
  with_tool(() => {
    expect run_command("{twelve_pins} --torque 200 {fives_to_20} --width 10 --max-stress 2140")
      == CommandResult {
        stdout: """
          12 pins, 11 lobes, ratio 11:1
          Tried 5 shrinks, each with the least trim that runs, at 1008 shaft angles.
          Loads are for 200 N m, on contacts of 500 N/um.
          Stress is for a width of 10 mm and a modulus of 115 GPa.
          Limits: 2140 MPa.

              shrink       trim  least gap drawn play worst play     loaded peak force worst load     stress
                  um         um         um     arcmin     arcmin       pins          N          N        MPa
                   0      binds
                   5         20       5.00       6.12       9.74        2-3     4532.9     5391.7       2125
                  10         15       5.00       5.88       9.50        2-3     4563.6     5419.8       2135  <- best
                  15         10       5.00       5.63       9.27        2-3     4611.1     5459.5       2145  over
                  20          5       4.97       5.39       9.04        2-3     4642.0     5497.9       2155  over

          Recommended: shrink 10 um and trim 15 um, for at most 9.50 arcmin of free play.

          """,
      }
  })
}

test "both limits have to be kept" with scenarios {
  set_time_limit(120s)
  limits = "--width 15 --max-load 2100 --max-stress 1795"
  with_tool(() => {
    expect run_command("{forty_pins} --torque 400 {ones_to_30} {limits}") == CommandResult {
      stdout: """
        40 pins, 39 lobes, ratio 39:1
        Tried 31 shrinks, each with the least trim that runs, at 1040 shaft angles.
        Loads are for 400 N m, on contacts of 500 N/um.
        Stress is for a width of 15 mm and a modulus of 115 GPa.
        Limits: 2100 N and 1795 MPa.

            shrink       trim  least gap drawn play worst play     loaded peak force worst load     stress
                um         um         um     arcmin     arcmin       pins          N          N        MPa
                 0          9       1.00       1.23       1.93       9-10     1404.0     1788.3       1728
                 3          6       1.00       1.06       1.76        8-9     1462.1     1829.4       1744
                 6          3       0.83       0.89       1.59        8-9     1516.1     1863.8       1754
                 9          1       0.81       0.86       1.56        7-8     1600.4     1918.9       1773
                12         -1       0.64       0.82       1.53        7-8     1672.6     1976.3       1788
                13         -2       0.23       0.77       1.47        7-8     1688.3     1988.5       1791  <- best
                15         -3       0.42       0.79       1.49        7-8     1747.9     2035.1       1799  over
                18         -5       0.20       0.76       1.46        6-7     1819.6     2095.1       1803  over
                21         -6       0.96       0.86       1.56        6-7     1902.9     2158.9       1810  over
                24         -8       0.72       0.83       1.53        6-7     1964.6     2199.8       1818  over
                27        -10       0.47       0.79       1.49        6-7     2028.1     2242.0       1827  over
                30        -12       0.22       0.76       1.46        6-7     2089.0     2282.4       1837  over

        Recommended: shrink 13 um and trim -2 um, for at most 1.47 arcmin of free play.

        """,
    }
  })
}

test "a load that's printed as the limit is within it" with scenarios {
  limits = "--width 10 --max-load 5495.2 --max-stress 2300"
  with_tool(() => {
    expect run_command("{twelve_pins} --torque 200 {twelves_to_48} {limits}") == CommandResult {
      stdout: """
        12 pins, 11 lobes, ratio 11:1
        Tried 5 shrinks, each with the least trim that runs, at 1008 shaft angles.
        Loads are for 200 N m, on contacts of 500 N/um.
        Stress is for a width of 10 mm and a modulus of 115 GPa.
        Limits: 5495.2 N and 2300 MPa.

            shrink       trim  least gap drawn play worst play     loaded peak force worst load     stress
                um         um         um     arcmin     arcmin       pins          N          N        MPa
                 0         24       4.00       6.11       9.73        2-3     4450.5     5319.5       2106
                12         12       4.00       5.52       9.14        2-3     4550.3     5407.7       2130
                24          0       3.65       4.94       8.58        2-3     4633.5     5495.2       2153  <- best
                36        -12       1.87       4.35       8.01        2-3     4730.3     5585.3       2176  over
                48        -12      11.72       6.81      10.45        2-3     5283.4     6112.2       2302  over

        Recommended: shrink 24 um and trim 0 um, for at most 8.58 arcmin of free play.

        """,
    }
  })
}

test "if no profile is within the limits, the closest is named and nothing is written"
    with scenarios {
  (limits, figures) = each(
    ("--width 10 --max-load 9000 --max-stress 1500", "5391.7 N and 2125 MPa"),
    ("--width 10 --max-load 5000", "5391.7 N and 2125 MPa"),
    ("--max-load 5000", "5391.7 N"),
  )

  problem = "no profile is within the limits; the closest is shrink 5 um, at {figures}"
  with_tool(() => {
    expect run_command("{twelve_pins} --torque 200 {fives_to_20} {limits}")
      == CommandResult { exit_code: 1, stderr: "disc: {problem}; {only_least_trims}\n" }
    expect_no_files()
  })
}

const eleven_pins = "--pins 11 --ring-radius 40 --pin-radius 4 --offset 1.9 --tolerance 0.02 -o out"

test "a refusal for the limits says how to try a deeper trim, and that finds a profile"
    with scenarios {
  set_time_limit(120s)
  arguments = "{eleven_pins} --torque 10 --max-load 700 --angles 1000"
  problem = "no profile is within the limits; the closest is shrink 100 um, at 851.8 N"
  with_tool(() => {
    expect run_command("{arguments} --step 0.005")
      == CommandResult { exit_code: 1, stderr: "disc: {problem}; {only_least_trims}\n" }
    expect run_command("{arguments} --step 0.02").exit_code == 0
    expect run_command("{arguments} --step 0.005 --max-change 1").exit_code == 0
  })
}

// A search of five shrinks, whose trims are enough for the recipe's tolerances.
fn arguments_for(recipe: Recipe) -> Text {
  (design, step) = (recipe.design(), recipe.grain() * 11 + 0.000_1)
  Tolerances { ring, pin, offset, profile } = design.tolerances
  "--pins {design.pins} --ring-radius {design.ring_radius} --pin-radius {design.pin_radius} "
    + "--offset {design.offset} --tolerance {profile} --ring-tolerance {ring} --pin-tolerance {pin} "
    + "--offset-tolerance {offset} --angles 1000 --step {step} --max-change {step * 4} -o out"
}

test "every refusal for the limits says what else to try" (
  recipe: Recipe,
  limits: u8,
  decimals: Decimals,
) with scenarios {
  set_time_limit(120s)
  few = recipe.with_pins_up_to(12)
  too_low = [
    "--max-load 1e-9",
    "--width 1 --max-stress 1e-9",
    "--width 1 --max-load 1e-9 --max-stress 1e9",
  ][Int(limits) % 3]
  with_tool(() => {
    refusal = run_command("{arguments_for(few)} {too_low} --decimals {decimals}")
    expect refusal.exit_code == 1
    expect refusal.stderr.ends_with("; {only_least_trims}\n") == refusal.stderr.contains("limits")
  })
}
