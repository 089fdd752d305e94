// The command with `--decimals`: first alone, then with limits, and then with too few places.
import server/scenarios { CommandResult, read_file, run_command, write_file }
import ./main {
  expect_no_files, fives_to_20, forty_pins, only_least_trims, quickly, saved_files, twelve_pins,
  twelves_to_48, with_tool,
}

test "nine decimal places add a line to the heading" with scenarios {
  with_tool(() => {
    expect run_command("{twelve_pins} --torque 200 {twelves_to_48} --decimals 9") == CommandResult {
      stdout: """
        12 pins, 11 lobes, ratio 11:1
        Tried 5 shrinks, each with the least trim that runs, at 1008 shaft angles.
        Loads are for 200 N m, on contacts of 500 N/um.
        The outline is written to 9 decimal places.

            shrink       trim  least gap drawn play worst play     loaded peak force
                um         um         um     arcmin     arcmin       pins          N
                 0         24       4.00       6.11       9.73        2-3     4450.5
                12         12       4.00       5.52       9.14        2-3     4550.3
                24          0       3.65       4.94       8.58        2-3     4633.5
                36        -12       1.87       4.35       8.01        2-3     4730.3  <- best
                48        -12      11.72       6.81      10.45        2-3     5283.4

        Recommended: shrink 36 um and trim -12 um, for at most 8.01 arcmin of free play.

        """,
    }
  })
}

test "six decimal places add a line to the heading, and shorten the outline's numbers"
    with scenarios {
  options = "--profile-tolerance 0.005006 --decimals 6"
  with_tool(() => {
    expect run_command("{twelve_pins} --torque 200 {twelves_to_48} {options}") == CommandResult {
      stdout: """
        12 pins, 11 lobes, ratio 11:1
        Tried 5 shrinks, each with the least trim that runs, at 1008 shaft angles.
        Loads are for 200 N m, on contacts of 500 N/um.
        The outline is written to 6 decimal places.

            shrink       trim  least gap drawn play worst play     loaded peak force
                um         um         um     arcmin     arcmin       pins          N
                 0         24       3.99       6.11       9.73        2-3     4450.5
                12         12       3.99       5.52       9.14        2-3     4550.3
                24          0       3.64       4.94       8.59        2-3     4633.5
                36        -12       1.86       4.35       8.01        2-3     4730.3  <- best
                48        -12      11.71       6.81      10.45        2-3     5283.4

        Recommended: shrink 36 um and trim -12 um, for at most 8.01 arcmin of free play.

        """,
    }

    expect read_file("out/outline.csv") is some(csv) and csv.contains("\n42.476000,0.000000,")
  })
}

test "a loose disc can be written to eight places" with scenarios {
  sizes = "--pins 16 --ring-radius 40 --pin-radius 3 --offset 1.5 --tolerance 0.05 -o out"
  grid = "--angles 1000 --step 0.08 --max-change 0.32"
  options = "--profile-tolerance 0.050005 --decimals 8"
  with_tool(() => {
    expect run_command("{sizes} --torque 15 {grid} {options}") == CommandResult {
      stdout: """
        16 pins, 15 lobes, ratio 15:1
        Tried 5 shrinks, each with the least trim that runs, at 1024 shaft angles.
        Loads are for 15 N m, on contacts of 500 N/um.
        The outline is written to 8 decimal places.

            shrink       trim  least gap drawn play worst play     loaded peak force
                um         um         um     arcmin     arcmin       pins          N
                 0        240      39.99      74.12     118.88        1-2      685.6
                80        160      39.99      69.32     114.10        1-2      686.3
               160         80      39.99      64.51     109.33        1-2      687.1
               240          0      35.64      59.69     104.57        1-2      687.9
               320        -80      23.41      54.86      99.80        1-2      689.5  <- best

        Recommended: shrink 320 um and trim -80 um, for at most 99.80 arcmin of free play.
        That's the largest shrink tried, so a larger --max-change may do better.

        """,
    }
  })
}

test "the play that's promised allows for the rounding" with scenarios {
  set_time_limit(120s)
  with_tool(() => {
    expect run_command("{twelve_pins} --torque 200 {twelves_to_48} --decimals 2") == CommandResult {
      stdout: """
        12 pins, 11 lobes, ratio 11:1
        Tried 5 shrinks, each with the least trim that runs, at 1008 shaft angles.
        Loads are for 200 N m, on contacts of 500 N/um.
        The outline is written to 2 decimal places.

            shrink       trim  least gap drawn play worst play     loaded peak force
                um         um         um     arcmin     arcmin       pins          N
                 0         24       4.00       6.11       9.73        2-3     4450.5
                12         12       4.00       5.52       9.14        2-3     4550.3
                24          0       3.65       4.94       8.58        2-3     4633.5
                36        -12       1.87       4.35       8.01        2-3     4730.3  <- best
                48        -12      11.72       6.81      10.45        2-3     5283.4

        Recommended: shrink 36 um and trim -12 um, for at most 9.21 arcmin of free play.

        """,
    }
  })
}

test "with no limits, the places change only the outline and the promised play, and nine neither"
    with scenarios {
  set_time_limit(120s)
  (decimals, play) = each((2, "9.80"), (9, "8.87"))

  // A tip of this disc is at an x that's a hair below zero.
  sizes = "--pins 21 --ring-radius 40 --pin-radius 3 --offset 1.2 --tolerance 0.005 -o out"
  with_tool(() => {
    printed = run_command("{sizes} {quickly}").stdout
    (csv, svg) = saved_files()
    expect csv.contains("\n0.000000000,")

    line = "The outline is written to {decimals} decimal places."
    stdout = printed.replace("N/um.\n", "N/um.\n{line}\n").replace("most 8.87", "most {play}")
    expect run_command("{sizes} {quickly} --decimals {decimals}") == CommandResult { stdout }
    (rounded, chart) = saved_files()
    expect chart == svg and (rounded == csv) == (decimals == 9)
    expect not rounded.contains("-0.00,")
  })
}

test "the heading gives the decimal places after the limits" with scenarios {
  set_time_limit(120s)
  grid = "--angles 1000 --step 0.004 --max-change 0.012"
  options = "--width 15 --max-load 1975 --profile-tolerance 0.002073 --decimals 7"
  with_tool(() => {
    expect run_command("{forty_pins} --torque 400 {grid} {options}") == CommandResult {
      stdout: """
        40 pins, 39 lobes, ratio 39:1
        Tried 4 shrinks, each with the least trim that runs, at 1040 shaft angles.
        Loads are for 400 N m, on contacts of 500 N/um.
        Stress is for a width of 15 mm and a modulus of 115 GPa.
        Limits: 1975 N.
        The outline is written to 7 decimal places.

            shrink       trim  least gap drawn play worst play     loaded peak force worst load     stress
                um         um         um     arcmin     arcmin       pins          N          N        MPa
                 0         12       3.92       1.64       2.35        8-9     1505.8     1857.5       1758
                 4          8       3.92       1.41       2.12          8     1578.6     1901.3       1773
                 8          4       3.11       1.19       1.90        7-8     1636.8     1950.2       1785  <- best
                12          0       1.56       0.96       1.67        7-8     1700.0     1999.9       1796  over

        Recommended: shrink 8 um and trim 4 um, for at most 1.90 arcmin of free play.
        As written, it bears at most 1950.2 N and 1786 MPa.

        """,
    }
  })
}

test "the winner stays if its file is within the limit too" with scenarios {
  set_time_limit(120s)
  with_tool(() => {
    expect run_command("{twelve_pins} --torque 200 {twelves_to_48} --max-load 5600 --decimals 4")
      == CommandResult {
        stdout: """
          12 pins, 11 lobes, ratio 11:1
          Tried 5 shrinks, each with the least trim that runs, at 1008 shaft angles.
          Loads are for 200 N m, on contacts of 500 N/um.
          Limits: 5600 N.
          The outline is written to 4 decimal places.

              shrink       trim  least gap drawn play worst play     loaded peak force worst load
                  um         um         um     arcmin     arcmin       pins          N          N
                   0         24       4.00       6.11       9.73        2-3     4450.5     5319.5
                  12         12       4.00       5.52       9.14        2-3     4550.3     5407.7
                  24          0       3.65       4.94       8.58        2-3     4633.5     5495.2
                  36        -12       1.87       4.35       8.01        2-3     4730.3     5585.3  <- best
                  48        -12      11.72       6.81      10.45        2-3     5283.4     6112.2  over

          Recommended: shrink 36 um and trim -12 um, for at most 8.02 arcmin of free play.
          As written, it bears at most 5590.4 N.

          """,
      }
  })
}

test "a shrink whose file exceeds a limit is passed over" with scenarios {
  set_time_limit(120s)
  grid = "--angles 1000 --max-change 0.01"
  with_tool(() => {
    expect run_command("{forty_pins} --torque 400 {grid} --width 15 --max-load 1915 --decimals 3")
      == CommandResult {
        stdout: """
          40 pins, 39 lobes, ratio 39:1
          Tried 11 shrinks, each with the least trim that runs, at 1040 shaft angles.
          Loads are for 400 N m, on contacts of 500 N/um.
          Stress is for a width of 15 mm and a modulus of 115 GPa.
          Limits: 1915 N.
          The outline is written to 3 decimal places.

              shrink       trim  least gap drawn play worst play     loaded peak force worst load     stress
                  um         um         um     arcmin     arcmin       pins          N          N        MPa
                   0          9       1.00       1.23       1.93       9-10     1404.0     1788.3       1728
                   1          8       1.00       1.17       1.88        8-9     1425.4     1803.5       1734  <- best
                   2          7       1.00       1.12       1.82        8-9     1443.1     1816.5       1739  over when rounded
                   3          6       1.00       1.06       1.76        8-9     1462.1     1829.4       1744  over when rounded
                   4          5       1.00       1.00       1.71        8-9     1479.7     1841.2       1748  over when rounded
                   5          4       1.00       0.95       1.65        8-9     1498.1     1850.7       1751  over when rounded
                   6          3       0.83       0.89       1.59        8-9     1516.1     1863.8       1754  over when rounded
                   7          2       0.53       0.83       1.54        8-9     1533.7     1874.3       1758  over when rounded
                   8          1       0.18       0.78       1.48        8-9     1552.5     1885.9       1761  over when rounded
                   9          1       0.81       0.86       1.56        7-8     1600.4     1918.9       1773  over
                  10          0       0.43       0.80       1.50        7-8     1615.1     1932.2       1776  over

          Recommended: shrink 1 um and trim 8 um, for at most 1.94 arcmin of free play.
          As written, it bears at most 1912.0 N and 1823 MPa.

          """,
      }

    // A root is 64 - 1.3 - 3 from the center, less the shrink and the trim.
    (csv, svg) = saved_files()
    expect csv.contains("\n59.691,0.000,")
    expect svg.contains("shrink 1 um and trim 8 um, for at most 1.88 arcmin")
  })
}

test "the rounding can put a shrink over the stress alone" with scenarios {
  set_time_limit(120s)
  options = "--width 10 --max-stress 2180 --decimals 3"
  with_tool(() => {
    expect run_command("{twelve_pins} --torque 200 {twelves_to_48} {options}") == CommandResult {
      stdout: """
        12 pins, 11 lobes, ratio 11:1
        Tried 5 shrinks, each with the least trim that runs, at 1008 shaft angles.
        Loads are for 200 N m, on contacts of 500 N/um.
        Stress is for a width of 10 mm and a modulus of 115 GPa.
        Limits: 2180 MPa.
        The outline is written to 3 decimal places.

            shrink       trim  least gap drawn play worst play     loaded peak force worst load     stress
                um         um         um     arcmin     arcmin       pins          N          N        MPa
                 0         24       4.00       6.11       9.73        2-3     4450.5     5319.5       2106
                12         12       4.00       5.52       9.14        2-3     4550.3     5407.7       2130  <- best
                24          0       3.65       4.94       8.58        2-3     4633.5     5495.2       2153  over when rounded
                36        -12       1.87       4.35       8.01        2-3     4730.3     5585.3       2176  over when rounded
                48        -12      11.72       6.81      10.45        2-3     5283.4     6112.2       2302  over

        Recommended: shrink 12 um and trim 12 um, for at most 9.30 arcmin of free play.
        As written, it bears at most 5499.4 N and 2163 MPa.

        """,
    }
  })
}

test "a shrink with more play than the recommended one isn't passed over" with scenarios {
  set_time_limit(120s)
  options = "--width 10 --max-load 6200 --decimals 2"
  with_tool(() => {
    expect run_command("{twelve_pins} --torque 200 {twelves_to_48} {options}") == CommandResult {
      stdout: """
        12 pins, 11 lobes, ratio 11:1
        Tried 5 shrinks, each with the least trim that runs, at 1008 shaft angles.
        Loads are for 200 N m, on contacts of 500 N/um.
        Stress is for a width of 10 mm and a modulus of 115 GPa.
        Limits: 6200 N.
        The outline is written to 2 decimal places.

            shrink       trim  least gap drawn play worst play     loaded peak force worst load     stress
                um         um         um     arcmin     arcmin       pins          N          N        MPa
                 0         24       4.00       6.11       9.73        2-3     4450.5     5319.5       2106
                12         12       4.00       5.52       9.14        2-3     4550.3     5407.7       2130
                24          0       3.65       4.94       8.58        2-3     4633.5     5495.2       2153  <- best
                36        -12       1.87       4.35       8.01        2-3     4730.3     5585.3       2176  over when rounded
                48        -12      11.72       6.81      10.45        2-3     5283.4     6112.2       2302

        Recommended: shrink 24 um and trim 0 um, for at most 9.66 arcmin of free play.
        As written, it bears at most 6125.5 N and 2351 MPa.

        """,
    }
  })
}

test "with fewer places, a refusal for the limits names the closest and writes nothing"
    with scenarios {
  options = "--max-load 1000 --profile-tolerance 0.005126 --decimals 7"
  problem = "no profile is within the limits; the closest is shrink 5 um, at 5398.7 N"
  with_tool(() => {
    expect run_command("{twelve_pins} --torque 200 {fives_to_20} {options}")
      == CommandResult { exit_code: 1, stderr: "disc: {problem}; {only_least_trims}\n" }
    expect_no_files()
  })
}

test "if every shrink is passed over, nothing is written" with scenarios {
  set_time_limit(120s)
  problem = "at 2 places no outline is within the limits; try a larger --decimals"
  with_tool(() => {
    expect run_command("{twelve_pins} --torque 200 {twelves_to_48} --max-load 6000 --decimals 2")
      == CommandResult { exit_code: 1, stderr: "disc: {problem}\n" }
    expect_no_files()
  })
}

test "too few places for the lobes are refused, and the old files stay" with scenarios {
  sizes = "--pins 5 --ring-radius 4 --pin-radius 1 --offset 0.002 --tolerance 0 -o out"
  problem = "at 2 places the outline would bind, fold or lose its lobes; try a larger --decimals"
  with_tool(() => {
    write_file("out/outline.csv", "old")
    write_file("out/load.svg", "old")
    expect run_command("{sizes} --angles 1000 --step 0.0002 --max-change 0.001 --decimals 2")
      == CommandResult { exit_code: 1, stderr: "disc: {problem}\n" }
    expect saved_files() == ("old", "old")
  })
}

test "places at which the disc would slip past the pins are refused" with scenarios {
  set_time_limit(120s)
  sizes = "--pins 30 --ring-radius 20 --pin-radius 1 --offset 0.201 --tolerance 0.05 -o out"
  arguments = "{sizes} --max-change 0.5 --angles 1000"
  decimals = each(2, 3)
  problem = "at {decimals} places the outline would slip past the pins; try a larger --decimals"
  with_tool(() => {
    expect run_command("{arguments} --decimals {decimals}")
      == CommandResult { exit_code: 1, stderr: "disc: {problem}\n" }
    expect_no_files()
    expect run_command("{arguments} --decimals 4").exit_code == 0
  })
}
