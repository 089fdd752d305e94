// These tests run the real main on a simulated machine.
import server/scenarios { CommandResult, read_file, run_command, write_file }
import ./design { Millimeters }
import ./plain { Disc, Errors, Reducer, Spot }
import ./profile { Change }
import ./samples

const twelve_pins =
  "--pins 12 --ring-radius 50 --pin-radius 5 --offset 2.5 --tolerance 0.005 -o out"

fn with_tool(scene: fn()) { scenarios.run(main, autostart: false, scene) }

// A small search, since tests run unoptimized.
const quickly = "--angles 1000 --step 0.01"

test "the profiles are compared, and the best one's outline and chart are written" with scenarios {
  with_tool(() => {
    expect run_command("{twelve_pins} {quickly} --max-change 0.04") == CommandResult {
      stdout: """
        12 pins, 11 lobes, ratio 11:1
        Tried 5 shrinks, each with the least trim that runs, at 1008 shaft angles.
        Loads are for 20 N m, on contacts of 500 N/um.

            shrink       trim  least gap drawn play worst play     loaded peak force
                um         um         um     arcmin     arcmin       pins          N
                 0         30      10.00       7.64      11.29        1-2      741.7
                10         20      10.00       7.15      10.81        1-2      741.8
                20         10       9.97       6.66      10.31        1-2      742.7
                30          0       8.84       6.17       9.82        1-2      742.8
                40        -10       7.17       5.67       9.32        1-2      743.8  <- best

        Recommended: shrink 40 um and trim -10 um, for at most 9.32 arcmin of free play.
        That's the largest shrink tried, so a larger --max-change may do better.

        """,
    }

    // A root is 50 - 2.5 - 5 from the center, less the shrink and the trim.
    expect read_file("out/outline.csv") is some(csv) and csv.contains("\n42.470000000,0.000000000,")
    expect read_file("out/load.svg") is some(svg) and svg.contains("shrink 40 um and trim -10 um")
  })
}

fn recommended_change(printed: Str) -> Change {
  (_, some(sentence)) = printed.cut_text("Recommended: ") else panic("one is recommended")
  ["shrink", shrink, "um", "and", "trim", trim, ..] =
    sentence.words().list() else panic("it says which")
  Change { shrink: from_micrometers(shrink), trim: from_micrometers(trim) }
}

fn from_micrometers(text: Str) -> Millimeters {
  Millimeters.units(1000 * (text.to_int() else panic("it's a whole number")))
}

fn spots_in(csv: Str) -> List<Spot> {
  csv.lines()[1..].map(line => {
    [some(x), some(y), _] = line.split(',').map(cell => cell.to_float()) else panic("it's a point")
    Spot { x, y }
  })
}

test "the saved outline is the plain version's, for the change that's printed" with scenarios {
  set_time_limit(120s)
  with_tool(() => {
    change = recommended_change(run_command("{twelve_pins} --angles 1000 --step 0.004").stdout)
    expect 0 < change.shrink < 0.1  // It's neither the first that's tried nor the last.

    spots = spots_in(read_file("out/outline.csv") else panic("it's saved"))
    disc = Disc.of(samples.twelve_pins(), change)
    for i in 0..spots.size by 97 { expect disc.distance_to(spots[i]) < 1e-6 }

    radii = spots.map(spot => spot.x.hypot(spot.y))
    tips =
      List.filled_by(radii.size - 2, i => radii[i] < radii[i + 1] and radii[i + 1] >= radii[i + 2])
    expect spots.first() == spots.last() and tips.count(is_tip => is_tip) == 11
  })
}

test "a pin doesn't bind between two of the angles that were asked for" with scenarios {
  set_time_limit(120s)
  tolerances = samples.all_within(0.6)
  design =
    Sizes { pins: 3, ring_radius: 200, pin_radius: 17.7, offset: 65.74, tolerances }.checked()
  sizes = "--pins 3 --ring-radius 200 --pin-radius 17.7 --offset 65.74 --tolerance 0.6"
  with_tool(() => {
    change = recommended_change(run_command("{sizes} --max-change 2 --angles 1000 -o out").stdout)
    tightest = Errors { ring: -0.6, pin: 0.6, offset: 0.6, profile: 0.6 }
    expect Reducer.of(design, change, tightest).least_gap_in_a_turn() > 0.0
  })
}

test "a rejected shrink is listed with its fault, and left out of the chart" with scenarios {
  with_tool(() => {
    printed = run_command("{twelve_pins} --angles 1000 --step 0.005 --max-change 0.02").stdout
    expect printed.contains("\n         0      binds\n         5         20       5.00 ")
    expect read_file("out/load.svg") is some(svg) and not svg.contains("trim only")
  })
}

test "one size can have a tolerance of its own" with scenarios {
  size = each("ring", "pin", "offset", "profile")
  arguments = "{twelve_pins.replace("0.005", "0")} --{size}-tolerance 0.024"
  with_tool(() => {
    // With no shrink, each of the four closes the gap by its whole amount.
    printed = run_command("{arguments} {quickly} --max-change 0.03").stdout
    expect printed.contains("\n         0         30       6.00 ")
  })
}

test "a little free play isn't reported as none" with scenarios {
  set_time_limit(120s)
  sizes = "--pins 30 --ring-radius 500 --pin-radius 12 --offset 12 --tolerance 0"
  with_tool(() => {
    // A gap of 0.00014 each way, on a lever of 12 x 29, is 0.003 arcmin.
    printed = run_command("{sizes} --angles 1000 --step 0.0002 --max-change 0.0002 -o out").stdout
    expect printed.contains("shrink 0.2 um and trim 0 um, for at most 0.01 arcmin")
  })
}

test "a load that's too great for the model is pointed out" with scenarios {
  // The peak force is near 4 x 20000 / (27.5 x 12) N, so these give about 0.14 and 0.5 mm.
  (stiffness, is_too_soft) = each((2.0, false), (0.5, true))
  with_tool(() => {
    printed = run_command("{twelve_pins} {quickly} --stiffness {stiffness}").stdout
    expect printed.contains("Recommended") and printed.contains("don't rely") == is_too_soft
  })
}

test "a width adds the worst load and the stress, and the warning goes by that load"
    with scenarios {
  sizes = "--pins 16 --ring-radius 40 --pin-radius 3 --offset 1.5 --tolerance 0.05 -o out"
  plastic = "--torque 15 --stiffness 1.8 --width 8 --modulus 3.5"
  with_tool(() => {
    expect run_command("{sizes} {plastic} --angles 1000 --step 0.08 --max-change 0.32")
      == CommandResult {
        stdout: """
          16 pins, 15 lobes, ratio 15:1
          Tried 5 shrinks, each with the least trim that runs, at 1024 shaft angles.
          Loads are for 15 N m, on contacts of 1.8 N/um.
          Stress is for a width of 8 mm and a modulus of 3.5 GPa.

              shrink       trim  least gap drawn play worst play     loaded peak force worst load     stress
                  um         um         um     arcmin     arcmin       pins          N          N        MPa
                   0        240      40.00      74.12     118.88        4-5      234.5      264.4        128
                  80        160      40.00      69.32     114.10        4-5      236.8      266.3        129
                 160         80      40.00      64.51     109.33        4-5      238.9      268.2        129
                 240          0      35.65      59.69     104.57        4-5      241.0      270.1        130
                 320        -80      23.41      54.86      99.79        4-5      243.0      272.0        131  <- best

          Recommended: shrink 320 um and trim -80 um, for at most 99.79 arcmin of free play.
          That's the largest shrink tried, so a larger --max-change may do better.
          A contact gives by over a tenth of the offset, so don't rely on the loads.

          """,
      }
  })
}

fn expect_refusal(arguments: Str, message: Str) {
  refusal = run_command(arguments)
  expect refusal.exit_code == 2 and refusal.stdout == ""
  expect refusal.stderr.contains(message)
}

test "sizes that describe no reducer are refused" with scenarios {
  with_tool(() => {
    expect_refusal("", "--pins")
    expect_refusal(twelve_pins.replace("--pins 12", "--pins 2"), "from 3 to 1000")
    expect_refusal(twelve_pins.replace("2.5", "0"), "above 0")
    expect_refusal(twelve_pins.replace("2.5", "nan"), "--offset")
    expect_refusal(twelve_pins.replace("0.005", "-0.005"), "from 0 to")
    expect_refusal("{twelve_pins} --torque 0", "from 1e-9 to 1e9")
    expect_refusal("{twelve_pins} --angles 999", "from 1000 to 100000")
    expect_refusal("{twelve_pins} --width 0", "above 0")
    expect_refusal("{twelve_pins} --width 10 --modulus 0", "from 1e-9 to 1e9")
    expect_refusal("{twelve_pins} --modulus 115", "--width")
    expect_refusal("{twelve_pins} --step 0.000001", "at most 10000 steps")
    expect_refusal("{twelve_pins} --pin-tolerance 5", "pin radius has to be above")
    expect_refusal("{twelve_pins} --offset-tolerance 2.5", "offset has to be above")
    expect_refusal("{twelve_pins} --ring-tolerance 20", "below the ring radius")
    expect_refusal(twelve_pins.replace("--pin-radius 5", "--pin-radius 13"), "too large to fit")
  })
}

test "nothing is written if no profile runs" with scenarios {
  (arguments, message) = each(
    (
      twelve_pins.replace("2.5", "4.1"),
      "the profile folds over itself; try smaller pins or a smaller offset",
    ),
    (
      twelve_pins.replace("0.005", "0.1"),
      "no profile runs without binding; try tighter tolerances or a larger --max-change",
    ),
    (
      twelve_pins.replace("2.5", "0.01"),
      "the lobes slip past the pins; try tighter tolerances or a larger offset",
    ),
  )

  with_tool(() => {
    expect run_command("{arguments} {quickly}")
      == CommandResult { exit_code: 1, stderr: "disc: {message}\n" }
    expect read_file("out/outline.csv") is none and read_file("out/load.svg") is none
  })
}

test "a folder that can't be written is reported" with scenarios {
  with_tool(() => {
    write_file("out", "a file is in the way")
    failure = run_command("{twelve_pins} {quickly}")
    expect failure.exit_code == 3 and failure.stdout == "" and failure.stderr.contains("out")
  })
}

test "if the outline can't be saved, the chart stays as it was" with scenarios {
  with_tool(() => {
    write_file("out/outline.csv/x", "a folder is in the way")
    write_file("out/load.svg", "old")
    failure = run_command("{twelve_pins} {quickly}")
    expect failure.exit_code == 3
      and failure.stdout == ""
      and failure.stderr.contains("outline.csv")
    expect read_file("out/load.svg") == "old"
  })
}

test "if the chart can't be saved, the outline still is" with scenarios {
  with_tool(() => {
    write_file("out/load.svg/x", "a folder is in the way")
    failure = run_command("{twelve_pins} {quickly}")
    expect failure.exit_code == 3 and failure.stdout == "" and failure.stderr.contains("load.svg")
    expect read_file("out/outline.csv") is some(csv) and csv.starts_with("x_mm")
  })
}

test "whatever fails while both are being saved, each is whole, and the chart is never the newer"
    with scenarios {
  set_time_limit(120s)
  small = "--pins 3 --ring-radius 1 --pin-radius 0.1 --offset 0.1 --tolerance 0 --max-change 0.001"
  with_tool(() => {
    write_file("out/outline.csv", "old")
    write_file("out/load.svg", "old")
    ended = simulate(() => run_command("{small} --angles 1000 -o out"))
    (some(csv), some(svg)) =
      (read_file("out/outline.csv"), read_file("out/load.svg")) else panic("neither is lost")
    expect csv == "old" or csv.lines().last() == csv.lines().get(1)
    expect svg == "old" or (svg.ends_with("</svg>\n") and csv != "old")
    expect ended.exit_code != 0 or svg != "old"
  })
}
