// These tests run the real main on a simulated machine.
import server/scenarios { CommandResult, read_file, run_command, write_file }

const twelve_pins =
  "--pins 12 --ring-radius 50 --pin-radius 5 --offset 2.5 --tolerance 0.005 -o out"

fn with_tool(scene: fn()) { scenarios.run(main, autostart: false, scene) }

test "a design is reported, and its outline is written" with scenarios {
  with_tool(() => {
    expect run_command(twelve_pins) == CommandResult { stdout: "12 pins, 11 lobes, ratio 11:1\n" }
    expect read_file("out/outline.csv") is some(csv) and csv.contains("\n42.500000000,0.000000000,")
  })
}

fn expect_refusal(arguments: Str, message: Str) {
  refusal = run_command(arguments)
  expect refusal.exit_code == 2 and refusal.stdout == ""
  expect refusal.stderr.contains(message)
}

test "sizes that describe no reducer are refused" with scenarios {
  with_tool(() => {
    expect_refusal("", "--pins")
    expect_refusal(twelve_pins.replace("--pins 12", "--pins 2"), "from 3 to 1000")
    expect_refusal(twelve_pins.replace("2.5", "0"), "above 0")
    expect_refusal(twelve_pins.replace("2.5", "nan"), "--offset")
    expect_refusal(twelve_pins.replace("0.005", "-0.005"), "from 0 to")
    expect_refusal("{twelve_pins} --pin-tolerance 5", "pin radius has to be above")
    expect_refusal("{twelve_pins} --offset-tolerance 2.5", "offset has to be above")
    expect_refusal("{twelve_pins} --ring-tolerance 20", "below the ring radius")
    expect_refusal(twelve_pins.replace("--pin-radius 5", "--pin-radius 13"), "too large to fit")
  })
}

test "a disc that would fold is refused" with scenarios {
  with_tool(() => {
    expect run_command(twelve_pins.replace("2.5", "4.1"))
      == CommandResult { exit_code: 1, stderr: "disc: the profile folds over itself\n" }
    expect read_file("out/outline.csv") is none
  })
}

test "a folder that can't be written is reported" with scenarios {
  with_tool(() => {
    write_file("out", "a file is in the way")
    failure = run_command(twelve_pins)
    expect failure.exit_code == 3 and failure.stdout == "" and failure.stderr.contains("out")
  })
}
