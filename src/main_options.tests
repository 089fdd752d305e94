// How the command reads its options, and which it refuses.
import server/scenarios { run_command }
import ./main { quickly, twelve_pins, with_tool }

test "one size can have a tolerance of its own" with scenarios {
  size = each("ring", "pin", "offset", "profile")
  arguments = "{twelve_pins.replace("0.005", "0")} --{size}-tolerance 0.024"
  with_tool(() => {
    // With no shrink, each of the four closes the gap by its whole amount.
    printed = run_command("{arguments} {quickly} --max-change 0.03").stdout
    expect printed.contains("\n         0         30       6.00 ")
  })
}

fn expect_refusal(arguments: Str, message: Str) {
  refusal = run_command(arguments)
  expect refusal.exit_code == 2 and refusal.stdout == ""
  expect refusal.stderr.contains(message)
}

test "sizes that describe no reducer are refused" with scenarios {
  with_tool(() => {
    expect_refusal("", "--pins")
    expect_refusal(twelve_pins.replace("--pins 12", "--pins 2"), "from 3 to 1000")
    expect_refusal(twelve_pins.replace("2.5", "0"), "above 0")
    expect_refusal(twelve_pins.replace("2.5", "nan"), "--offset")
    expect_refusal(twelve_pins.replace("0.005", "-0.005"), "from 0 to")
    expect_refusal("{twelve_pins} --torque 0", "from 1e-9 to 1e9")
    expect_refusal("{twelve_pins} --angles 999", "from 1000 to 100000")
    expect_refusal("{twelve_pins} --width 0", "above 0")
    expect_refusal("{twelve_pins} --width 10 --modulus 0", "from 1e-9 to 1e9")
    expect_refusal("{twelve_pins} --modulus 115", "--width")
    expect_refusal("{twelve_pins} --torque 200 --angles 1000 --max-stress 1500", "--width")
    expect_refusal("{twelve_pins} --max-load 0", "from 1e-9 to 1e9")
    expect_refusal("{twelve_pins} --width 10 --max-stress 2e9", "from 1e-9 to 1e9")
    expect_refusal("{twelve_pins} --step 0.000001", "at most 10000 steps")
    expect_refusal("{twelve_pins} --pin-tolerance 5", "pin radius has to be above")
    expect_refusal("{twelve_pins} --offset-tolerance 2.5", "offset has to be above")
    expect_refusal("{twelve_pins} --ring-tolerance 20", "below the ring radius")
    expect_refusal(twelve_pins.replace("--pin-radius 5", "--pin-radius 13"), "too large to fit")
  })
}

test "the places have to be a whole number from 2 to 9, and the help lists them" with scenarios {
  with_tool(() => {
    for wrong in ["1", "10", "4.5", "-3", "four"] {
      expect_refusal("{twelve_pins} --torque 200 --angles 1000 --decimals {wrong}", "--decimals")
    }

    expect run_command("--help").stdout.contains("--decimals")
  })
}
