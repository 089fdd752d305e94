// The command when its files can't be saved.
import server/scenarios { read_file, run_command, write_file }
import ./main { quickly, twelve_pins, with_tool }

test "a folder that can't be written is reported" with scenarios {
  with_tool(() => {
    write_file("out", "a file is in the way")
    failure = run_command("{twelve_pins} {quickly}")
    expect failure.exit_code == 3 and failure.stdout == "" and failure.stderr.contains("out")
  })
}

test "if the outline can't be saved, the chart stays as it was" with scenarios {
  with_tool(() => {
    write_file("out/outline.csv/x", "a folder is in the way")
    write_file("out/load.svg", "old")
    failure = run_command("{twelve_pins} {quickly}")
    expect failure.exit_code == 3
      and failure.stdout == ""
      and failure.stderr.contains("outline.csv")
    expect read_file("out/load.svg") == "old"
  })
}

test "if the chart can't be saved, the outline still is" with scenarios {
  with_tool(() => {
    write_file("out/load.svg/x", "a folder is in the way")
    failure = run_command("{twelve_pins} {quickly}")
    expect failure.exit_code == 3 and failure.stdout == "" and failure.stderr.contains("load.svg")
    expect read_file("out/outline.csv") is some(csv) and csv.starts_with("x_mm")
  })
}

test "whatever fails while both are being saved, each is whole, and the chart is never the newer"
    with scenarios {
  set_time_limit(120s)
  small = "--pins 3 --ring-radius 1 --pin-radius 0.1 --offset 0.1 --tolerance 0 --max-change 0.001"
  with_tool(() => {
    write_file("out/outline.csv", "old")
    write_file("out/load.svg", "old")
    ended = simulate(() => run_command("{small} --angles 1000 -o out"))
    (some(csv), some(svg)) =
      (read_file("out/outline.csv"), read_file("out/load.svg")) else panic("neither is lost")
    expect csv == "old" or csv.lines().last() == csv.lines().get(1)
    expect svg == "old" or (svg.ends_with("</svg>\n") and csv != "old")
    expect ended.exit_code != 0 or svg != "old"
  })
}
