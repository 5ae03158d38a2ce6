// Options that are out of range, or are given twice.
import server/scenarios { run_command, write_file }
import ./command { Outputs, command_line, on_machine, outputs_here, refusal, sunday }

with scenarios

test "refuses an option that's out of range" {
  option = each(
    "--rate 0",
    "--channels 0",
    "--fps 0",
    "--slot 1:99",
    "--margin 41",
    "--format u8",
    "--max-cuts 0",
    "--max-cuts -1",
    "--max-cuts 1.5",
    "--start-timecode 10:00:00",
  )
  expect refusal(sunday(), option).contains(option.cut(' ').0)
}

test "a second cue sheet or slot is refused, and doesn't replace the first" {
  (option, value) = each(("--cues", "hymns.txt"), ("--slot", "6.4"))
  on_machine(sunday(), () => {
    write_file("hymns.txt", "0:01 0:03 hymn\n")
    ran = run_command("{command_line(sunday())} {option} {value}")
    expect ran.exit_code == 2 and ran.stderr.contains("{option} was given twice")
    expect outputs_here() == Outputs {}
  })
}

test "every option is taken once, and is refused by name if it's given again" {
  options: List<(Text, Text)> = [
    ("--running-time", "7"),
    ("--slot", "6"),
    ("--fps", "25"),
    ("--cues", "cues.txt"),
    ("--cuts", "cuts.csv"),
    ("--out", "out.raw"),
    ("--edl", "edit.edl"),
    ("--start-timecode", "10:00:00:00"),
    ("--max-cuts", "1"),
    ("--fade-out", "0"),
    ("--min-pause", "0.5"),
    ("--margin", "6"),
    ("--rate", "1000"),
    ("--channels", "1"),
    ("--format", "s16le"),
  ]

  once = options.map(((name, value)) => "{name} {value}").join(" ")
  on_machine(sunday(), () => {
    // An option that's added later has to join the list.
    help = run_command("--help").stdout
    expect help.lines().count(line => line.starts_with("  -")) == options.size + 1

    for (name, value) in options {
      ran = run_command("{name}={value} in.raw {once}")
      expect ran.exit_code == 2 and ran.stderr.contains("{name} was given twice")
    }

    ran = run_command("in.raw {once} -o other.raw")
    expect ran.exit_code == 2 and ran.stderr.contains("--out was given twice")
    expect outputs_here() == Outputs {}
    expect run_command("in.raw {once}").exit_code == 0
  })
}
