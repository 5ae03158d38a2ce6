// The outputs never spoil an input or each other, and each is saved whole or not at all.
import server/scenarios { read_file_bytes, run_command }
import ../recordings { by_turns }
import ./command {
  Outputs, Setup, command_line, last_run, on_machine, outputs_here, refusal, sunday, tighten,
  tighten_here,
}

with scenarios

test "every kind of refusal leaves the last run's outputs" {
  (setup, arguments) = each(
    (Setup { audio: [], source: :stream }, "--running-time 7"),
    (Setup { ..sunday(), source: :stream }, "--max-cuts 1"),
    (Setup { audio: concat(["RIFF....WAVE", by_turns([7000])]) }, ""),
    (Setup { ..sunday(), cue_sheet: "0.01 0.03 prayer" }, ""),
    (sunday(), "missing.raw"),
    (sunday(), "."),
    (sunday(), "--rate 0"),
    (sunday(), "--rate 2000"),
    (sunday(), "--running-time 5"),
    (sunday(), "--cues missing.txt"),
    (sunday(), "--cuts out.raw"),
    (sunday(), "--cuts edit.edl"),
    (sunday(), "--max-cuts 0"),
    (sunday(), "--start-timecode 10:00:00"),
  )
  ran = tighten(Setup { ..setup, outputs: last_run }, "--edl edit.edl {arguments}")
  expect ran.exit_code == 2 and ran.outputs == last_run
}

test "an output never replaces an input or the other output" {
  expect refusal(sunday(), "-o ./in.raw") == "the output is the recording itself"
  expect refusal(sunday(), "-o cues.txt") == "the output is the cue sheet"
  expect refusal(sunday(), "--cuts in.raw") == "--cuts is the recording"
  expect refusal(sunday(), "--cuts cues.txt") == "--cuts is the cue sheet"
  expect refusal(sunday(), "--cuts ./out.raw") == "--cuts is where the audio goes"
}

test "the edit never replaces an input or another output" {
  expect refusal(sunday(), "--edl ./in.raw") == "--edl is the recording"
  expect refusal(sunday(), "--edl cues.txt") == "--edl is the cue sheet"
  expect refusal(sunday(), "--edl out.raw") == "--edl is where the audio goes"
  expect refusal(sunday(), "--edl - -o -") == "--edl is where the audio goes"
  expect refusal(sunday(), "--edl cuts.csv") == "--edl is where the cut list goes"
}

test "refuses to write audio to a terminal" {
  on_machine(sunday(), () => {
    line = command_line(sunday()).replace("-o out.raw", "")
    expect run_command(line, has_terminal: true).exit_code == 2
    expect outputs_here() == Outputs {}
  })
}

test "writes no audio if the cut list can't be created" {
  ran = tighten(sunday(), "--cuts nowhere/cuts.csv")
  expect ran.exit_code == 3 and ran.outputs == Outputs {}
}

test "writes nothing else if the edit can't be created" {
  ran = tighten(sunday(), "--edl nowhere/edit.edl")
  expect ran.exit_code == 3 and ran.outputs == Outputs {}
}

test "whatever fails, no file is left half written, and success means all are there" {
  on_machine(sunday(), () => {
    expect tighten_here(sunday(), "-o good.raw --cuts good.csv --edl good.edl").exit_code == 0
    var code = 0
    simulate(() => { code = tighten_here(sunday(), "--edl edit.edl").exit_code })

    for (name, good) in [
      ("out.raw", "good.raw"),
      ("cuts.csv", "good.csv"),
      ("edit.edl", "good.edl"),
    ] {
      written = read_file_bytes(name)
      expect written == read_file_bytes(good) or (written is none and code != 0)
    }
  })
}
