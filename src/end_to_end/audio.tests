// Audio that can't be used: it's missing, has the wrong length, or changes while it's being read.
import io
import sim
import server/scenarios { run_command, write_file }
import ../pcm { Channels, Encoding }
import ../recordings { by_turns }
import ../services { Plan, Service, Source, Studio, advice }
import ./command {
  Outputs, Ran, Setup, command_line, four_pauses, last_run, on_machine, outputs_here, refusal,
  sunday, tighten, tighten_here,
}

with scenarios

fn Outputs.are_all_new(self) -> Bool {
  @audio != last_run.audio and @cuts != last_run.cuts and @edl != last_run.edl
}

test "names a file that's missing" {
  expect refusal(sunday(), each("x", "--cues x")) == "\"x\": no such file or folder"
}

test "refuses to read audio from a terminal" {
  setup = Setup { ..sunday(), source: :stream, outputs: last_run }
  on_machine(setup, () => {
    expect run_command(command_line(setup), has_terminal: true).exit_code == 2
    expect outputs_here() == last_run
  })
}

test "refuses a WAV file" {
  expect refusal(
    Setup { audio: copy "RIFF....WAVEfmt ".bytes, source: :stream },
    "--running-time 7",
  ) == "the audio is a WAV file, and has to be raw samples"
}

test "a dead source doesn't empty the last run's outputs" {
  expect refusal(Setup { ..sunday(), audio: [], source: :stream }, "--running-time 7")
    == "the audio is empty, or has less than one sample"
}

test "audio is written if it has a whole sample, and is refused if not" (
  encoding: Encoding,
  channels: Channels,
) {
  width = encoding.bytes * channels
  audio = List.filled(each(0, 1, width - 1, width, width + 1), u8(7))
  options = "--format {encoding.name} --channels {channels} --running-time 0.5 --edl edit.edl"
  ran = tighten(Setup { audio, source: each(Source.all), outputs: last_run }, options)
  expect ran.exit_code == if audio.size < width { 2 } else if audio.size == width { 0 } else { 4 }
  expect ran.exit_code == 2 or ran.outputs.are_all_new()
}

test "a file that's a second or more from its running time is refused" {
  (option, length, stated) = each(
    ("--running-time 6", "0:00:07.000", "0:00:06.000"),
    ("--running-time 8", "0:00:07.000", "0:00:08.000"),
    ("--rate 2000", "0:00:03.500", "0:00:07.000"),
  )
  expect refusal(Setup { ..sunday(), cue_sheet: "0:01 0:03 prayer\n" }, "--slot 5 {option}")
    == "the audio lasts {length}, and not {stated}. {advice}"
}

test "a stream that runs a second long is written, but exits with 4" {
  setup = Setup { ..sunday(), source: :stream }
  ran = tighten(setup, "--running-time 6 --slot 8")
  expect ran.exit_code == 4 and ran.stderr.contains(advice)
  expect ran.audio() == setup.audio and ran.outputs.cuts is not none
  expect tighten(setup, "--running-time 6.001 --slot 8").exit_code == 0
}

fn byte_rate(studio: Studio) -> Int { studio.rate * studio.channels * studio.encoding.bytes }

test "a wrong rate, format or number of channels is caught by the length that it gives" (
  real: Studio,
  stated: Studio,
) {
  var drawn = Service(real)
  drawn.play(:speech, 18_000)
  setup = Setup { ..sunday(), audio: drawn.audio() }

  // It lasts 20 seconds, so being a twentieth out is a second.
  is_misread = (byte_rate(real) - byte_rate(stated)).abs() * 20 >= byte_rate(stated)
  options = Service(stated).options(Plan { running_time: 20 * stated.rate, slot: 0, min_pause: 0 })
  expect (tighten(setup, options).exit_code == 2) == is_misread
  expect not is_misread or tighten(Setup { ..setup, source: :stream }, options).exit_code == 4
}

// Makes a run for each file operation, and changes the recording just before that one. Expects some
// of them to be refused with `message`, and returns the others.
fn runs_not_refused(setup: Setup, options: Str, changed: [u8], message: Str) -> List<Ran> {
  var runs = List<Ran>()
  for operation in 1..=40 {
    on_machine(setup, () => {
      (ran, _) = sim.pause_at_file_operation(
        operation,
        1m,
        () => tighten_here(setup, options),
        _ => write_file("in.raw", changed),
      )
      runs.push(ran)
    })
  }

  refused = Ran { exit_code: 2, stdout: "", stderr: "tighten: {message}\n", outputs: setup.outputs }
  expect runs.has(refused)
  runs.filter(ran => ran != refused)
}

const has_changed = "the audio changed while it was being read"

test "a file that loses its pause between the two readings is refused" {
  setup = Setup { ..sunday(), outputs: last_run }

  // In the others, both readings saw the same pause, or else neither saw one.
  for ran in runs_not_refused(setup, "", by_turns([7000]), has_changed) {
    expect (ran.exit_code, ran.audio().size) is (0, 12_000) | (1, 14_000)
  }
}

test "a file whose longest pause changes between the two readings is refused" {
  // The chosen pause can spare as much as before, and so can all of them together.
  changed = by_turns([1000, 440, 1000, 440, 1000, 2000, 1000, 2320, 1000])
  options = "--min-pause 0.4 --slot 1 --max-cuts 1"

  // In the others, both readings saw the recording as it was, or else as it became.
  for ran in runs_not_refused(four_pauses(), options, changed, has_changed) {
    expect ran.exit_code == 1
    expect ran.audio() == by_turns([1000, 1200, 1000, 800, 1000, 400, 1000, 1200, 1000])
      or ran.audio() == by_turns([1000, 440, 1000, 440, 1000, 2000, 1000, 400, 1000])
  }
}

test "a file that can't be read to its end is refused, in either reading" {
  setup = Setup { ..sunday(), outputs: last_run }
  options = "--running-time 6.5 --edl edit.edl"

  // Only a file that shrinks after it's opened, and before it has been read twice, fails a read.
  message = "{io.error("in.raw", :busy)}"
  for ran in runs_not_refused(setup, options, setup.audio[..13_000], message) {
    expect ran.exit_code == 0 and ran.outputs.are_all_new()
  }
}
