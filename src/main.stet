// The command: its options, files and exit codes.
import cli
import file_details
import io
import system
import ./cues
import ./edl
import ./elapsed { Elapsed }
import ./fade_out { Tail }
import ./longest
import ./options { Options }
import ./protection { Protection }
import ./report
import ./rules { fades_out }
import ./settings { Settings }
import ./survey { Survey }
import ./tightener { Outcome, Tightener }
import ./timebase { Timebase }
import ./timecode { Timecodes }

type Failure = bad_input(Text) | write_failed(Text)

// Refuses a terminal for the audio, and outputs that would spoil an input or each other, even by
// the shell's redirection.
fn check_files(options: Options) {
  if Terminal.is_terminal(:output) and leads_to_stream(options.out?.path(), "/dev/stdout") {
    fail Failure.bad_input("raw audio can't go to a terminal, so give --out or a pipe")
  }

  if Terminal.is_terminal(:input) and leads_to_stream(options.input?.path(), "/dev/stdin") {
    fail Failure.bad_input("raw audio can't come from a terminal, so name a file or give a pipe")
  }

  input: Path = options.input?.path() else "/dev/stdin"
  out: Path = options.out?.path() else "/dev/stdout"
  check_apart(out, input, "the output is the recording itself")
  check_apart(out, options.cues.path(), "the output is the cue sheet")
  check_apart(
    out,
    "/dev/stderr",
    "standard error is where the audio goes, so the summary would spoil it",
  )
  check_apart(options.cuts.path(), input, "--cuts is the recording")
  check_apart(options.cuts.path(), options.cues.path(), "--cuts is the cue sheet")
  check_outputs_apart(options.cuts.path(), out, "--cuts is where the audio goes")

  if options.edl is some(named) {
    edl_path: Path = named.path() else "/dev/stdout"
    check_apart(edl_path, input, "--edl is the recording")
    check_apart(edl_path, options.cues.path(), "--edl is the cue sheet")
    check_outputs_apart(edl_path, out, "--edl is where the audio goes")
    check_outputs_apart(edl_path, options.cuts.path(), "--edl is where the cut list goes")

    // Someone at a terminal can read both.
    if not Terminal.is_terminal(:error) {
      check_apart(edl_path, "/dev/stderr", "--edl is where the summary goes, on standard error")
    }
  }
}

// With no path, the standard stream is used.
fn leads_to_stream(path: Path?, standard_stream: Path) -> Bool {
  named = path else return true
  io.is_same_file(named, standard_stream)
}

// Outputs that don't exist yet are compared by their full paths. A save follows a link even then.
fn would_create_one_file(first: Path, second: Path) -> Bool {
  io.stat(first) is none
    and io.stat(second) is none
    and io.is_within(file_details.resolve_link(first), file_details.resolve_link(second))
}

fn check_apart(output: Path, other: Path, complaint: Str) {
  if io.is_same_file(output, other) and not io.is_same_file(output, "/dev/null") {
    fail Failure.bad_input(complaint)
  }
}

fn check_outputs_apart(first: Path, second: Path, complaint: Str) {
  check_apart(first, second, complaint)
  if would_create_one_file(first, second) { fail Failure.bad_input(complaint) }
}

// The size of a regular file that's named as the audio. Anything else is a stream.
fn file_size(path: Path?, input: io.Reader) -> Size? {
  if path is none { none } else { input.size() }
}

fn open_audio(path: Path?, settings: Settings) -> io.Reader {
  var input = io.reader_or_stdin(path)
  if settings.max_cuts is not none and file_size(path, input) is none {
    fail Failure.bad_input("--max-cuts can't know a stream's longest pauses, so name the file")
  }

  // If a stream has a sample before it fails, `stream` keeps that and meets the same error.
  width = settings.format.sample_bytes()
  read_error = fill(edit input, max(width, 12))
  if file_size(path, input) is not none or input.buffered().size < width { refuse_if(read_error) }

  // A header would be taken for sound, and shift every sample after it.
  if input.buffered().size >= 12 and input.buffered()[8..].starts_with("WAVE") {
    fail Failure.bad_input("the audio is a WAV file, and has to be raw samples")
  }

  if file_size(path, input) is some(size)
      and report.wrong_length(settings, size / width) is some(why) {
    fail Failure.bad_input(why)
  }

  // A dead source mustn't replace the last run's outputs with empty ones.
  if input.buffered().size < width {
    fail Failure.bad_input("the audio is empty, or has less than one sample")
  }

  input
}

fn read_cue_sheet(path: Path, running_time: Elapsed, timebase: Timebase) -> Protection {
  claim if succeeds {
    any io.Reader.read_all(reader, _) returned sheet {
      reader.name == path.display() and cues.follows_sheet(result, sheet, timebase)
    }
  }

  sheet = io.reader(path).read_all() catch e { fail Failure.bad_input("{e}") }
  cues.read_sheet(sheet, running_time, timebase) catch bad {
    fail Failure.bad_input("cue sheet, line {bad.line_number}: {bad.problem.message}")
  }
}

// Reads until `size` bytes are buffered or the input ends. If an error ended it, that's returned,
// and what came before it is still buffered.
fn fill(edit input: io.Reader, size: Int) -> Text? {
  _ = input.fill(size) catch e { return "{e}" }
  none
}

fn refuse_if(read_error: Text?) {
  if read_error is some(why) { fail Failure.bad_input(why) }
}

// Writes audio, and records for the claims that it was written.
fn send(audio: [u8], edit sent: ProofOnly<List<u8>>, write: fn([u8]) fails io.Error) {
  write(audio)
  sent = proof_only(sent + audio)
}

// All that the filter returned was written, once and in order, and only the fade-out changed it.
fn confirm_sent(
  sent: ProofOnly<List<u8>>,
  outcome: Outcome,
  settings: Settings,
  protection: Protection,
) {
  proved require fades_out(
    outcome.list, protection, settings.format, settings.fade_out, outcome.history.output, sent,
  )
}

// The filter got the whole recording in order, but for an unfinished last sample.
spec fn took_all_of(contents: [u8], outcome: Outcome, settings: Settings) -> Bool {
  outcome.history.input.is_prefix_of(contents)
    and contents.size == outcome.history.input.size + outcome.stray_bytes
    and outcome.stray_bytes < settings.format.sample_bytes()
}

fn stream(
  edit input: io.Reader,
  settings: Settings,
  protection: Protection,
  survey: Survey?,
  write: fn([u8]) fails io.Error,
) -> Outcome {
  require input.position() == 0, input.end == system.no_limit
  claim if succeeds {
    result.keeps_the_rules(settings, protection, survey?.length else settings.running_time)
      and result.follows(survey, settings.slot)
  }

  claim every contents: List<u8> {
    if succeeds and result.read_error is none and io.holds(input.name, contents) {
      took_all_of(contents, result, settings)
    }
  }

  // However the audio ends, the filter gets as much as was read, and only a failed write loses it.
  claim if fails { send failed }
  claim if succeeds { (result.read_error is not none) == (io.Reader.fill failed) }
  claim if succeeds {
    result.history.input.size + result.stray_bytes == input.position() + input.buffered().size
  }

  spec name = input.name
  var tightener = Tightener(settings, protection, survey)
  var tail = Tail(settings.fade_out * settings.format.sample_bytes())
  var sent: ProofOnly<List<u8>> = proof_only([])
  var read_error: Text? = none
  loop {
    invariant tightener.settings == settings and tightener.protection == protection
    invariant tightener.survey() == survey
    invariant input.name == name and input.end == system.no_limit
    invariant sent + tail.held() == tightener.output()
    invariant tail.limit == settings.fade_out * settings.format.sample_bytes()
    invariant sent.size == 0 or tail.held().size == tail.limit
    invariant input.position() == tightener.input().size
    invariant every contents: List<u8> {
      if read_error is none and io.holds(name, contents) {
        tightener.input().is_prefix_of(contents)
      }
    }

    invariant (read_error is not none) == (io.Reader.fill failed)

    size = tightener.next_frame_bytes()
    if read_error is none {
      read_error = fill(edit input, size + tightener.lookahead_bytes())
    }

    if input.buffered().size < size { break }
    ready = tightener.push(input.buffered()[..size], input.buffered()[size..])
    send(tail.push(ready), edit sent, write)
    input.skip(size)
  }

  (audio, outcome) = tightener.finish(input.buffered())
  send(tail.push(audio), edit sent, write)
  ending = fade_out.finish(tail, sent, outcome, settings, protection)
  send(ending.audio, edit sent, write)
  confirm_sent(sent, outcome, settings, protection)
  Outcome { ..outcome, unfaded: ending.unfaded, read_error }
}

// Runs a file through as a stream to measure it and its pauses, and then again to share the excess.
fn read_twice(
  edit input: io.Reader,
  settings: Settings,
  protection: Protection,
  write: fn([u8]) fails io.Error,
) -> Outcome {
  require input.position() == 0, input.end == system.no_limit
  claim every contents: List<u8> {
    if succeeds and io.holds(input.name, contents) { took_all_of(contents, result, settings) }
  }

  // Whatever running time was stated, the slot is met or else every pause has given all it may, and
  // no frame goes that the real length doesn't need.
  claim if succeeds {
    result.fits_if_it_can(settings.slot)
      and result.keeps_the_rules(settings, protection, result.input_samples)
  }

  // That's all it can spare, unless the cuts are limited. Then there are never too many, and the
  // slot is missed only if no way of making that many could have saved more.
  claim if succeeds {
    if settings.max_cuts is some(max_cuts) {
      result.list.cuts.size <= max_cuts
        and (result.input_samples - result.list.samples <= settings.slot
          or longest.saves_at_most(result.spares, max_cuts, result.list.frames))
    } else {
      result.offered_frames == result.spares.sum()
    }
  }

  first = stream(edit input, Settings { ..settings, fade_out: 0 }, protection, none, _ => {})
  refuse_if(first.read_error)
  _ = input.seek(0) catch e { fail Failure.bad_input("{e}") }
  survey = Survey(first.input_samples, first.spares, settings.max_cuts)

  outcome = stream(edit input, settings, protection, survey, write)
  refuse_if(outcome.read_error)
  if outcome.offered_frames != survey.total_offered
      or outcome.input_samples != survey.length
      or (survey.offers is not none and outcome.spares != first.spares) {
    fail Failure.bad_input("the audio changed while it was being read")
  }

  outcome
}

// Saves what `fill` writes as the picture's edit, if one was asked for.
fn save_edl<E>(destination: cli.FileOrDash?, fill: fn(fn([u8]) fails io.Error) fails E | io.Error) {
  named = destination else return fill(_ => {})
  path = named.path()

  // `save_or_print` would print to these too, but would exit with 141 at a closed pipe, and not 3.
  if path is none or path?.display() is some("/dev/stdout" | "/dev/fd/1") {
    fill(text => io.write_stdout(text))
  } else {
    io.save_or_print(path, fill)
  }
}

fn run(options: Options, settings: Settings) -> Outcome {
  timecodes = options.timecodes() catch problem {
    fail Failure.bad_input("--start-timecode {problem.message}")
  }

  check_files(options) catch io.Error(e) { fail Failure.bad_input("{e}") }
  protection = read_cue_sheet(options.cues.path(), options.running_time, settings.timebase)
  var input = open_audio(options.input?.path(), settings) catch io.Error(e) {
    fail Failure.bad_input("{e}")
  }

  is_file = file_size(options.input?.path(), input) is not none
  var finished: Outcome? = none

  // The lists are opened first, so that a bad name is found before the stream is used up.
  save_edl(options.edl, write_edl => {
    io.save_or_print(options.cuts.path(), write_cuts => {
      io.save_or_print(options.out?.path(), write_audio => {
        outcome = if is_file {
          read_twice(edit input, settings, protection, write_audio)
        } else {
          stream(edit input, settings, protection, none, write_audio)
        }

        write_cuts(report.cut_list_csv(outcome.list, timecodes))
        finished = outcome
      })
    })

    // This comes last, so that losing it can't cost the only copy of a stream's audio.
    if options.edl is not none and finished is some(outcome) {
      write_edl(edl.cmx_3600(outcome.list, outcome.input_samples, timecodes))
    }
  }) catch io.Error(e) {
    fail Failure.write_failed("{e}")
  }

  finished else panic("the audio was saved, so the stream has finished")
}

table exit_code(verdict: report.Verdict) -> u8 {
  :fits      => 0
  :too_long  => 1
  :broke_off => 4
  :ran_long  => 4
}

pub fn main() -> u8 {
  options = cli.read<Options>("tighten", reject_repeats: true) catch e { return cli.report(e) }
  settings = options.settings()
  outcome = run(options, settings) catch failure {
    return match failure {
      :bad_input(why) => io.report(2, "tighten: {system.unquoted_line(why)}")
      :write_failed(why) => io.report(3, "tighten: couldn't write {system.unquoted_line(why)}")
    }
  }

  io.print_error(report.summary(settings, outcome))
  exit_code(report.verdict(settings, outcome))
}
