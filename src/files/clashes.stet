// Refuses files that would spoil each other, before any of them is opened.
part of main

// Refuses a terminal for the audio, and outputs that would spoil an input or each other, even by
// the shell's redirection.
fn check_files(options: Options) {
  if Terminal.is_terminal(:output) and leads_to_stream(options.out?.path(), "/dev/stdout") {
    fail Failure.bad_input("raw audio can't go to a terminal, so give --out or a pipe")
  }

  if Terminal.is_terminal(:input) and leads_to_stream(options.input?.path(), "/dev/stdin") {
    fail Failure.bad_input("raw audio can't come from a terminal, so name a file or give a pipe")
  }

  input: Path = options.input?.path() else "/dev/stdin"
  out: Path = options.out?.path() else "/dev/stdout"
  check_apart(out, input, "the output is the recording itself")
  check_apart(out, options.cues.path(), "the output is the cue sheet")
  check_apart(
    out,
    "/dev/stderr",
    "standard error is where the audio goes, so the summary would spoil it",
  )
  check_apart(options.cuts.path(), input, "--cuts is the recording")
  check_apart(options.cuts.path(), options.cues.path(), "--cuts is the cue sheet")
  check_outputs_apart(options.cuts.path(), out, "--cuts is where the audio goes")

  if options.edl is some(named) {
    edl_path: Path = named.path() else "/dev/stdout"
    check_apart(edl_path, input, "--edl is the recording")
    check_apart(edl_path, options.cues.path(), "--edl is the cue sheet")
    check_outputs_apart(edl_path, out, "--edl is where the audio goes")
    check_outputs_apart(edl_path, options.cuts.path(), "--edl is where the cut list goes")

    // Someone at a terminal can read both.
    if not Terminal.is_terminal(:error) {
      check_apart(edl_path, "/dev/stderr", "--edl is where the summary goes, on standard error")
    }
  }
}

// With no path, the standard stream is used.
fn leads_to_stream(path: Path?, standard_stream: Path) -> Bool {
  named = path else return true
  io.is_same_file(named, standard_stream)
}

// Outputs that don't exist yet are compared by their full paths. A save follows a link even then.
fn would_create_one_file(first: Path, second: Path) -> Bool {
  io.stat(first) is none
    and io.stat(second) is none
    and io.is_within(file_details.resolve_link(first), file_details.resolve_link(second))
}

fn check_apart(output: Path, other: Path, complaint: Str) {
  if io.is_same_file(output, other) and not io.is_same_file(output, "/dev/null") {
    fail Failure.bad_input(complaint)
  }
}

fn check_outputs_apart(first: Path, second: Path, complaint: Str) {
  check_apart(first, second, complaint)
  if would_create_one_file(first, second) { fail Failure.bad_input(complaint) }
}
