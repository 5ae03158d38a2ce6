// Reads the cue sheet and opens the audio, or refuses them.
part of main

// The size of a regular file that's named as the audio. Anything else is a stream.
fn file_size(path: Path?, input: io.Reader) -> Size? {
  if path is none { none } else { input.size() }
}

fn open_audio(path: Path?, settings: Settings) -> io.Reader {
  var input = io.reader_or_stdin(path)
  if settings.max_cuts is not none and file_size(path, input) is none {
    fail Failure.bad_input("--max-cuts can't know a stream's longest pauses, so name the file")
  }

  // If a stream has a sample before it fails, `stream` keeps that and meets the same error.
  width = settings.format.sample_bytes()
  read_error = fill(edit input, max(width, 12))
  if file_size(path, input) is not none or input.buffered().size < width { refuse_if(read_error) }

  // A header would be taken for sound, and shift every sample after it.
  if input.buffered().size >= 12 and input.buffered()[8..].starts_with("WAVE") {
    fail Failure.bad_input("the audio is a WAV file, and has to be raw samples")
  }

  if file_size(path, input) is some(size)
      and report.wrong_length(settings, size / width) is some(why) {
    fail Failure.bad_input(why)
  }

  // A dead source mustn't replace the last run's outputs with empty ones.
  if input.buffered().size < width {
    fail Failure.bad_input("the audio is empty, or has less than one sample")
  }

  input
}

fn read_cue_sheet(path: Path, running_time: Elapsed, timebase: Timebase) -> Protection {
  claim if succeeds {
    any io.Reader.read_all(reader, _) returned sheet {
      reader.name == path.display() and cues.follows_sheet(result, sheet, timebase)
    }
  }

  sheet = io.reader(path).read_all() catch e { fail Failure.bad_input("{e}") }
  cues.read_sheet(sheet, running_time, timebase) catch bad {
    fail Failure.bad_input("cue sheet, line {bad.line_number}: {bad.problem.message}")
  }
}

// Reads until `size` bytes are buffered or the input ends. If an error ended it, that's returned,
// and what came before it is still buffered.
fn fill(edit input: io.Reader, size: Int) -> Text? {
  _ = input.fill(size) catch e { return "{e}" }
  none
}

fn refuse_if(read_error: Text?) {
  if read_error is some(why) { fail Failure.bad_input(why) }
}
