// Reads the cue sheet and opens the audio, or refuses them.
part of main

fn read_cue_sheet(path: Path, running_time: Elapsed, timebase: Timebase) -> Protection {
  claim if succeeds {
    any io.Reader.read_all(reader, _) returned sheet {
      reader.name == path.display() and cues.follows_sheet(result, sheet, timebase)
    }
  }

  sheet = io.reader(path).read_all() catch e { fail Failure.bad_input("{e}") }
  cues.read_sheet(sheet, running_time, timebase) catch bad {
    fail Failure.bad_input("cue sheet, line {bad.line_number}: {bad.problem.message}")
  }
}

// A file is a regular one that's named as the audio. Anything else is a stream.
type Recording = file(io.Reader) | stream(io.Reader)

fn open_recording(path: Path?, settings: Settings) -> Recording {
  var input = io.reader_or_stdin(path)
  file_size = if path is none { none } else { input.size() }
  is_file = file_size is not none
  if settings.max_cuts is not none and not is_file {
    fail Failure.bad_input("--max-cuts can't know a stream's longest pauses, so name the file")
  }

  // If a stream has a sample before it fails, `read_once` keeps that and meets the same error.
  width = settings.format.sample_bytes()
  read_error = read_ahead(edit input, max(width, 12))
  has_sample = input.buffered().size >= width
  if is_file or not has_sample { refuse_if(read_error) }

  // A header would be taken for sound, and shift every sample after it.
  if input.buffered().size >= 12 and input.buffered()[8..].starts_with("WAVE") {
    fail Failure.bad_input("the audio is a WAV file, and has to be raw samples")
  }

  if file_size is some(size) { refuse_if(report.wrong_length(settings, size / width)) }

  // A dead source mustn't replace the last run's outputs with empty ones.
  if not has_sample {
    fail Failure.bad_input("the audio is empty, or has less than one sample")
  }

  if is_file { :file(input) } else { :stream(input) }
}

// Reads until `size` bytes are buffered or the input ends. If an error ended it, that's returned,
// and what came before it is still buffered.
fn read_ahead(edit input: io.Reader, size: Int) -> Text? {
  _ = input.fill(size) catch e { return "{e}" }
  none
}

fn refuse_if(problem: Text?) {
  if problem is some(why) { fail Failure.bad_input(why) }
}
