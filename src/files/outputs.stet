// Saves the audio and the two lists.
//
// They're opened from the edit inward, so that a bad name is found before a stream is used up.
// They're replaced from the audio outward, since that may be the only copy.
part of main

// `tighten` is given a function that writes the audio.
fn save_outputs<E>(
  options: Options,
  timecodes: Timecodes,
  tighten: fn(fn([u8]) fails io.Error) -> Outcome fails E | io.Error,
) -> Outcome {
  edl_option = options.edl else return save_audio_and_cuts(options, timecodes, tighten)
  save_edl(edl_option.path(), write_edl => {
    outcome = save_audio_and_cuts(options, timecodes, tighten)
    write_edl(edl.cmx_3600(outcome.list, outcome.input_samples, timecodes))
    outcome
  })
}

// A list that's too long for its buffer is written before the audio is replaced, so a failure there
// loses both. README.md gives that as a limit.
fn save_audio_and_cuts<E>(
  options: Options,
  timecodes: Timecodes,
  tighten: fn(fn([u8]) fails io.Error) -> Outcome fails E | io.Error,
) -> Outcome {
  save(options.cuts.path(), write_cuts => save(options.out?.path(), write_audio => {
    outcome = tighten(write_audio)
    write_cuts(report.cut_list_csv(outcome.list, timecodes))
    outcome
  }))
}

fn save_edl<E>(
  path: Path?,
  produce: fn(fn([u8]) fails io.Error) -> Outcome fails E | io.Error,
) -> Outcome {
  // `save` would print to these too, but would exit with 141 at a closed pipe, and not 3.
  if path is none or path?.display() is some("/dev/stdout" | "/dev/fd/1") {
    produce(text => io.write_stdout(text))
  } else {
    save(path, produce)
  }
}

// This is `io.save_or_print`, but it passes on a result, which that has no way to do.
fn save<E>(
  path: Path?,
  produce: fn(fn([u8]) fails io.Error) -> Outcome fails E | io.Error,
) -> Outcome {
  var outcome: Outcome? = none
  io.save_or_print(path, write => { outcome = produce(write) })
  outcome else panic("a save that succeeds has run its function")
}
