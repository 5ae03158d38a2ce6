// Takes the audio through the filter and the fade-out: once for a stream, and twice for a file.
part of main

fn Recording.tighten(
  edit self,
  settings: Settings,
  protection: Protection,
  write: fn([u8]) fails io.Error,
) -> Outcome {
  match edit self {
    :file(input) => read_twice(edit input, settings, protection, write)
    :stream(input) => read_once(edit input, settings, protection, none, write)
  }
}

// Writes audio, and records for the claims that it was written.
fn send(audio: [u8], edit sent: ProofOnly<List<u8>>, write: fn([u8]) fails io.Error) {
  write(audio)
  sent = proof_only(sent + audio)
}

// All that the filter returned was written, once and in order, and only the fade-out changed it.
fn confirm_sent(
  sent: ProofOnly<List<u8>>,
  outcome: Outcome,
  settings: Settings,
  protection: Protection,
) {
  proved require fades_out(
    outcome.list, protection, settings.format, settings.fade_out, outcome.history.output, sent,
  )
}

// The filter got the whole recording in order, but for an unfinished last sample.
spec fn took_all_of(contents: [u8], outcome: Outcome, settings: Settings) -> Bool {
  outcome.history.input.is_prefix_of(contents)
    and contents.size == outcome.history.input.size + outcome.stray_bytes
    and outcome.stray_bytes < settings.format.sample_bytes()
}

// This is a stream's only reading, or either of a file's. Only a file's second has a survey.
fn read_once(
  edit input: io.Reader,
  settings: Settings,
  protection: Protection,
  survey: Survey?,
  write: fn([u8]) fails io.Error,
) -> Outcome {
  require input.position() == 0, input.end == system.no_limit
  claim if succeeds {
    result.keeps_the_rules(settings, protection, survey?.length else settings.running_time)
      and result.follows(survey, settings.slot)
  }

  claim every contents: List<u8> {
    if succeeds and result.read_error is none and io.holds(input.name, contents) {
      took_all_of(contents, result, settings)
    }
  }

  // However the audio ends, the filter gets as much as was read, and only a failed write loses it.
  claim if fails { send failed }
  claim if succeeds { (result.read_error is not none) == (io.Reader.fill failed) }
  claim if succeeds {
    result.history.input.size + result.stray_bytes == input.position() + input.buffered().size
  }

  spec name = input.name
  var tightener = Tightener(settings, protection, survey)
  var tail = Tail(settings.fade_out * settings.format.sample_bytes())
  var sent: ProofOnly<List<u8>> = proof_only([])
  var read_error: Text? = none
  loop {
    invariant tightener.settings == settings and tightener.protection == protection
    invariant tightener.survey() == survey
    invariant input.name == name and input.end == system.no_limit
    invariant sent + tail.held() == tightener.output()
    invariant tail.limit == settings.fade_out * settings.format.sample_bytes()
    invariant sent.size == 0 or tail.held().size == tail.limit
    invariant input.position() == tightener.input().size
    invariant every contents: List<u8> {
      if read_error is none and io.holds(name, contents) {
        tightener.input().is_prefix_of(contents)
      }
    }

    invariant (read_error is not none) == (io.Reader.fill failed)

    size = tightener.next_frame_bytes()
    if read_error is none {
      read_error = read_ahead(edit input, size + tightener.lookahead_bytes())
    }

    if input.buffered().size < size { break }
    ready = tightener.push(input.buffered()[..size], input.buffered()[size..])
    send(tail.push(ready), edit sent, write)
    input.skip(size)
  }

  (audio, outcome) = tightener.finish(input.buffered())
  send(tail.push(audio), edit sent, write)
  ending = fade_out.finish(tail, sent, outcome, settings, protection)
  send(ending.audio, edit sent, write)
  confirm_sent(sent, outcome, settings, protection)
  Outcome { ..outcome, unfaded: ending.unfaded, read_error }
}

// Runs a file through as a stream to measure it and its pauses, and then again to share the excess.
fn read_twice(
  edit input: io.Reader,
  settings: Settings,
  protection: Protection,
  write: fn([u8]) fails io.Error,
) -> Outcome {
  require input.position() == 0, input.end == system.no_limit
  claim every contents: List<u8> {
    if succeeds and io.holds(input.name, contents) { took_all_of(contents, result, settings) }
  }

  // Whatever running time was stated, the slot is met or else every pause has given all it may, and
  // no frame goes that the real length doesn't need.
  claim if succeeds {
    result.fits_if_it_can(settings.slot)
      and result.keeps_the_rules(settings, protection, result.input_samples)
  }

  // That's all it can spare, unless the cuts are limited. Then there are never too many, and the
  // slot is missed only if no way of making that many could have saved more.
  claim if succeeds {
    if settings.max_cuts is some(max_cuts) {
      result.list.cuts.size <= max_cuts
        and (result.input_samples - result.list.samples <= settings.slot
          or longest.saves_at_most(result.spares, max_cuts, result.list.frames))
    } else {
      result.offered_frames == result.spares.sum()
    }
  }

  first = read_once(edit input, Settings { ..settings, fade_out: 0 }, protection, none, _ => {})
  refuse_if(first.read_error)
  _ = input.seek(0) catch e { fail Failure.bad_input("{e}") }
  survey = Survey(first.input_samples, first.spares, settings.max_cuts)

  outcome = read_once(edit input, settings, protection, survey, write)
  refuse_if(outcome.read_error)
  if outcome.offered_frames != survey.total_offered
      or outcome.input_samples != survey.length
      or (survey.offers is not none and outcome.spares != first.spares) {
    fail Failure.bad_input("the audio changed while it was being read")
  }

  outcome
}
