// The filter. It takes audio a frame at a time, and holds back only the pause that's in progress.
import ./cuts { CutList, Pause, are_over_by }
import ./lookahead { Lookahead }
import ./pacing { Pacer, Pacing, Shares }
import ./pcm { Format }
import ./protection { Protection, Span }
import ./room { Room }
import ./rules {
  History, avoids_passages, cuts_no_more_than_needed, cuts_only_pauses, is_tightened,
}
import ./settings { Settings }
import ./survey { Survey, allows, allows_another }

const crossfade_ms = 10

// A pause with this much to spare is ended, and a new one begins, so dead air can't fill memory.
const longest_spare_seconds = 60

pub type Tightener {
  pub readonly settings: Settings,
  pub readonly protection: Protection,
  room: Room,
  lookahead: Lookahead,
  pacing: Pacing,
  spares: List<Size> = [],   // What each pause that has ended could spare, unless that's nothing.
  offered_frames: Size = 0,  // How much of that they were allowed to give.
  list: CutList,
  pause: Pause = Pause { first_frame: 0, frames: 0 },  // It ends where the next frame starts.
  pause_audio: List<u8> = [],
  history: ProofOnly<History> = proof_only(History {}),
}
  claim @list.min_pause == @settings.min_pause and @list.timebase == @settings.timebase
  claim are_over_by(@list.pauses, @pause, @list.timebase)
  claim @pause_audio.size == @bytes_in(@heard() - @pause.start(@list.timebase))

  // No protected sample is ever in a pause, or in a cut.
  claim @protection.is_clear(@pause.start(@list.timebase), @heard())
  claim every cut in @list.cuts {
    @protection.is_clear(cut.first_sample, cut.first_sample + cut.samples)
  }

  claim avoids_passages(@list, @protection)

  // Only pauses are cut, and by no more than the slot needs.
  claim @history.was_quiet.size == @pause.first_frame + @pause.frames
  claim @history.is_pause(@pause) and cuts_only_pauses(@list, @history)
  claim cuts_no_more_than_needed(@list, max(@expected_length(), @heard()), @settings.slot)

  // In a file's second reading, the pauses that have ended have given their share.
  claim if @pacing is :by_survey(survey, shares) {
    shares.total_offered == survey.total_offered
      and @settings.has_excess(survey.length, shares.excess)
      and shares.offered == @offered_frames
      and shares.given == @list.frames
  }

  // Every pause may give all it can spare, or else only those that have an offer are cut.
  claim allows(@survey(), @spares, @offered_frames, @list.cuts.size)

  // What has been returned is all that came before the pause, without the listed cuts.
  claim @history.input.size == @bytes_in(@pause.start(@list.timebase))
  claim is_tightened(@list, @settings.format.sample_bytes(), @history.input, @history.output)

// All the audio that has been pushed, and all that has been returned.
pub spec fn Tightener.input(self) -> [u8] { @history.input + @pause_audio }
pub spec fn Tightener.output(self) -> [u8] { @history.output }

pub spec fn Tightener.survey(self) -> Survey? { @pacing.survey() }

// A stream has to trust the stated running time.
spec fn Tightener.expected_length(self) -> Int { @survey()?.length else @settings.running_time }

// How many samples have been pushed.
spec fn Tightener.heard(self) -> Int { @pause.end(@list.timebase) }

spec fn Tightener.bytes_in(self, samples: Int) -> Int { samples * @settings.format.sample_bytes() }

// The bytes that are held back, or that the cut list accounts for.
spec fn Tightener.withheld(self) -> Int { @pause_audio.size + @bytes_in(@list.samples) }

// How a run ended.
pub data Outcome {
  list: CutList,
  input_samples: Size,
  stray_bytes: Size,         // Those of an unfinished last sample, which is dropped.
  spares: List<Size>,        // What each pause could spare, unless that's nothing.
  offered_frames: Size,      // How much of that they were allowed to give.
  unfaded: Size = 0,         // The protected samples that the fade-out left as they were.
  read_error: Text? = none,  // What ended the audio, if it wasn't closed.
  history: ProofOnly<History> = proof_only(History {}),
}

// All that's promised of a whole run, besides what holds of any CutList. The recording was expected
// to be `length` samples long.
pub spec fn Outcome.keeps_the_rules(
  self,
  settings: Settings,
  protection: Protection,
  length: Int,
) -> Bool {
  @list.timebase == settings.timebase
    and @list.min_pause == settings.min_pause
    and @history.input.size == @input_samples * settings.format.sample_bytes()
    and is_tightened(@list, settings.format.sample_bytes(), @history.input, @history.output)
    and avoids_passages(@list, protection)
    and cuts_only_pauses(@list, @history)
    and cuts_no_more_than_needed(@list, max(length, @input_samples), settings.slot)
}

// The pauses gave only what they were allowed to, and if the survey was right, as much as they
// could.
pub spec fn Outcome.follows(self, survey: Survey?, slot: Int) -> Bool {
  allows(survey, @spares, @offered_frames, @list.cuts.size)
    and if survey?.length == @input_samples and survey?.total_offered == @offered_frames {
      @fits_if_it_can(slot)
    }
}

// The slot is met, or else the pauses have given all that they may.
pub spec fn Outcome.fits_if_it_can(self, slot: Int) -> Bool {
  @input_samples - @list.samples <= slot or @list.frames == @offered_frames
}

pub fn Outcome.output_samples(self) -> Size { @input_samples - @list.samples }

fn start_pacing(settings: Settings, protection: Protection, survey: Survey?) -> Pacing {
  if survey is some(found) {
    return :by_survey(found, Shares(settings.excess_frames(found.length), found.total_offered))
  }

  timebase = settings.timebase
  unprotected = protection.unprotected_samples(Span { start: 0, end: settings.running_time })
  :by_forecast(Pacer(timebase.frame_rate.nominal, timebase.frames_covering(unprotected)))
}

pub fn Tightener.new(
  settings: Settings,
  take protection: Protection,
  survey: Survey? = none,
) -> Tightener {
  claim result.settings == settings and result.protection == old protection
  claim result.survey() == survey
  claim result.heard() == 0 and result.withheld() == 0
  claim result.input() == [] and result.output() == []

  timebase = settings.timebase
  pacing = start_pacing(settings, protection, survey)
  Tightener {
    settings,
    protection,
    room: Room(timebase.frame_rate.nominal, settings.margin, settings.format.channels),
    lookahead: Lookahead(settings.format, timebase, settings.margin),
    pacing,
    list: CutList(timebase, settings.min_pause),
  }
}

fn Tightener.next_frame(self) -> Span {
  frame = @pause.first_frame + @pause.frames
  Span { start: @list.timebase.samples_in(frame), end: @list.timebase.samples_in(frame + 1) }
}

pub fn Tightener.next_frame_bytes(self) -> Int {
  span = @next_frame()
  (span.end - span.start) * @settings.format.sample_bytes()
}

pub fn Tightener.lookahead_bytes(self) -> Size { @lookahead.bytes() }

fn Tightener.is_quiet(self, levels: [F64]) -> Bool {
  @room.is_quiet(levels) and not @lookahead.hears_quieter_than(levels)
}

// Takes the next frame, and returns the audio that's now ready to be written. `following` is only
// listened to. It's the audio after the frame: at least `lookahead_bytes`, or all that's left.
pub fn Tightener.push(edit self, frame: [u8], following: [u8]) -> List<u8> {
  require frame.size == @next_frame_bytes()
  claim @settings == old @settings and @protection == old @protection
  claim @survey() == (old self).survey()
  claim @input() == (old self).input() + frame and @output() == (old self).output() + result

  // Every byte is counted, and is then returned, held back or listed as cut.
  claim @bytes_in(@heard() - (old self).heard()) == frame.size
  claim result.size + @withheld() == (old self).withheld() + frame.size

  // A frame with any protected sample in it comes straight back, unchanged.
  claim if not @protection.is_clear((old self).heard(), @heard()) { result.ends_with(frame) }

  // A frame goes into a pause only if it's unprotected, and quiet both for the room and for what
  // follows. Any other comes straight back too.
  claim {
    frame_levels = @settings.format.levels(frame)
    is_quiet = not @protection.touches((old self).next_frame())
      and @room.is_quiet(frame_levels)
      and not @lookahead.hears_quieter_than(frame_levels)
    @history.was_quiet == old @history.was_quiet + [is_quiet]
      and (is_quiet or result.ends_with(frame))
  }

  @lookahead.advance(following)
  if @protection.touches(@next_frame()) {
    @room.pass_over(@settings.format, frame)
    return @pass_through(frame)
  }

  levels = @settings.format.levels(frame)
  @room.hear(levels)
  @pacing.count_frame()
  if not @is_quiet(levels) { return @pass_through(frame) }

  @pause.frames += 1
  @pause_audio.extend(frame)
  @history = proof_only(History { ..@history, was_quiet: @history.was_quiet + [true] })
  longest_spare = longest_spare_seconds * @list.timebase.frame_rate.nominal
  if @list.spare_frames(@pause) >= longest_spare { @end_pause() } else { [] }
}

fn Tightener.pass_through(edit self, frame: [u8]) -> List<u8> {
  proved require frame.size
    == @bytes_in(@list.timebase.start_of(@pause.first_frame + @pause.frames + 1) - @heard())

  var audio = @end_pause()
  proof rules.keeping(@list, @settings.format.sample_bytes(), @history, frame)
  audio.extend(frame)
  @pause.first_frame += 1
  @history =
    proof_only(History { ..@history.after(frame, frame), was_quiet: @history.was_quiet + [false] })
  audio
}

// The most frames that the pause in progress may give.
fn Tightener.offer(self) -> Size {
  claim result <= @list.spare_frames(@pause)
  claim if @survey()?.offers is none { result == @list.spare_frames(@pause) }

  spare = @list.spare_frames(@pause)
  if @pacing is :by_survey(survey, _) { survey.offer(@spares.size, spare) } else { spare }
}

// What each pause so far can spare, with the one in progress.
spec fn Tightener.all_spares(self) -> [Size] {
  spare = @list.spare_frames(@pause)
  if spare > 0 { @spares + [spare] } else { @spares }
}

fn record_spare(edit spares: List<Size>, spare: Size) {
  if spare > 0 { spares.push(spare) }
}

// Returns the pause's audio, less its share of the excess.
fn Tightener.end_pause(edit self) -> List<u8> {
  claim result.size + @withheld() == (old self).withheld()
  claim result == old @pause_audio or result.size >= @bytes_in(@settings.min_pause)
  claim @pause.frames == 0 and @pause.first_frame == old @pause.first_frame + old @pause.frames
  claim @history == (old @history).after(old @pause_audio, result)
  claim @offered_frames == old @offered_frames + (old self).offer()
  claim @spares == (old self).all_spares() and @survey() == (old self).survey()

  spare = @list.spare_frames(@pause)
  offer = @offer()

  // A stream's excess grows if it outlasts its running time.
  stream_length = max(@settings.running_time, @next_frame().start)
  frames = match edit @pacing {
    :by_forecast(pacer) => pacer.allot(offer, frames_to_go(@settings, @list, stream_length))
    :by_survey(_, shares) => shares.allot(offer)
  }

  @offered_frames += offer
  record_spare(edit @spares, spare)
  audio = shorten(edit @list, @pause, frames, @settings.format, @pause_audio, @history)
  proof allows_another(
    @survey(),
    old @spares,
    old @offered_frames,
    old @list.cuts.size,
    spare,
    frames,
  )
  @history = proof_only(@history.after(@pause_audio, audio))
  @pause = Pause { first_frame: @pause.first_frame + @pause.frames, frames: 0 }
  @pause_audio.clear()
  audio
}

// Lists a cut of this many frames from a pause, and returns what's left of the pause's audio.
fn shorten(
  edit list: CutList,
  pause: Pause,
  frames: Size,
  format: Format,
  audio: [u8],
  history: ProofOnly<History>,
) -> List<u8> {
  proved require history.input.size == pause.start(list.timebase) * format.sample_bytes()
  proved require is_tightened(list, format.sample_bytes(), history.input, history.output)
  proved require are_over_by(list.pauses, pause, list.timebase)
  proved require audio.size
    == (pause.end(list.timebase) - pause.start(list.timebase)) * format.sample_bytes()
  claim list.pauses == if frames == 0 { old list.pauses } else { old list.pauses + [pause] }
  claim list.frames == old list.frames + frames
  claim list.samples == list.timebase.start_of(list.frames)
  claim result.size == audio.size - (list.samples - old list.samples) * format.sample_bytes()
  claim result == audio or result.size >= list.min_pause * format.sample_bytes()
  claim is_tightened(list, format.sample_bytes(), history.input + audio, history.output + result)

  if frames == 0 {
    proof rules.keeping(list, format.sample_bytes(), history, audio)
    return copy audio
  }

  cut = list.add(pause, frames)
  at = cut.first_sample - list.timebase.samples_in(pause.first_frame)
  joined = format.splice(audio, at, cut.samples, list.timebase.sample_rate * crossfade_ms / 1000)
  proof rules.cutting(old list, list, cut, pause, format.sample_bytes(), history, audio, joined)
  joined
}

// The frames that still have to go, if the recording is `length` samples long.
fn frames_to_go(settings: Settings, list: CutList, length: Size) -> Size {
  claim length - settings.timebase.start_of(list.frames + result) <= settings.slot
  claim every frames in 0..result {
    length - settings.timebase.start_of(list.frames + frames) > settings.slot
  }

  max(settings.excess_frames(length) - list.frames, 0)
}

// Takes what's left after the last whole frame, and returns the end of the audio.
pub fn Tightener.finish(take self, rest: [u8]) -> (List<u8>, Outcome) {
  require rest.size < @next_frame_bytes()
  claim result.0.size + (old self).bytes_in(result.1.list.samples) + result.1.stray_bytes
    == (old self).withheld() + rest.size
  claim (old self).bytes_in(result.1.input_samples - (old self).heard()) + result.1.stray_bytes
    == rest.size
  claim result.1.stray_bytes < (old self).bytes_in(1)
  claim result.0.ends_with(rest[..rest.size - result.1.stray_bytes])
  claim result.1.history.input == (old self).input() + rest[..rest.size - result.1.stray_bytes]
  claim result.1.history.output == (old self).output() + result.0
  claim result.1.history.was_quiet == old @history.was_quiet
  claim result.1.keeps_the_rules(old @settings, old @protection, (old self).expected_length())
  claim result.1.follows((old self).survey(), old @settings.slot)
  claim result.1.spares == (old self).all_spares()

  // A closing pause gives up what the real length needs, or else all that it may.
  spec offer = (old self).offer()
  claim result.1.offered_frames == old @offered_frames + offer
  claim result.1.input_samples - result.1.list.samples <= old @settings.slot
    or result.1.list.frames == old @list.frames + offer
  claim result.1.list.frames == old @list.frames
    or cuts_no_more_than_needed(result.1.list, result.1.input_samples, old @settings.slot)

  width = @settings.format.sample_bytes()
  input_samples = @next_frame().start + rest.size / width
  stray_bytes = rest.size % width

  // The real length is known now, and there's no later pause to share the excess with.
  offered_frames = @offered_frames + @offer()
  needed = frames_to_go(@settings, @list, input_samples)
  frames = min(@offer(), needed)
  prove if @survey()?.length == input_samples and @survey()?.total_offered == offered_frames {
    frames == needed or @list.frames + frames == offered_frames
  }

  record_spare(edit @spares, @list.spare_frames(@pause))
  var audio = shorten(edit @list, @pause, frames, @settings.format, @pause_audio, @history)
  tail = rest[..rest.size - stray_bytes]
  spec before_tail = @history.after(@pause_audio, audio)
  proof rules.keeping(@list, width, before_tail, tail)
  audio.extend(tail)
  history: ProofOnly<History> = proof_only(before_tail.after(tail, tail))
  (
    audio,
    Outcome { list: @list, input_samples, stray_bytes, spares: @spares, offered_frames, history },
  )
}
