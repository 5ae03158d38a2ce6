// The filter. It takes audio a frame at a time, and holds back only the pause that's in progress.
import ./cuts { CutList, Pause, are_over_by }
import ./lookahead { Lookahead }
import ./longest { MaxCuts }
import ./pacing { Pacer, Shares }
import ./pcm { Format }
import ./protection { Protection, Span }
import ./room { Margin, Room }
import ./rules {
  History, avoids_passages, cuts_no_more_than_needed, cuts_only_pauses, is_tightened,
}
import ./timebase { Timebase }

const crossfade_ms = 10

// A pause with this much to spare is ended, and a new one begins, so dead air can't fill memory.
const longest_spare_seconds = 60

// The four lengths are in samples.
pub data Settings {
  format: Format,
  timebase: Timebase,
  running_time: Size,
  slot: Size,
  min_pause: Size,
  margin: Margin,
  fade_out: Size = 0,
  max_cuts: MaxCuts? = none,
  total_spare: Size? = none,   // The frames that all the pauses may give, if they've been counted.
  offers: List<Size>? = none,  // What each of an Outcome's `spares` may give, under `max_cuts`.
}

// This is the fewest frames that bring the running time within the slot.
spec fn Settings.has_excess(self, frames: Int) -> Bool {
  @running_time - @timebase.start_of(frames) <= @slot
    and every fewer in 0..frames { @running_time - @timebase.start_of(fewer) > @slot }
}

// Pauses with these `spares` may give this many frames between them, in this many cuts.
pub spec fn Settings.allows(self, spares: [Size], frames: Int, cuts: Int) -> Bool {
  offers = @offers else return frames == spares.sum()
  cuts <= offers[..min(spares.size, offers.size)].count(offer => offer > 0)
}

pub type Tightener {
  pub readonly settings: Settings,
  pub readonly protection: Protection,
  room: Room,
  lookahead: Lookahead,
  pacer: Pacer,
  shares: Shares?,          // These take the pacer's place, if the pauses have been counted.
  spares: List<Size> = [],  // What each pause that has ended could spare, unless that's nothing.
  spare_frames: Size = 0,   // How much of that they were allowed to give.
  list: CutList,
  pause: Pause = Pause { first_frame: 0, frames: 0 },  // It ends where the next frame starts.
  pause_audio: List<u8> = [],
  history: ProofOnly<History> = proof_only(History {}),
}
  claim @list.min_pause == @settings.min_pause and @list.timebase == @settings.timebase
  claim are_over_by(@list.pauses, @pause, @list.timebase)
  claim @pause_audio.size == @bytes_in(@heard() - @pause.start(@list.timebase))

  // No protected sample is ever in a pause, or in a cut.
  claim @protection.is_clear(@pause.start(@list.timebase), @heard())
  claim every cut in @list.cuts {
    @protection.is_clear(cut.first_sample, cut.first_sample + cut.samples)
  }

  claim avoids_passages(@list, @protection)

  // Only pauses are cut, and by no more than the slot needs.
  claim @history.was_quiet.size == @pause.first_frame + @pause.frames
  claim @history.is_pause(@pause) and cuts_only_pauses(@list, @history)
  claim cuts_no_more_than_needed(@list, max(@settings.running_time, @heard()), @settings.slot)

  // If the pauses have been counted, those that have ended have given their share.
  claim (@shares is none) == (@settings.total_spare is none)
  claim if @shares is some(shares) {
    @settings.total_spare == shares.total_spare
      and @settings.has_excess(shares.excess)
      and shares.spare_heard == @spare_frames
      and shares.given == @list.frames
  }

  // Every pause may give all it can spare, or else only those that have an offer are cut.
  claim @settings.allows(@spares, @spare_frames, @list.cuts.size)

  // What has been returned is all that came before the pause, without the listed cuts.
  claim @history.input.size == @bytes_in(@pause.start(@list.timebase))
  claim is_tightened(@list, @settings.format.sample_bytes(), @history.input, @history.output)

// All the audio that has been pushed, and all that has been returned.
pub spec fn Tightener.input(self) -> [u8] { @history.input + @pause_audio }
pub spec fn Tightener.output(self) -> [u8] { @history.output }

// How many samples have been pushed.
spec fn Tightener.heard(self) -> Int { @pause.end(@list.timebase) }

spec fn Tightener.bytes_in(self, samples: Int) -> Int { samples * @settings.format.sample_bytes() }

// The bytes that are held back, or that the cut list accounts for.
spec fn Tightener.withheld(self) -> Int { @pause_audio.size + @bytes_in(@list.samples) }

// How a run ended.
pub data Outcome {
  list: CutList,
  input_samples: Size,
  stray_bytes: Size,         // Those of an unfinished last sample, which is dropped.
  spares: List<Size>,        // What each pause could spare, unless that's nothing.
  spare_frames: Size,        // How much of that they were allowed to give.
  unfaded: Size = 0,         // The protected samples that the fade-out left as they were.
  read_error: Text? = none,  // What ended the audio, if it wasn't closed.
  history: ProofOnly<History> = proof_only(History {}),
}

// All that's promised of a whole run, besides what holds of any CutList.
pub spec fn Outcome.keeps_the_rules(self, settings: Settings, protection: Protection) -> Bool {
  @list.timebase == settings.timebase
    and @list.min_pause == settings.min_pause
    and @history.input.size == @input_samples * settings.format.sample_bytes()
    and is_tightened(@list, settings.format.sample_bytes(), @history.input, @history.output)
    and avoids_passages(@list, protection)
    and cuts_only_pauses(@list, @history)
    and cuts_no_more_than_needed(@list, max(settings.running_time, @input_samples), settings.slot)
    and if settings.running_time == @input_samples and settings.total_spare == @spare_frames {
      @fits_if_it_can(settings.slot)
    }
}

// The slot is met, or else the pauses have given all that they may.
pub spec fn Outcome.fits_if_it_can(self, slot: Int) -> Bool {
  @input_samples - @list.samples <= slot or @list.frames == @spare_frames
}

pub fn Outcome.output_samples(self) -> Size { @input_samples - @list.samples }

pub fn Tightener.new(settings: Settings, take protection: Protection) -> Tightener {
  claim result.settings == settings and result.protection == old protection
  claim result.heard() == 0 and result.withheld() == 0
  claim result.input() == [] and result.output() == []

  timebase = settings.timebase
  unprotected = protection.unprotected_samples(Span { start: 0, end: settings.running_time })
  excess = timebase.frames_covering(max(settings.running_time - settings.slot, 0))
  Tightener {
    settings,
    protection,
    room: Room(timebase.frame_rate.nominal, settings.margin, settings.format.channels),
    lookahead: Lookahead(settings.format, timebase, settings.margin),
    pacer: Pacer(timebase.frame_rate.nominal, timebase.frames_covering(unprotected)),
    shares: settings.total_spare.map(total_spare => Shares(excess, total_spare)),
    list: CutList(timebase, settings.min_pause),
  }
}

fn Tightener.next_frame(self) -> Span {
  frame = @pause.first_frame + @pause.frames
  Span { start: @list.timebase.samples_in(frame), end: @list.timebase.samples_in(frame + 1) }
}

pub fn Tightener.next_frame_bytes(self) -> Int {
  span = @next_frame()
  (span.end - span.start) * @settings.format.sample_bytes()
}

pub fn Tightener.lookahead_bytes(self) -> Size { @lookahead.bytes() }

fn Tightener.is_quiet(self, levels: [F64]) -> Bool {
  @room.is_quiet(levels) and not @lookahead.hears_quieter_than(levels)
}

// Takes the next frame, and returns the audio that's now ready to be written. `following` is only
// listened to. It's the audio after the frame: at least `lookahead_bytes`, or all that's left.
pub fn Tightener.push(edit self, frame: [u8], following: [u8]) -> List<u8> {
  require frame.size == @next_frame_bytes()
  claim @settings == old @settings and @protection == old @protection
  claim @input() == (old self).input() + frame and @output() == (old self).output() + result

  // Every byte is counted, and is then returned, held back or listed as cut.
  claim @bytes_in(@heard() - (old self).heard()) == frame.size
  claim result.size + @withheld() == (old self).withheld() + frame.size

  // A frame with any protected sample in it comes straight back, unchanged.
  claim if not @protection.is_clear((old self).heard(), @heard()) { result.ends_with(frame) }

  // A frame goes into a pause only if it's unprotected, and quiet both for the room and for what
  // follows. Any other comes straight back too.
  claim {
    frame_levels = @settings.format.levels(frame)
    is_quiet = not @protection.touches((old self).next_frame())
      and @room.is_quiet(frame_levels)
      and not @lookahead.hears_quieter_than(frame_levels)
    @history.was_quiet == old @history.was_quiet + [is_quiet]
      and (is_quiet or result.ends_with(frame))
  }

  @lookahead.advance(following)
  if @protection.touches(@next_frame()) {
    @room.pass_over(@settings.format, frame)
    return @pass_through(frame)
  }

  levels = @settings.format.levels(frame)
  @room.hear(levels)
  @pacer.count_frame()
  if not @is_quiet(levels) { return @pass_through(frame) }

  @pause.frames += 1
  @pause_audio.extend(frame)
  @history = proof_only(History { ..@history, was_quiet: @history.was_quiet + [true] })
  longest_spare = longest_spare_seconds * @list.timebase.frame_rate.nominal
  if @list.spare_frames(@pause) >= longest_spare { @end_pause() } else { [] }
}

fn Tightener.pass_through(edit self, frame: [u8]) -> List<u8> {
  proved require frame.size
    == @bytes_in(@list.timebase.start_of(@pause.first_frame + @pause.frames + 1) - @heard())

  var audio = @end_pause()
  proof rules.keeping(@list, @settings.format.sample_bytes(), @history, frame)
  audio.extend(frame)
  @pause.first_frame += 1
  @history =
    proof_only(History { ..@history.after(frame, frame), was_quiet: @history.was_quiet + [false] })
  audio
}

// The most frames that the pause in progress may give. One that the first reading didn't see gives
// none, and the file is refused at its end for having changed.
fn Tightener.offer(self) -> Size {
  claim result <= @list.spare_frames(@pause)
  claim if @settings.offers is none { result == @list.spare_frames(@pause) }

  spare = @list.spare_frames(@pause)
  offers = @settings.offers else return spare
  min(spare, offers.get(@spares.size) else 0)
}

// What each pause so far can spare, with the one in progress.
spec fn Tightener.all_spares(self) -> [Size] {
  spare = @list.spare_frames(@pause)
  if spare > 0 { @spares + [spare] } else { @spares }
}

fn record_spare(edit spares: List<Size>, spare: Size) {
  if spare > 0 { spares.push(spare) }
}

// Returns the pause's audio, less its share of the excess.
fn Tightener.end_pause(edit self) -> List<u8> {
  claim result.size + @withheld() == (old self).withheld()
  claim result == old @pause_audio or result.size >= @bytes_in(@settings.min_pause)
  claim @pause.frames == 0 and @pause.first_frame == old @pause.first_frame + old @pause.frames
  claim @history == (old @history).after(old @pause_audio, result)
  claim @spare_frames == old @spare_frames + (old self).offer()
  claim @spares == (old self).all_spares()

  spare = @offer()
  frames = if edit @shares is some(shares) {
    shares.allot(spare)
  } else {
    // The excess grows if the recording outlasts its running time.
    @pacer.allot(spare, @excess_frames(max(@settings.running_time, @next_frame().start)))
  }

  @spare_frames += spare
  record_spare(edit @spares, @list.spare_frames(@pause))
  audio = shorten(edit @list, @pause, frames, @settings.format, @pause_audio, @history)
  @history = proof_only(@history.after(@pause_audio, audio))
  @pause = Pause { first_frame: @pause.first_frame + @pause.frames, frames: 0 }
  @pause_audio.clear()
  audio
}

// Lists a cut of this many frames from a pause, and returns what's left of the pause's audio.
fn shorten(
  edit list: CutList,
  pause: Pause,
  frames: Size,
  format: Format,
  audio: [u8],
  history: ProofOnly<History>,
) -> List<u8> {
  proved require history.input.size == pause.start(list.timebase) * format.sample_bytes()
  proved require is_tightened(list, format.sample_bytes(), history.input, history.output)
  proved require are_over_by(list.pauses, pause, list.timebase)
  proved require audio.size
    == (pause.end(list.timebase) - pause.start(list.timebase)) * format.sample_bytes()
  claim list.pauses == if frames == 0 { old list.pauses } else { old list.pauses + [pause] }
  claim list.frames == old list.frames + frames
  claim list.samples == list.timebase.start_of(list.frames)
  claim result.size == audio.size - (list.samples - old list.samples) * format.sample_bytes()
  claim result == audio or result.size >= list.min_pause * format.sample_bytes()
  claim is_tightened(list, format.sample_bytes(), history.input + audio, history.output + result)

  if frames == 0 {
    proof rules.keeping(list, format.sample_bytes(), history, audio)
    return copy audio
  }

  cut = list.add(pause, frames)
  at = cut.first_sample - list.timebase.samples_in(pause.first_frame)
  joined = format.splice(audio, at, cut.samples, list.timebase.sample_rate * crossfade_ms / 1000)
  proof rules.cutting(old list, list, cut, pause, format.sample_bytes(), history, audio, joined)
  joined
}

// The frames that still have to go, if the recording is `length` samples long.
fn Tightener.excess_frames(self, length: Size) -> Size {
  claim length - @list.timebase.start_of(@list.frames + result) <= @settings.slot
  claim every frames in 0..result {
    length - @list.timebase.start_of(@list.frames + frames) > @settings.slot
  }

  max(@list.timebase.frames_covering(max(length - @settings.slot, 0)) - @list.frames, 0)
}

// Takes what's left after the last whole frame, and returns the end of the audio.
pub fn Tightener.finish(take self, rest: [u8]) -> (List<u8>, Outcome) {
  require rest.size < @next_frame_bytes()
  claim result.0.size + (old self).bytes_in(result.1.list.samples) + result.1.stray_bytes
    == (old self).withheld() + rest.size
  claim (old self).bytes_in(result.1.input_samples - (old self).heard()) + result.1.stray_bytes
    == rest.size
  claim result.1.stray_bytes < (old self).bytes_in(1)
  claim result.0.ends_with(rest[..rest.size - result.1.stray_bytes])
  claim result.1.history.input == (old self).input() + rest[..rest.size - result.1.stray_bytes]
  claim result.1.history.output == (old self).output() + result.0
  claim result.1.history.was_quiet == old @history.was_quiet
  claim result.1.keeps_the_rules(old @settings, old @protection)
  claim (old @settings).allows(result.1.spares, result.1.spare_frames, result.1.list.cuts.size)
  claim result.1.spares == (old self).all_spares()

  // A closing pause gives up what the real length needs, or else all that it may.
  spec spare = (old self).offer()
  claim result.1.spare_frames == old @spare_frames + spare
  claim result.1.input_samples - result.1.list.samples <= old @settings.slot
    or result.1.list.frames == old @list.frames + spare
  claim result.1.list.frames == old @list.frames
    or cuts_no_more_than_needed(result.1.list, result.1.input_samples, old @settings.slot)

  width = @settings.format.sample_bytes()
  input_samples = @next_frame().start + rest.size / width
  stray_bytes = rest.size % width

  // The real length is known now, and there's no later pause to share the excess with.
  spare_frames = @spare_frames + @offer()
  frames = min(@offer(), @excess_frames(input_samples))
  prove if @settings.running_time == input_samples and @settings.total_spare == spare_frames {
    frames == @excess_frames(input_samples) or @list.frames + frames == spare_frames
  }

  record_spare(edit @spares, @list.spare_frames(@pause))
  var audio = shorten(edit @list, @pause, frames, @settings.format, @pause_audio, @history)
  tail = rest[..rest.size - stray_bytes]
  spec before_tail = @history.after(@pause_audio, audio)
  proof rules.keeping(@list, width, before_tail, tail)
  audio.extend(tail)
  history: ProofOnly<History> = proof_only(before_tail.after(tail, tail))
  (
    audio,
    Outcome { list: @list, input_samples, stray_bytes, spares: @spares, spare_frames, history },
  )
}
