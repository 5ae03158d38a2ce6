// The filter. It takes audio a frame at a time, and holds back only the pause that's in progress.
import ./cues { Protection, Span }
import ./cuts { CutList, Pause, are_over_by }
import ./pacing { Pacer }
import ./pcm { Format }
import ./room { Margin, Room }
import ./timebase { Timebase }

const fade_ms = 10

// A pause with this much to spare is ended, and a new one begins, so dead air can't fill memory.
const longest_spare_seconds = 60

// The three lengths are in samples.
pub data Settings {
  format: Format,
  timebase: Timebase,
  running_time: Size,
  slot: Size,
  min_pause: Size,
  margin: Margin,
}

pub type Tightener {
  settings: Settings,
  protection: Protection,
  room: Room,
  pacer: Pacer,
  list: CutList,
  pause: Pause = Pause { first_frame: 0, frames: 0 },  // It ends where the next frame starts.
  pause_audio: List<u8> = [],
}
  claim @list.min_pause == @settings.min_pause and @list.timebase == @settings.timebase
  claim are_over_by(@list.pauses, @pause, @list.timebase)
  claim @pause_audio.size == @bytes_in(@heard() - @pause.start(@list.timebase))

  // No protected sample is ever in a pause, or in a cut.
  claim @protection.is_clear(@pause.start(@list.timebase), @heard())
  claim every cut in @list.cuts {
    @protection.is_clear(cut.first_sample, cut.first_sample + cut.samples)
  }

// How many samples have been pushed.
spec fn Tightener.heard(self) -> Int { @pause.end(@list.timebase) }

spec fn Tightener.bytes_in(self, samples: Int) -> Int { samples * @settings.format.sample_bytes() }

// The bytes that are held back, or that the cut list accounts for.
spec fn Tightener.withheld(self) -> Int { @pause_audio.size + @bytes_in(@list.samples) }

// How a run ended. `stray_bytes` are those of an unfinished last sample, which is dropped.
pub data Outcome { list: CutList, input_samples: Size, stray_bytes: Size }

pub fn Outcome.output_samples(self) -> Size { @input_samples - @list.samples }

pub fn Tightener.new(settings: Settings, take protection: Protection) -> Tightener {
  claim result.settings == settings and result.protection == old protection
  claim result.heard() == 0 and result.withheld() == 0

  timebase = settings.timebase
  unprotected = protection.unprotected_samples(Span { start: 0, end: settings.running_time })
  Tightener {
    settings,
    protection,
    room: Room(timebase.frame_rate.nominal, settings.margin),
    pacer: Pacer(timebase.frame_rate.nominal, timebase.frames_covering(unprotected)),
    list: CutList(timebase, settings.min_pause),
  }
}

fn Tightener.next_frame(self) -> Span {
  frame = @pause.first_frame + @pause.frames
  Span { start: @list.timebase.samples_in(frame), end: @list.timebase.samples_in(frame + 1) }
}

pub fn Tightener.next_frame_bytes(self) -> Int {
  span = @next_frame()
  (span.end - span.start) * @settings.format.sample_bytes()
}

// Takes the next frame, and returns the audio that's now ready to be written.
pub fn Tightener.push(edit self, frame: [u8]) -> List<u8> {
  require frame.size == @next_frame_bytes()
  claim @settings == old @settings and @protection == old @protection

  // Every byte is counted, and is then returned, held back or listed as cut.
  claim @bytes_in(@heard() - (old self).heard()) == frame.size
  claim result.size + @withheld() == (old self).withheld() + frame.size

  // A frame with any protected sample in it comes straight back, unchanged.
  claim if not @protection.is_clear((old self).heard(), @heard()) { result.ends_with(frame) }

  if @protection.touches(@next_frame()) { return @pass_through(frame) }

  level = @settings.format.level(frame)
  @room.hear(level)
  @pacer.count_frame()
  if not @room.is_quiet(level) { return @pass_through(frame) }

  @pause.frames += 1
  @pause_audio.extend(frame)
  longest_spare = longest_spare_seconds * @list.timebase.frame_rate.nominal
  if @list.spare_frames(@pause) >= longest_spare { @end_pause() } else { [] }
}

fn Tightener.pass_through(edit self, frame: [u8]) -> List<u8> {
  var audio = @end_pause()
  audio.extend(frame)
  @pause.first_frame += 1
  audio
}

// Returns the pause's audio, less its share of the excess.
fn Tightener.end_pause(edit self) -> List<u8> {
  // The excess grows if the recording outlasts its running time.
  excess = @excess_frames(max(@settings.running_time, @next_frame().start))
  frames = @pacer.allot(@list.spare_frames(@pause), excess)
  @release_pause(frames)
}

// Returns the pause's audio, with this many frames cut from it.
fn Tightener.release_pause(edit self, frames: Size) -> List<u8> {
  claim result.size + @withheld() == (old self).withheld()
  claim result == old @pause_audio or result.size >= @bytes_in(@settings.min_pause)
  claim @pause.frames == 0 and @pause.first_frame == old @pause.first_frame + old @pause.frames

  var audio = copy @pause_audio
  if frames > 0 {
    cut = @list.add(@pause, frames)
    at = cut.first_sample - @list.timebase.samples_in(@pause.first_frame)
    fade = @list.timebase.sample_rate * fade_ms / 1000
    audio = @settings.format.splice(audio, at, cut.samples, fade)
  }

  @pause = Pause { first_frame: @pause.first_frame + @pause.frames, frames: 0 }
  @pause_audio.clear()
  audio
}

// The frames that still have to go, if the recording is `length` samples long.
fn Tightener.excess_frames(self, length: Size) -> Size {
  max(@list.timebase.frames_covering(max(length - @settings.slot, 0)) - @list.frames, 0)
}

// Takes what's left after the last whole frame, and returns the end of the audio.
pub fn Tightener.finish(take self, rest: [u8]) -> (List<u8>, Outcome) {
  require rest.size < @next_frame_bytes()
  claim result.0.size + (old self).bytes_in(result.1.list.samples) + result.1.stray_bytes
    == (old self).withheld() + rest.size
  claim (old self).bytes_in(result.1.input_samples - (old self).heard()) + result.1.stray_bytes
    == rest.size
  claim result.1.stray_bytes < (old self).bytes_in(1)
  claim result.0.ends_with(rest[..rest.size - result.1.stray_bytes])

  width = @settings.format.sample_bytes()
  input_samples = @next_frame().start + rest.size / width
  stray_bytes = rest.size % width

  // The real length is known now, and there's no later pause to share the excess with.
  var audio = @release_pause(min(@list.spare_frames(@pause), @excess_frames(input_samples)))
  audio.extend(rest[..rest.size - stray_bytes])
  (audio, Outcome { list: @list, input_samples, stray_bytes })
}
