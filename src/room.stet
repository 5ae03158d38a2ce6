// Learns the room's background noise as the recording plays, and judges each frame against it.
//
// The background is the quietest stretch in the room's memory. It's only believed once something
// much louder has been heard beside it, or a held organ note would pass for a pause.
//
// Each channel has a background of its own as well, or one channel's hum would hide another's
// voice. They're all believed at once, since a channel with only hum never has anything louder.
//
// Digital silence is watched for twice. One *silent stretch* stops the thresholds from rising, and
// two *mutes* make the Gate set them aside. The room measures levels, so it goes by the stretches
// that it learns from. The gate counts separate events, so it has to know what lies between them.
// They differ at three edges, each of which changes some cuts and has a test in room.tests:
// - The room never hears a cue, so the silence on both sides of one can make a silent stretch. A
//   cue's sound ends a mute.
// - The room's *warm-up* lasts until it has a whole stretch of sound to measure. The gate's *blank
//   leader* ends at any sound at all, even a click or a cue's.
// - The room's *memory* is 300 stretches, so it's 62.5 s at 24 frames a second. The gate's *minute*
//   is 60 seconds of frames.
import ./extremes { Highest, Lowest }
import ./gate { Gate }
import ./pcm { Format }
import ./stretch { Stretch, frames_in_memory, frames_in_stretch }

// Levels are in decibels below full scale.
pub const digital_silence = -90.0
const contrast = 12.0  // How far the loudest sound has to stand above the threshold.

// How many decibels above the background still count as quiet.
pub type Margin = Int where 0 <= it <= 40

// The level up to which a frame is quiet.
type Threshold {
  level: F64 = digital_silence,
  background: Lowest,  // Of the remembered peaks that may be the room.
}

fn Threshold.remember(edit self, peak: F64, may_be_room: Bool) {
  if may_be_room { _ = @background.push(peak) } else { @background.skip() }
}

// Lowering a threshold is always safe.
fn Threshold.adjust(edit self, margin: F64, may_rise: Bool) {
  background = @background.value() else return
  if background + margin < @level or may_rise { @level = max(background + margin, digital_silence) }
}

// Its counts are of unprotected frames.
pub type Room {
  margin: F64,
  memory: Size,
  stretch: Stretch,
  since_silent_stretch: Size,  // From the end of the latest one.
  loudest: Highest,            // Of the remembered peaks.
  threshold: Threshold,        // For whichever channel is loudest.
  channel_thresholds: List<Threshold>,
  gate: Gate,
}

pub fn Room.new(frames_per_second: Int, margin: Margin, channels: Size) -> Room {
  memory = frames_in_memory(frames_per_second)
  threshold = Threshold { background: Lowest(memory) }
  Room {
    margin: F64(margin),
    memory,
    stretch: Stretch(frames_in_stretch(frames_per_second), channels),
    since_silent_stretch: memory,
    loudest: Highest(memory),
    threshold,
    channel_thresholds: List.filled(channels, threshold),
    gate: Gate(frames_per_second),
  }
}

fn loudest_of(levels: [F64]) -> F64 {
  levels.max_by(level => level) else panic("a frame has a channel")
}

fn is_silent(levels: [F64]) -> Bool { loudest_of(levels) <= digital_silence }

// A protected frame isn't learned from, but its sound still ends a mute or a blank leader.
pub fn Room.pass_over(edit self, format: Format, frame: [u8]) {
  if @gate.is_in_silence() and not is_silent(format.levels(frame)) { @gate.end_silence() }
}

// Learns from each channel's level in the next unprotected frame.
pub fn Room.hear(edit self, levels: [F64]) {
  silent = is_silent(levels)
  @gate.hear(silent)
  if @stretch.advance(levels, silent) is some(peaks) { @learn(peaks) }
}

// Takes each channel's peak in the stretch that has just ended.
fn Room.learn(edit self, peaks: [F64]) {
  kind = @stretch.kind()
  peak = loudest_of(peaks)
  loudest = @loudest.push(peak)
  @since_silent_stretch = if kind is :silent { 0 } else { @since_silent_stretch + 1 }
  @threshold.remember(peak, may_be_room: kind is :sounding)

  // No threshold rises while a silent stretch is remembered, since behind a noise gate the quietest
  // sound is a voice and not the room.
  may_rise = @since_silent_stretch >= @memory
    and @threshold.background.value() is some(background)
    and loudest >= background + @margin + contrast
  @threshold.adjust(@margin, may_rise)

  // A channel that's silent while another sounds may be gated, so that silence is its background.
  for channel, edit own in @channel_thresholds {
    own.remember(peaks[channel], may_be_room: kind is :sounding)
    own.adjust(@margin, may_rise)
  }
}

pub fn Room.is_quiet(self, levels: [F64]) -> Bool {
  if @gate.is_suspected() { return is_silent(levels) }

  for channel, level in levels {
    if level > @threshold.level or level > @channel_thresholds[channel].level { return false }
  }

  true
}
