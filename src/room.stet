// Learns the room's background noise as the recording plays, and judges each frame against it.
//
// The background is the quietest fifth of a second in the last minute. It's only believed once
// something much louder has been heard beside it, or a held organ note would pass for a pause.
//
// Each channel has a background of its own as well, or one channel's hum would hide another's
// voice. They're all believed at once, since a channel with only hum never has anything louder.
import ./extremes { Highest, Lowest }
import ./gate { Gate }
import ./pcm { Format }

// Levels are in decibels below full scale.
pub const digital_silence = -90.0
const contrast = 12.0  // How far the loudest sound has to stand above the threshold.

const stretches_per_second = 5

// How many decibels above the background still count as quiet.
pub type Margin = Int where 0 <= it <= 40

pub fn frames_in_stretch(frames_per_second: Int) -> Int {
  frames_per_second.ceil_div(stretches_per_second)
}

// A stretch is a fifth of a second, and one ends with every frame. Its peak is its loudest frame.
pub type Room {
  margin: F64,
  stretch_frames: Int,
  stretch: Deque<Bool> = Deque(),  // Whether each frame of the latest stretch has any sound.
  channel_peaks: List<Highest>,    // In that stretch.
  loudest: Highest,                // Of the remembered peaks.
  quietest: Lowest,                // Of those too, even a mute's.
  background: Lowest,              // Of those that may be the room.
  channel_backgrounds: List<Lowest>,
  threshold: F64 = digital_silence,  // For whichever channel is loudest.
  channel_thresholds: List<F64>,
  gate: Gate,
}

pub fn Room.new(frames_per_second: Int, margin: Margin, channels: Size) -> Room {
  stretch_frames = frames_in_stretch(frames_per_second)
  remembered = 60 * stretches_per_second * stretch_frames
  Room {
    margin: F64(margin),
    stretch_frames,
    channel_peaks: List.filled(channels, Highest(stretch_frames)),
    loudest: Highest(remembered),
    quietest: Lowest(remembered),
    background: Lowest(remembered),
    channel_backgrounds: List.filled(channels, Lowest(remembered)),
    channel_thresholds: List.filled(channels, digital_silence),
    gate: Gate(stretch_frames, 60 * frames_per_second),
  }
}

fn loudest_of(levels: [F64]) -> F64 {
  levels.max_by(level => level) else panic("a frame has a channel")
}

fn is_silent(levels: [F64]) -> Bool { loudest_of(levels) <= digital_silence }

// A protected frame isn't learned from, but its sound still ends a mute or a blank leader.
pub fn Room.pass_over(edit self, format: Format, frame: [u8]) {
  if @gate.is_in_silence() and not is_silent(format.levels(frame)) { @gate.end_silence() }
}

// Learns from each channel's level in the next unprotected frame.
pub fn Room.hear(edit self, levels: [F64]) {
  @gate.hear(is_silent(levels))

  // A blank leader, before the microphones were opened, says nothing about the room.
  if @stretch.size < @stretch_frames and is_silent(levels) { return }

  if @stretch.size == @stretch_frames { @stretch.pop_front() }
  @stretch.push_back(not is_silent(levels))
  peaks = List.filled_by(levels.size, channel => @channel_peaks[channel].push(levels[channel]))
  if @stretch.size == @stretch_frames { @learn(peaks) }
}

// Takes each channel's peak in the stretch that has just ended.
fn Room.learn(edit self, take peaks: List<F64>) {
  loudest = @loudest.push(loudest_of(peaks))
  was_muted = @quietest.push(loudest_of(peaks)) <= digital_silence

  // A mute isn't the room, and nor is one frame at its edge, which may be mostly silence too.
  may_be_room = @stretch.count(has_sound => has_sound) >= min(2, @stretch_frames)
  if not may_be_room { peaks = List.filled(peaks.size, F64.infinity()) }
  background = @background.push(loudest_of(peaks))

  // Lowering a threshold is always safe. It isn't raised near a mute, since behind a noise gate
  // the quietest sound is a voice and not the room.
  may_rise = loudest >= background + @margin + contrast and not was_muted
  adjust(edit @threshold, background + @margin, may_rise)

  // A channel that's silent while another sounds may be gated, so that silence is its background.
  for channel, edit own in @channel_backgrounds {
    adjust(edit @channel_thresholds[channel], own.push(peaks[channel]) + @margin, may_rise)
  }
}

fn adjust(edit threshold: F64, wanted: F64, may_rise: Bool) {
  if wanted < threshold or may_rise { threshold = max(wanted, digital_silence) }
}

pub fn Room.is_quiet(self, levels: [F64]) -> Bool {
  if @gate.is_suspected() { return is_silent(levels) }

  for channel, level in levels {
    if level > @threshold or level > @channel_thresholds[channel] { return false }
  }

  true
}
