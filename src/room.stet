// Learns the room's background noise as the recording plays, and judges each frame against it.
//
// The background is the quietest fifth of a second in the last minute. It's only believed once
// something much louder has been heard beside it, or a held organ note would pass for a pause.
//
// Each channel has a background of its own as well, or one channel's hum would hide another's
// voice. They're all believed at once, since a channel with only hum never has anything louder.
import ./gate { Gate }
import ./pcm { Format }

// Levels are in decibels below full scale.
pub const digital_silence = -90.0
const contrast = 12.0  // How far the loudest sound has to stand above the threshold.

const stretches_per_second = 5
const remembered_stretches = 60 * stretches_per_second

// How many decibels above the background still count as quiet.
pub type Margin = Int where 0 <= it <= 40

pub fn frames_in_stretch(frames_per_second: Int) -> Int {
  frames_per_second.ceil_div(stretches_per_second)
}

pub type Room {
  margin: F64,
  stretch_frames: Int,
  stretch: List<List<F64>> = [],      // The levels of each frame in the unfinished stretch.
  peaks: Deque<List<F64>> = Deque(),  // Each channel's loudest frame in each remembered stretch.
  threshold: F64 = digital_silence,   // For whichever channel is loudest.
  channel_thresholds: List<F64>,
  gate: Gate,
}

pub fn Room.new(frames_per_second: Int, margin: Margin, channels: Size) -> Room {
  Room {
    margin: F64(margin),
    stretch_frames: frames_in_stretch(frames_per_second),
    channel_thresholds: List.filled(channels, digital_silence),
    gate: Gate(frames_in_stretch(frames_per_second), 60 * frames_per_second),
  }
}

fn loudest_of(levels: [F64]) -> F64 {
  levels.max_by(level => level) else panic("a frame has a channel, and a stretch has a frame")
}

fn is_silent(levels: [F64]) -> Bool { loudest_of(levels) <= digital_silence }

// A protected frame isn't learned from, but its sound still ends a mute or a blank leader.
pub fn Room.pass_over(edit self, format: Format, frame: [u8]) {
  if @gate.is_in_silence() and not is_silent(format.levels(frame)) { @gate.end_silence() }
}

// Learns from each channel's level in the next unprotected frame.
pub fn Room.hear(edit self, levels: [F64]) {
  @gate.hear(is_silent(levels))

  // A blank leader, before the microphones were opened, says nothing about the room.
  if @peaks.is_empty() and is_silent(levels) { return }

  @stretch.push(levels)
  if @stretch.size < @stretch_frames { return }

  peaks = List.filled_by(levels.size, channel => loudest_of(@stretch.map(frame => frame[channel])))
  @peaks.push_back(peaks)
  @stretch.clear()
  if @peaks.size > remembered_stretches { @peaks.pop_front() }
  @update_thresholds()
}

fn Room.update_thresholds(edit self) {
  var background = F64.infinity(), loudest = -F64.infinity(), was_muted = false
  var channel_backgrounds = List.filled(@channel_thresholds.size, F64.infinity())
  for peaks in @peaks {
    peak = loudest_of(peaks)
    loudest = max(loudest, peak)
    if peak <= digital_silence {
      was_muted = true
      continue
    }

    // A channel that's silent while another sounds may be gated, so that silence is its background.
    background = min(background, peak)
    for channel, edit quietest in channel_backgrounds { quietest = min(quietest, peaks[channel]) }
  }

  // Lowering a threshold is always safe. It isn't raised near a mute, since behind a noise gate
  // the quietest sound is a voice and not the room.
  may_rise = loudest >= background + @margin + contrast and not was_muted
  adjust(edit @threshold, background + @margin, may_rise)
  for channel, quietest in channel_backgrounds {
    adjust(edit @channel_thresholds[channel], quietest + @margin, may_rise)
  }
}

fn adjust(edit threshold: F64, wanted: F64, may_rise: Bool) {
  if wanted < threshold or may_rise { threshold = max(wanted, digital_silence) }
}

pub fn Room.is_quiet(self, levels: [F64]) -> Bool {
  if @gate.is_suspected() { return is_silent(levels) }

  for channel, level in levels {
    if level > @threshold or level > @channel_thresholds[channel] { return false }
  }

  true
}
