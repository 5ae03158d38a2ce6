// Learns the room's background noise as the recording plays, and judges each frame against it.
//
// The background is the quietest fifth of a second in the last minute. It's only believed once
// something much louder has been heard beside it, or a held organ note would pass for a pause.

// Levels are in decibels below full scale.
pub const digital_silence = -90.0
const contrast = 12.0  // How far the loudest sound has to stand above the threshold.

const stretches_per_second = 5
const remembered_stretches = 60 * stretches_per_second

// How many decibels above the background still count as quiet.
pub type Margin = Int where 0 <= it <= 40

pub fn frames_in_stretch(frames_per_second: Int) -> Int {
  frames_per_second.ceil_div(stretches_per_second)
}

pub type Room {
  margin: F64,
  stretch_frames: Int,
  stretch: List<F64> = [],      // The level of each frame in the unfinished stretch.
  peaks: Deque<F64> = Deque(),  // The loudest frame of each remembered stretch.
  threshold: F64 = digital_silence,
}

pub fn Room.new(frames_per_second: Int, margin: Margin) -> Room {
  Room { margin: F64(margin), stretch_frames: frames_in_stretch(frames_per_second) }
}

// Learns from the level of the next frame.
pub fn Room.hear(edit self, level: F64) {
  // A blank leader, before the microphones were opened, says nothing about the room.
  if @peaks.is_empty() and level <= digital_silence { return }

  @stretch.push(level)
  if @stretch.size < @stretch_frames { return }

  @peaks.push_back(@stretch.max_by(each => each) else panic("a stretch has a frame"))
  @stretch.clear()
  if @peaks.size > remembered_stretches { @peaks.pop_front() }
  @update_threshold()
}

fn Room.update_threshold(edit self) {
  var background = F64.infinity(), loudest = -F64.infinity(), was_muted = false
  for peak in @peaks {
    if peak <= digital_silence { was_muted = true } else { background = min(background, peak) }
    loudest = max(loudest, peak)
  }

  // Lowering the threshold is always safe. It isn't raised near a mute, since behind a noise gate
  // the quietest sound is a voice and not the room.
  threshold = background + @margin
  may_rise = loudest >= threshold + contrast and not was_muted
  if threshold < @threshold or may_rise { @threshold = threshold }
}

pub fn Room.is_quiet(self, level: F64) -> Bool { level <= @threshold }
