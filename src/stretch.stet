// The latest stretch of unprotected sound. A stretch is a fifth of a second, and one ends with
// every frame. Its peak is its loudest frame.
import ./extremes { Highest }

const stretches_per_second = 5

pub fn frames_in_stretch(frames_per_second: Int) -> Int {
  frames_per_second.ceil_div(stretches_per_second)
}

// The length of 300 stretches, end to end. It's over a minute wherever a stretch was rounded up.
pub fn frames_in_memory(frames_per_second: Int) -> Int {
  60 * stretches_per_second * frames_in_stretch(frames_per_second)
}

pub type Stretch {
  frames: Int,
  has_sound: Deque<Bool> = Deque(),  // For each of its frames.
  channel_peaks: List<Highest>,
}

pub fn Stretch.new(frames: Int, channels: Size) -> Stretch {
  Stretch { frames, channel_peaks: List.filled(channels, Highest(frames)) }
}

// The first stretch is made of frames with sound alone, since silence before the microphones were
// opened says nothing about the room.
fn Stretch.is_warming_up(self) -> Bool { @has_sound.size < @frames }

// Moves on by a frame. Returns each channel's peak, once it has warmed up.
pub fn Stretch.advance(edit self, levels: [F64], is_silent: Bool) -> List<F64>? {
  if not @is_warming_up() { @has_sound.pop_front() } else if is_silent { return none }

  @has_sound.push_back(not is_silent)
  peaks = List.filled_by(levels.size, channel => @channel_peaks[channel].push(levels[channel]))
  if @is_warming_up() { none } else { peaks }
}

pub type Kind =
  | silent
  | mute_edge  // Just one of several frames has sound, and that one may be mostly silence too.
  | sounding

pub fn Stretch.kind(self) -> Kind {
  match @has_sound.count(each => each) {
    0 => :silent
    1 if @frames > 1 => :mute_edge
    else => :sounding
  }
}
