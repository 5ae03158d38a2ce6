// Listens ahead of the frame that's being judged.
//
// The room is learned from what has been heard, so until a real pause comes, the softest words so
// far can pass for it. What gives them away is the quieter sound that follows when the voice stops.
import ./pcm { Format }
import ./room { Margin, digital_silence }
import ./stretch { frames_in_stretch }
import ./timebase { Timebase }

const seconds_ahead = 10  // Longer than a phrase that's spoken in one breath.

pub type Lookahead {
  format: Format,
  timebase: Timebase,
  margin: Margin,
  first_frame: Size = 0,
  levels: Deque<List<F64>> = Deque(),  // Of each channel, in the frames from `first_frame` on.
}

pub fn Lookahead.new(format: Format, timebase: Timebase, margin: Margin) -> Lookahead {
  Lookahead { format, timebase, margin }
}

fn Lookahead.frames(self) -> Size { seconds_ahead * @timebase.frame_rate.nominal }

// How much audio `advance` needs. Where frames vary in length, they may take one sample more.
pub fn Lookahead.bytes(self) -> Size {
  (@timebase.samples_in(@frames()) + 1) * @format.sample_bytes()
}

// Moves past a frame. `following` is the audio after it: at least `bytes`, or all that's left.
pub fn Lookahead.advance(edit self, following: [u8]) {
  @first_frame += 1
  @levels.pop_front()
  for index in @levels.size..@frames() {
    frame = following.slice(@offset_of(index), @offset_of(index + 1)) else break
    @levels.push_back(@format.levels(frame))
  }
}

fn Lookahead.offset_of(self, index: Size) -> Int {
  samples = @timebase.samples_in(@first_frame + index) - @timebase.samples_in(@first_frame)
  samples * @format.sample_bytes()
}

// Whether some channel has a whole fifth of a second coming that's more than the margin below its
// level here. Nothing counts as quieter than digital silence.
pub fn Lookahead.hears_quieter_than(self, levels: [F64]) -> Bool {
  for channel, level in levels {
    if @channel_falls_below(channel, level) { return true }
  }

  false
}

fn Lookahead.channel_falls_below(self, channel: Size, level: F64) -> Bool {
  if level <= digital_silence { return false }

  // Each stretch is tried from its end, so one frame that isn't quieter usually rules it all out.
  stretch_frames = frames_in_stretch(@timebase.frame_rate.nominal)
  var start = 0
  while start + stretch_frames <= @levels.size {
    var end = start + stretch_frames
    while end > start and @levels[end - 1][channel] + F64(@margin) < level { end -= 1 }
    if end == start { return true }
    start = end
  }

  false
}
