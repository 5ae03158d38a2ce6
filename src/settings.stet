// What the user asked for, in the units that the filter works in.
import ./longest { MaxCuts }
import ./pcm { Format }
import ./room { Margin }
import ./timebase { Timebase }

// The four lengths are in samples.
pub data Settings {
  format: Format,
  timebase: Timebase,
  running_time: Size,  // As it was stated, which may not be the real length.
  slot: Size,
  min_pause: Size,
  margin: Margin,
  fade_out: Size = 0,
  max_cuts: MaxCuts? = none,
}

// This is the fewest frames that bring a recording of this length within the slot.
pub spec fn Settings.has_excess(self, length: Int, frames: Int) -> Bool {
  length - @timebase.start_of(frames) <= @slot
    and every fewer in 0..frames { length - @timebase.start_of(fewer) > @slot }
}

pub fn Settings.excess_frames(self, length: Size) -> Size {
  claim @has_excess(length, result)

  @timebase.frames_covering(max(length - @slot, 0))
}
