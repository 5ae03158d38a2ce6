// Places each cut in its pause, and keeps the account of what has been cut.
import ./timebase { Timebase, run_length }

// Positions are in the original recording, and count from 0.
pub data Pause { first_frame: Size, frames: Size }
pub data Cut { first_frame: Size, frames: Size, first_sample: Size, samples: Size }

pub spec fn Pause.start(self, timebase: Timebase) -> Int { timebase.start_of(@first_frame) }
pub spec fn Pause.end(self, timebase: Timebase) -> Int { timebase.start_of(@first_frame + @frames) }

pub type CutList {
  pub readonly timebase: Timebase,
  pub readonly min_pause: Size,  // In samples.
  pub readonly cuts: List<Cut> = [],
  pub readonly frames: Size = 0,
  pub readonly samples: Size = 0,
}
  claim @frames == @cuts.sum(cut => cut.frames)
  claim @samples == @cuts.sum(cut => cut.samples)

  // Every cut starts on a frame, and the sound never drifts from the picture.
  claim every cut in @cuts { @timebase.in_step(cut.first_frame, cut.first_sample) }
  claim @timebase.in_step(@frames, @samples)

pub fn CutList.new(timebase: Timebase, min_pause: Size) -> CutList {
  CutList { timebase, min_pause }
}

// The most frames that may be cut from a pause. At least one stays on each side of the join.
pub fn CutList.spare_frames(self, pause: Pause) -> Size {
  // Where frames vary in length, a cut may take one sample more than its own frames hold.
  rounding = if @timebase.has_even_frames() { 0 } else { 1 }
  kept = max(@timebase.frames_covering(@min_pause + rounding), 2)
  max(pause.frames - kept, 0)
}

// Cuts from the middle of a pause, away from the last word's echo and the next one's breath.
pub fn CutList.add(edit self, pause: Pause, frames: Size) -> Cut {
  require 0 < frames <= @spare_frames(pause)
  spec start = pause.start(old @timebase)
  spec end = pause.end(old @timebase)
  claim @cuts == old @cuts + [result] and @samples == old @samples + result.samples
  claim result.frames == frames and @frames == old @frames + frames

  // The cut is inside the pause, and leaves the minimum length.
  claim start < result.first_sample and result.first_sample + result.samples < end
  claim end - start - result.samples >= @min_pause

  first_frame = pause.first_frame + (pause.frames - frames) / 2

  // Rounding the running total, and not each cut, keeps the errors from building up.
  samples = @timebase.samples_in(@frames + frames) - @samples
  cut = Cut { first_frame, frames, first_sample: @timebase.samples_in(first_frame), samples }

  // The cut, and each part of the pause, is within a sample of the length of its frames.
  proof run_length(@timebase, @frames, frames)
  proof run_length(@timebase, pause.first_frame, first_frame - pause.first_frame)
  proof run_length(@timebase, first_frame, frames)
  proof run_length(@timebase, pause.first_frame, frames)
  proof run_length(@timebase, pause.first_frame + frames, pause.frames - frames)
  proof run_length(@timebase, pause.frames - @spare_frames(pause), @spare_frames(pause) - frames)

  @cuts.push(cut)
  @frames += frames
  @samples += samples
  cut
}
