// Places each cut in its pause, and keeps the account of what has been cut.
import ./timebase { Timebase, run_length }

// Positions are in the original recording, and count from 0.
pub data Pause { first_frame: Size, frames: Size }
pub data Cut { first_frame: Size, frames: Size, first_sample: Size, samples: Size }

pub spec fn Pause.start(self, timebase: Timebase) -> Int { timebase.start_of(@first_frame) }
pub spec fn Pause.end(self, timebase: Timebase) -> Int { timebase.start_of(@first_frame + @frames) }

pub spec fn Cut.end(self) -> Int { @first_sample + @samples }

// Some of the pause stays on each side of the cut, in the picture and in the sound.
pub spec fn Cut.is_inside(self, pause: Pause, timebase: Timebase) -> Bool {
  pause.first_frame < @first_frame < @first_frame + @frames < pause.first_frame + pause.frames
    and pause.start(timebase) < @first_sample < @end() < pause.end(timebase)
}

pub type CutList {
  pub readonly timebase: Timebase,
  pub readonly min_pause: Size,  // In samples.
  pub readonly cuts: List<Cut> = [],
  pub readonly frames: Size = 0,
  pub readonly samples: Size = 0,
  pub readonly pauses: ProofOnly<List<Pause>> = proof_only([]),  // The one that each cut is from.
}
  claim @frames == @cuts.sum(cut => cut.frames)
  claim @samples == @cuts.sum(cut => cut.samples)

  // Every cut starts on a frame, and the sound never drifts from the picture.
  claim every cut in @cuts { @timebase.in_step(cut.first_frame, cut.first_sample) }
  claim @timebase.in_step(@frames, @samples)
  claim every count in 0..=@cuts.size {
    @timebase.in_step(@cuts[..count].sum(cut => cut.frames), @cuts[..count].sum(cut => cut.samples))
  }

  // Each cut has a pause to itself, and leaves it the minimum length.
  claim @pauses.size == @cuts.size
  claim every index, cut in @cuts {
    pause = @pauses[index]
    cut.is_inside(pause, @timebase)
      and pause.end(@timebase) - pause.start(@timebase) - cut.samples >= @min_pause
  }

  claim every index, later in @pauses { are_over_by(@pauses[..index], later, @timebase) }

  // The cuts are in order, and never overlap or touch.
  claim every index, later in @cuts {
    every earlier in @cuts[..index] {
      earlier.first_frame + earlier.frames < later.first_frame
        and earlier.end() < later.first_sample
    }
  }

pub spec fn are_over_by(pauses: [Pause], next: Pause, timebase: Timebase) -> Bool {
  every pause in pauses {
    pause.first_frame + pause.frames <= next.first_frame
      and pause.end(timebase) <= next.start(timebase)
  }
}

pub fn CutList.new(timebase: Timebase, min_pause: Size) -> CutList {
  CutList { timebase, min_pause }
}

// The most frames that may be cut from a pause. At least one stays on each side of the join.
pub fn CutList.spare_frames(self, pause: Pause) -> Size {
  claim result <= pause.frames
  claim if result > 0 {
    left = @timebase.start_of(pause.frames - result)
    left > @min_pause or (left == @min_pause and @timebase.has_even_frames())
  }

  // With one frame fewer left, the pause would be under two frames, or could be under the minimum.
  claim {
    fewer = pause.frames - result - 1
    fewer < 2
      or @timebase.start_of(fewer) < @min_pause
      or (@timebase.start_of(fewer) == @min_pause and not @timebase.has_even_frames())
  }

  // Where frames vary in length, a cut may take one sample more than its own frames hold.
  rounding = if @timebase.has_even_frames() { 0 } else { 1 }
  kept = max(@timebase.frames_covering(@min_pause + rounding), 2)
  max(pause.frames - kept, 0)
}

// Cuts from the middle of a pause, away from the last word's echo and the next one's breath.
pub fn CutList.add(edit self, pause: Pause, frames: Size) -> Cut {
  require 0 < frames <= @spare_frames(pause)
  proved require are_over_by(@pauses, pause, @timebase)
  spec start = pause.start(old @timebase)
  spec end = pause.end(old @timebase)
  claim @cuts == old @cuts + [result] and @samples == old @samples + result.samples
  claim result.frames == frames and @frames == old @frames + frames
  claim @pauses == old @pauses + [pause]

  // The cut is inside the pause, and leaves the minimum length.
  claim start < result.first_sample and result.first_sample + result.samples < end
  claim end - start - result.samples >= @min_pause

  first_frame = pause.first_frame + (pause.frames - frames) / 2

  // Rounding the running total, and not each cut, keeps the errors from building up.
  samples = @timebase.samples_in(@frames + frames) - @samples
  cut = Cut { first_frame, frames, first_sample: @timebase.samples_in(first_frame), samples }

  proof fits_pause(@timebase, pause, cut, @frames, pause.frames - @spare_frames(pause))

  @cuts.push(cut)
  @pauses = proof_only(@pauses + [pause])
  @frames += frames
  @samples += samples
  cut
}

// A cut's samples depend on how many frames were cut `before` it, but it fits its pause regardless.
proof fn fits_pause(timebase: Timebase, pause: Pause, cut: Cut, before: Int, kept: Int) {
  require before >= 0, cut.frames > 0, 0 <= kept <= pause.frames - cut.frames
  require pause.first_frame < cut.first_frame
  require cut.first_frame + cut.frames < pause.first_frame + pause.frames
  require cut.first_sample == timebase.start_of(cut.first_frame)
  require cut.samples == timebase.start_of(before + cut.frames) - timebase.start_of(before)

  spec left = pause.end(timebase) - pause.start(timebase) - cut.samples
  claim cut.is_inside(pause, timebase)
  claim left >= timebase.start_of(kept) - if timebase.has_even_frames() { 0 } else { 1 }

  // The cut, and each part of the pause, is within a sample of the length of its frames.
  cut_end = cut.first_frame + cut.frames
  run_length(timebase, before, cut.frames)
  run_length(timebase, cut.first_frame, cut.frames)
  run_length(timebase, cut_end, pause.first_frame + pause.frames - cut_end)
  run_length(timebase, pause.first_frame, cut.frames)
  run_length(timebase, pause.first_frame + cut.frames, pause.frames - cut.frames)
  run_length(timebase, kept, pause.frames - cut.frames - kept)
}
