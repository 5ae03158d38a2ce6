// The command line. The comments in Options are the text of `--help`.
import cli
import ./elapsed { Elapsed, micros_per_second }
import ./longest { MaxCuts }
import ./pcm
import ./room { Margin }
import ./settings { Settings }
import ./timebase { FrameRate, SampleRate, Timebase }
import ./timecode { Timecodes }

type FadeOutTime = Elapsed where it.micros <= 10 * micros_per_second, "can't be over 10 seconds"

// Shortens the pauses in raw audio to meet a broadcast slot, and lists the cuts for the picture.
// A TIME is written as 1:02:03.5, 58:30 or 0.5.
pub data Options {
  input: cli.FileOrDash?,  // the raw audio, if it isn't on standard input
  running_time: Elapsed,   // how long the recording is
  slot: Elapsed,           // how long it may be
  fps: FrameRate,          // the video's frame rate, such as 25 or 29.97
  cues: cli.File,          // the cue sheet, with lines such as: 12:30 14:05 prayer
  cuts: cli.File,          // where to write the cut list, as CSV
  out: cli.FileOrDash?,    // where to write the audio, if not to standard output
  edl: cli.FileOrDash?,    // where to write the picture's edit, as CMX 3600
  start_timecode: Text?,   // the camera's timecode at the first frame, with ;FF if it's drop-frame
  max_cuts: MaxCuts?,      // cut only the N longest pauses, if the audio is a file
  // fade the end to silence (up to 10 s), sparing cues
  fade_out: FadeOutTime = Elapsed { micros: 0 },
  min_pause: Elapsed = Elapsed { micros: 500_000 },  // the least that's left of a pause
  margin: Margin = 6,  // how many decibels above the room's noise still count as a pause
  rate: SampleRate = 48_000,  // samples per second
  channels: pcm.Channels = 2,  // how many channels are interleaved
  format: pcm.Encoding = :s16le,  // how a sample is stored
}

pub Options is cli.Cli {
  input as "AUDIO",
  running_time as "--running-time TIME",
  slot as "--slot TIME",
  fps as "--fps RATE",
  out as "-o --out",
  edl as "--edl PATH",
  start_timecode as "--start-timecode HH:MM:SS:FF",
  fade_out as "--fade-out TIME",
  min_pause as "--min-pause TIME",
  margin as "--margin DB",
  rate as "--rate HZ",
  format as "--format"
}

spec fn is_nearest(samples: Int, time: Elapsed, rate: Int) -> Bool {
  2 * (samples * micros_per_second - time.micros * rate).abs() <= micros_per_second
}

pub fn Options.settings(self) -> Settings {
  claim result.timebase == Timebase { sample_rate: @rate, frame_rate: @fps }
  claim result.max_cuts == @max_cuts

  // The minimum is never rounded down, and the other lengths are right to half a sample.
  claim result.min_pause * micros_per_second >= @min_pause.micros * @rate
  claim is_nearest(result.running_time, @running_time, @rate)
  claim is_nearest(result.slot, @slot, @rate)
  claim is_nearest(result.fade_out, @fade_out, @rate)

  timebase = Timebase { sample_rate: @rate, frame_rate: @fps }
  Settings {
    format: pcm.Format { encoding: @format, channels: @channels },
    timebase,
    running_time: timebase.sample_at(@running_time, :half_up),
    slot: timebase.sample_at(@slot, :half_up),
    min_pause: timebase.sample_at(@min_pause, :ceiling),
    margin: @margin,
    fade_out: timebase.sample_at(@fade_out, :half_up),
    max_cuts: @max_cuts,
  }
}

pub fn Options.timecodes(self) -> Timecodes {
  start = @start_timecode else return Timecodes(@fps)
  timecode.starting_at(start, @fps)
}
