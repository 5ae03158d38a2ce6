// What people read: the video editor's cut list, and the operator's summary.
import ./cuts { CutList }
import ./timebase { FrameRate }

const header = "cut,in,out,join,first_frame,frames,first_sample,samples\n"

pub fn cut_list_csv(list: CutList) -> Text {
  rate = list.timebase.frame_rate
  var csv = copy header, frames_cut = 0
  for index, cut in list.cuts {
    cut_in = timecode(cut.first_frame, rate)
    cut_out = timecode(cut.first_frame + cut.frames, rate)
    join = timecode(cut.first_frame - frames_cut, rate)
    csv.add("{index + 1},{cut_in},{cut_out},{join},")
    csv.add("{cut.first_frame},{cut.frames},{cut.first_sample},{cut.samples}\n")
    frames_cut += cut.frames
  }

  csv
}

// SMPTE timecode. At 29.97 and 59.94 it's drop-frame, which a semicolon marks.
fn timecode(frame: Size, rate: FrameRate) -> Text {
  is_drop_frame = rate.is_ntsc and rate.nominal is 30 | 60
  label = if is_drop_frame { frame + dropped_labels(frame, rate.nominal) } else { frame }
  seconds = label / rate.nominal
  clock = [seconds / 3600, seconds / 60 % 60, seconds % 60].map(field => field.zero_pad(2))
  separator = if is_drop_frame { ";" } else { ":" }
  "{clock.join(":")}{separator}{(label % rate.nominal).zero_pad(2)}"
}

// Drop-frame timecode skips the first two labels of each minute (four at 59.94), but for every
// tenth minute.
fn dropped_labels(frame: Size, nominal: Int) -> Int {
  skipped = nominal / 15
  short_minute = 60 * nominal - skipped
  ten_minutes = 10 * short_minute + skipped
  short_minutes = 9 * (frame / ten_minutes) + max(frame % ten_minutes - skipped, 0) / short_minute
  skipped * short_minutes
}
