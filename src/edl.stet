// The picture's edit, as a CMX 3600 list of the stretches that are kept.
import ./cuts { CutList }
import ./timecode { Timecodes }

// The recording's frames from `start` up to `end`, which begin at frame `at` of the result.
data Event { start: Size, end: Size, at: Size }

// The stretches around the cuts, in a recording that has this many whole frames.
fn events(list: CutList, frames: Size) -> List<Event> {
  require every cut in list.cuts { cut.first_frame + cut.frames < frames }

  var kept = List<Event>(), start = 0, at = 0
  for cut in list.cuts {
    kept.push(Event { start, end: cut.first_frame, at })
    at += cut.first_frame - start
    start = cut.first_frame + cut.frames
  }

  if start < frames { kept.push(Event { start, end: frames, at }) }
  kept
}

// `samples` is the recording's real length.
pub fn cmx_3600(list: CutList, samples: Size, timecodes: Timecodes) -> Text {
  counting = if timecodes.is_drop_frame { "DROP FRAME" } else { "NON-DROP FRAME" }
  var text = "TITLE: TIGHTEN\nFCM: {counting}\n\n"
  for index, event in events(list, list.timebase.whole_frames_in(samples)) {
    source = "{timecodes.in_recording(event.start)} {timecodes.in_recording(event.end)}"
    out = event.at + event.end - event.start
    record = "{timecodes.from_zero(event.at)} {timecodes.from_zero(out)}"
    text.add("{(index + 1).zero_pad(3)}  AX       V     C        {source} {record}\n")
  }

  text
}
