// The picture's edit, as a CMX 3600 list of the stretches that are kept.
import ./cuts { Cut, CutList }
import ./timecode { Timecodes }

// The recording's frames from `start` up to `end`, which begin at frame `at` of the result.
data Event { start: Size, end: Size, at: Size }

spec fn is_shown(events: [Event], frame: Int) -> Bool {
  any event in events { event.start <= frame < event.end }
}

spec fn is_cut(cuts: [Cut], frame: Int) -> Bool {
  any cut in cuts { cut.first_frame <= frame < cut.first_frame + cut.frames }
}

// No event is empty or repeats a frame, and each follows the last in the result with no gap.
spec fn play_in_order(events: [Event]) -> Bool {
  every index, event in events {
    event.start < event.end
      and event.at == events[..index].sum(earlier => earlier.end - earlier.start)
      and every earlier in events[..index] { earlier.end < event.start }
  }
}

// Each event is earlier by just the cuts before it, as the sound is.
spec fn keep_step(events: [Event], cuts: [Cut]) -> Bool {
  events.size <= cuts.size + 1 and every index, event in events {
    event.at == event.start - cuts[..index].sum(cut => cut.frames)
  }
}

// The stretches around the cuts, in a recording that has this many whole frames.
fn events(list: CutList, frames: Size) -> List<Event> {
  require every cut in list.cuts { cut.first_frame + cut.frames < frames }
  claim every frame: Int {
    is_shown(result, frame) == (0 <= frame < frames and not is_cut(list.cuts, frame))
  }

  claim play_in_order(result) and keep_step(result, list.cuts)

  var kept = List<Event>(), start = 0, at = 0
  for index, cut in list.cuts {
    invariant kept.size == index and play_in_order(kept) and keep_step(kept, list.cuts)
    invariant start
      == if index == 0 {
        0
      } else {
        list.cuts[index - 1].first_frame + list.cuts[index - 1].frames
      }

    invariant at == kept.sum(event => event.end - event.start)
    invariant at == start - list.cuts[..index].sum(done => done.frames)
    invariant every frame: Int {
      is_shown(kept, frame) == (0 <= frame < start and not is_cut(list.cuts, frame))
    }

    kept.push(Event { start, end: cut.first_frame, at })
    at += cut.first_frame - start
    start = cut.first_frame + cut.frames
  }

  if start < frames { kept.push(Event { start, end: frames, at }) }
  kept
}

// `samples` is the recording's real length.
pub fn cmx_3600(list: CutList, samples: Size, timecodes: Timecodes) -> Text {
  counting = if timecodes.is_drop_frame { "DROP FRAME" } else { "NON-DROP FRAME" }
  var text = "TITLE: TIGHTEN\nFCM: {counting}\n\n"
  for index, event in events(list, list.timebase.whole_frames_in(samples)) {
    source = "{timecodes.in_recording(event.start)} {timecodes.in_recording(event.end)}"
    out = event.at + event.end - event.start
    record = "{timecodes.from_zero(event.at)} {timecodes.from_zero(out)}"
    text.add("{(index + 1).zero_pad(3)}  AX       V     C        {source} {record}\n")
  }

  text
}
