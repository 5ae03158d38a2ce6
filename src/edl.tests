import ./cuts { Pause }
import ./timebase { FrameRate, Timebase }

// A frame is 40 samples.
const pal = Timebase { sample_rate: 1000, frame_rate: FrameRate { nominal: 25 } }
const heading = "TITLE: TIGHTEN\nFCM: NON-DROP FRAME\n\n"

fn edl_of(list: CutList, samples: Size) -> Text {
  cmx_3600(list, samples, Timecodes(list.timebase.frame_rate))
}

test "each event is a stretch that's kept, and part of a last frame isn't" {
  var list = CutList(pal, 0)
  _ = list.add(Pause { first_frame: 50, frames: 38 }, 18)
  expect edl_of(list, each(7000, 7039))
    == heading
      + "001  AX       V     C        00:00:00:00 00:00:02:10 00:00:00:00 00:00:02:10\n"
      + "002  AX       V     C        00:00:03:03 00:00:07:00 00:00:02:10 00:00:06:07\n"
}

test "with no cuts there's one event, or none for less than a frame" {
  expect edl_of(CutList(pal, 0), 39) == heading
  expect edl_of(CutList(pal, 0), 40)
    == heading + "001  AX       V     C        00:00:00:00 00:00:00:01 00:00:00:00 00:00:00:01\n"
}

test "event numbers go on past 999" {
  var list = CutList(pal, 0)
  for second in 0..999 {
    _ = list.add(Pause { first_frame: 25 * second, frames: 3 }, 1)
  }

  expect edl_of(list, 999_000).lines().last_items(2) == [
    "999  AX       V     C        00:16:37:02 00:16:38:01 00:15:57:04 00:15:58:03",
    "1000  AX       V     C        00:16:38:02 00:16:39:00 00:15:58:03 00:15:59:01",
  ]
}
