import ./cuts { Pause }
import ./recordings { mono }
import ./timebase { FrameRate }

const pal = Timebase { sample_rate: 48_000, frame_rate: FrameRate { nominal: 25 } }

fn two_cuts() -> CutList {
  var list = CutList(pal, 19_200)
  _ = list.add(Pause { first_frame: 100, frames: 25 }, 5)
  _ = list.add(Pause { first_frame: 1500, frames: 50 }, 30)
  list
}

test "the cut list places each cut in the original, and its join in the result" {
  expect cut_list_csv(two_cuts(), Timecodes(pal.frame_rate)).lines() == [
    "cut,in,out,join,first_frame,frames,first_sample,samples",
    "1,00:00:04:10,00:00:04:15,00:00:04:10,110,5,211200,9600",
    "2,00:01:00:10,00:01:01:15,00:01:00:05,1510,30,2899200,57600",
  ]
}

// The plan was to fit 100 seconds into 98.
const planned = Settings {
  format: mono,
  timebase: pal,
  running_time: 4_800_000,
  slot: 4_704_000,
  min_pause: 19_200,
  margin: 6,
}

fn outcome_of(input_samples: Size, stray_bytes: Size = 0) -> Outcome {
  Outcome { list: two_cuts(), input_samples, stray_bytes, spares: [15, 40], offered_frames: 55 }
}

test "the summary says how much couldn't be saved" {
  expect verdict(planned, outcome_of(4_800_000)) == :too_long
  expect summary(planned, outcome_of(4_800_000)).lines() == [
    "Recording  0:01:40.000",
    "Saved      0:00:01.400  (35 frames in 2 cuts)",
    "Result     0:01:38.600",
    "Slot       0:01:38.000",
    "Couldn't save 0:00:00.600 (15 frames).",
  ]
}

test "a miss names the least limit on cuts that would fit, as it has to be typed" {
  limited = Settings { ..planned, slot: 0, max_cuts: 2 }
  outcome = Outcome { ..outcome_of(4_800_000), spares: List.filled(1300, 2) }
  expect summary(limited, outcome).ends_with("frames).\nIt would fit with --max-cuts 1250.")
  expect summary(Settings { ..limited, max_cuts: none }, outcome).ends_with("frames).")
  expect summary(limited, Outcome { ..outcome, spares: List.filled(1249, 2) }).ends_with("frames).")
}

test "an exact fit passes, and one sample more is reported" {
  settings = Settings { ..planned, slot: 4_732_800 }
  expect verdict(settings, outcome_of(4_800_000)) == :fits
  expect summary(settings, outcome_of(4_800_000)).ends_with("The result fits the slot.")
  expect verdict(settings, outcome_of(4_800_001)) == :too_long
  expect summary(settings, outcome_of(4_800_001)).ends_with("Couldn't save 0:00:00.001 (1 frame).")
}

test "audio that doesn't match the running time is pointed out" {
  expect summary(planned, outcome_of(4_824_000)).contains("0:00:00.500 longer than --running-time")
  expect summary(planned, outcome_of(4_752_000)).contains("0:00:01.000 shorter than --running-time")
  expect verdict(planned, outcome_of(4_752_001)) == :fits
  expect verdict(planned, outcome_of(4_752_000)) == :broke_off
  expect summary(planned, outcome_of(4_752_000)).ends_with("the result may be incomplete.")
}

test "part of a sample is pointed out" {
  expect summary(planned, outcome_of(4_800_000, stray_bytes: 1)).contains("part of a sample")
  expect verdict(planned, outcome_of(4_800_000, stray_bytes: 1)) == :broke_off
}

test "audio that runs a second long is pointed out, even if it ends in part of a sample" {
  expect verdict(planned, outcome_of(4_847_999)) == :too_long
  expect verdict(planned, outcome_of(4_848_000)) == :ran_long
  expect summary(planned, outcome_of(4_848_000, stray_bytes: each(0, 1))).ends_with(advice)
}
