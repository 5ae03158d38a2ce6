import ./cuts { Pause }
import ./timebase { Timebase }

const pal = Timebase { sample_rate: 48_000, frame_rate: FrameRate { nominal: 25 } }

fn two_cuts() -> CutList {
  var list = CutList(pal, 19_200)
  _ = list.add(Pause { first_frame: 100, frames: 25 }, 5)
  _ = list.add(Pause { first_frame: 1500, frames: 50 }, 30)
  list
}

test "the cut list places each cut in the original, and its join in the result" {
  expect cut_list_csv(two_cuts()).lines() == [
    "cut,in,out,join,first_frame,frames,first_sample,samples",
    "1,00:00:04:10,00:00:04:15,00:00:04:10,110,5,211200,9600",
    "2,00:01:00:10,00:01:01:15,00:01:00:05,1510,30,2899200,57600",
  ]
}

test "23.976 drops no labels" {
  expect timecode(86_400, FrameRate { nominal: 24, is_ntsc: true }) == "01:00:00:00"
}

test "drop-frame timecode matches a count of each minute's frames" {
  (nominal, first_label) = each((30, 2), (60, 4))
  rate = FrameRate { nominal, is_ntsc: true }
  var frame = 0
  for minute in 0..130 {
    clock = "{(minute / 60).zero_pad(2)}:{(minute % 60).zero_pad(2)}"
    first = if minute % 10 == 0 { 0 } else { first_label }
    expect timecode(frame, rate) == "{clock}:00;0{first}"
    frame += 60 * nominal - first
    expect timecode(frame - 1, rate) == "{clock}:59;{nominal - 1}"
  }
}
