test "23.976 drops no labels" {
  expect Timecodes(FrameRate { nominal: 24, is_ntsc: true }).from_zero(86_400) == "01:00:00:00"
}

test "drop-frame timecode matches a count of each minute's frames" {
  (nominal, first_label) = each((30, 2), (60, 4))
  timecodes = Timecodes(FrameRate { nominal, is_ntsc: true })
  var frame = 0
  for minute in 0..130 {
    clock = "{(minute / 60).zero_pad(2)}:{(minute % 60).zero_pad(2)}"
    first = if minute % 10 == 0 { 0 } else { first_label }
    expect timecodes.from_zero(frame) == "{clock}:00;0{first}"
    frame += 60 * nominal - first
    expect timecodes.from_zero(frame - 1) == "{clock}:59;{nominal - 1}"
  }
}
