test "23.976 drops no labels" {
  expect Timecodes(FrameRate { nominal: 24, is_ntsc: true }).from_zero(86_400) == "01:00:00:00"
}

test "drop-frame timecode matches a count of each minute's frames" {
  (nominal, first_label) = each((30, 2), (60, 4))
  timecodes = Timecodes(FrameRate { nominal, is_ntsc: true })
  var frame = 0
  for minute in 0..130 {
    clock = "{(minute / 60).zero_pad(2)}:{(minute % 60).zero_pad(2)}"
    first = if minute % 10 == 0 { 0 } else { first_label }
    expect timecodes.from_zero(frame) == "{clock}:00;0{first}"
    frame += 60 * nominal - first
    expect timecodes.from_zero(frame - 1) == "{clock}:59;{nominal - 1}"
  }
}

const pal = FrameRate { nominal: 25 }
const ntsc = FrameRate { nominal: 30, is_ntsc: true }

test "a semicolon counts in drop-frame, and a colon doesn't" {
  drop = starting_at("10:00:59;28", ntsc)
  expect (drop.in_recording(60), drop.from_zero(1800)) == ("10:01:02;00", "00:01:00;02")
  non_drop = starting_at("10:00:59:28", ntsc)
  expect (non_drop.in_recording(60), non_drop.from_zero(1800)) == ("10:01:01:28", "00:01:00:00")
}

test "the camera's time wraps at midnight, and a count from zero doesn't" {
  expect starting_at("23:59:59:24", pal).in_recording(1) == "00:00:00:00"
  expect starting_at("23:59:59;29", ntsc).in_recording(1) == "00:00:00;00"

  day = 86_400 * 25
  expect starting_at("10:00:00:00", pal).in_recording(2 * day) == "10:00:00:00"
  expect starting_at("10:00:00:00", pal).from_zero(day) == "24:00:00:00"
  expect Timecodes(pal).in_recording(day) == "24:00:00:00"
}

test "every drop-frame minute of the day starts at its first label, and none before it exists" {
  (nominal, first_label) = each((30, 2), (60, 4))
  rate = FrameRate { nominal, is_ntsc: true }
  var before = starting_at("23:59:59;{nominal - 1}", rate)
  for minute in 0..24 * 60 {
    clock = "{(minute / 60).zero_pad(2)}:{(minute % 60).zero_pad(2)}"
    first = if minute % 10 == 0 { 0 } else { first_label }
    for label in 0..first {
      expect starting_at("{clock}:00;0{label}", rate) fails :skipped
    }

    expect starting_at("{clock}:00;0{first}", rate).in_recording(0) == "{clock}:00;0{first}"
    expect starting_at("{clock}:00:00", rate).in_recording(0) == "{clock}:00:00"
    expect starting_at("{clock}:01;00", rate).in_recording(0) == "{clock}:01;00"
    expect before.in_recording(1) == "{clock}:00;0{first}"
    before = starting_at("{clock}:59;{nominal - 1}", rate)
  }
}

test "a later start carries on the same count" (drawn: FrameRate, first: u32, later: u32) {
  (rate, zero) = each(
    (drawn, "00:00:00:00"),
    (ntsc, "00:00:00;00"),
    (FrameRate { nominal: 60, is_ntsc: true }, "00:00:00;00"),
  )
  midnight = starting_at(zero, rate)
  expect starting_at(midnight.in_recording(first), rate).in_recording(later)
    == midnight.in_recording(Int(first) + later)
}

test "refuses a timecode of the wrong shape" {
  text = each(
    "",
    "10:00:00",
    "10:00;00",
    "10:00:00:",
    "10::00:00",
    "10:00:00:00:00",
    "10:00:00:5",
    "10:00:00:005",
    "10;00:00:00",
    "10;00;00;00",
    "10:00:00.00",
    "-1:00:00:00",
    "10:00:00:+1",
  )
  expect starting_at(text, ntsc) fails :misshapen
}

test "refuses a field that's out of range" {
  text = each("24:00:00:00", "00:60:00:00", "00:00:60:00", "00:00:00:25")
  expect starting_at(text, pal) fails :out_of_range
  expect starting_at("00:00:00;30", ntsc) fails :out_of_range
  expect starting_at("00:00:00:120", FrameRate { nominal: 120 }) fails :out_of_range
}

test "refuses a semicolon at any rate but 29.97 and 59.94" {
  rate = each("23.976", "25", "30", "60", "120000/1001")
  expect starting_at("10:00:00;00", FrameRate.read(rate) else panic("a rate")) fails :no_drop_frame
}
