test "reads seconds, minutes and hours" {
  expect Elapsed.read("0.5")?.micros == 500_000
  expect Elapsed.read("3510.000001")?.micros == 3_510_000_001
  expect Elapsed.read("58:30")?.micros == 3_510_000_000
  expect Elapsed.read("62:03.5")?.micros == 3_723_500_000
  expect Elapsed.read("1:02:03.5")?.micros == 3_723_500_000
}

test "refuses what isn't a time" {
  expect Elapsed.read(each("", "-1", "1.", ".5", "1:5", "1:60", "1::00", "0.1234567", "5s")) is none
}

test "refuses a timecode, whose last field counts frames" {
  expect Elapsed.read("00:58:30:12") is none
}

test "refuses a time that's too long to count in samples" {
  expect Elapsed.read("999:59:59.999999") is not none
  expect Elapsed.read(each("1000:00:00", "4294967295:00:00", "99999999999999999999")) is none
}

test "what's printed reads back, to the millisecond" (time: Elapsed) {
  expect Elapsed.read("{time}")?.micros == time.micros / 1000 * 1000
}
