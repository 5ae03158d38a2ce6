// The cut list and the picture's edit, with the camera's timecode.
import server/scenarios
import ../recordings { by_turns }
import ./command { Setup, edl_of, four_pauses, refusal, sunday, tighten }

with scenarios

test "the camera's timecode shifts a cut's in and out past midnight, and nothing else" {
  ran = tighten(sunday(), "--start-timecode 23:59:58:00")
  expect ran.exit_code == 0
  expect ran.cuts().lines().last() == "1,23:59:59:14,00:00:00:14,00:00:01:14,39,25,1560,1000"
}

test "the three options work together, across midnight" {
  options = "--min-pause 0.4 --slot 9 --max-cuts 2 --edl - --start-timecode 23:59:56:00"
  ran = tighten(four_pauses(), options)
  expect ran.exit_code == 0
  expect ran.stdout == edl_of([
    "23:59:56:00 23:59:57:10 00:00:00:00 00:00:01:10",
    "23:59:57:20 00:00:01:15 00:00:01:10 00:00:05:05",
    "00:00:02:10 00:00:06:05 00:00:05:05 00:00:09:00",
  ])
  expect ran.cuts()
    == "cut,in,out,join,first_frame,frames,first_sample,samples\n"
      + "1,23:59:57:10,23:59:57:20,00:00:01:10,35,10,1400,400\n"
      + "2,00:00:01:15,00:00:02:10,00:00:05:05,140,20,5600,800\n"
}

test "a stream's edit counts as the camera does, and ends with its real length" {
  (start, counting, times) = each(
    ("10:00:59;28", "DROP FRAME", "10:00:59;28 10:01:02;00 00:00:00;00 00:00:02;00"),
    ("10:00:59:28", "NON-DROP FRAME", "10:00:59:28 10:01:01:28 00:00:00:00 00:00:02:00"),
  )
  options = "--fps 29.97 --running-time 2.5 --slot 3 --edl - --start-timecode {start}"
  ran = tighten(Setup { audio: by_turns([2020]), source: :stream }, options)
  expect ran.exit_code == 0
  expect ran.stdout == "TITLE: TIGHTEN\nFCM: {counting}\n\n001  AX       V     C        {times}\n"
}

test "a timecode that doesn't exist is refused by the option's name" {
  expect refusal(sunday(), "--fps 29.97 --start-timecode 10:01:00;00 --edl -")
    == "--start-timecode is a label that drop-frame timecode skips"
}

test "the cut list can be printed, and counts across a drop-frame minute" {
  options = "--fps 29.97 --slot 5 --min-pause 0.4 --cuts /dev/stdout --start-timecode 00:00:58;00"
  ran = tighten(Setup { audio: by_turns([1000, 2000, 1000, 1000, 1000]) }, options)
  expect ran.exit_code == 0 and ran.stderr.contains("30 frames in 2 cuts")
  expect ran.stdout
    == "cut,in,out,join,first_frame,frames,first_sample,samples\n"
      + "1,00:00:59;18,00:01:00;12,00:00:01;18,48,22,1601,734\n"
      + "2,00:01:02;12,00:01:02;20,00:00:03;18,130,8,4337,267\n"
}
