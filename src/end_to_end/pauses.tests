// What's taken for a pause, and what isn't: soft words, hum and noise gates.
import server/scenarios
import ../recordings { Level, Levels, interleave, noise, play }
import ./command { Setup, edl_of, tighten }

with scenarios

const show_edl = "--min-pause 0.4 --edl -"

test "listens far enough ahead to spare nine seconds of soft words" {
  words = noise(-12, 1000) + noise(-34, 9000)
  ran = tighten(Setup { audio: words + noise(-54, 2000), source: :stream }, "--slot 11")
  expect ran.exit_code == 0 and ran.audio().starts_with(words)
}

test "soft speech isn't cut just after the room was heard, wherever that was" {
  opening = each(2000, 2040)
  audio =
    play([(:loud, opening), (:room, 300), (:soft, 17_100 - opening), (:room, 1000), (:loud, 3000)])
  ran = tighten(Setup { audio }, "--slot 19 {show_edl}")
  expect ran.exit_code == 1 and ran.stderr.contains("Couldn't save 0:00:01.800")
  expect ran.stdout == edl_of([
    "00:00:00:00 00:00:17:15 00:00:00:00 00:00:17:15",
    "00:00:18:05 00:00:21:10 00:00:17:15 00:00:20:20",
  ])
}

test "a step in the DC offset is part of a pause, and the join crossfades across it" {
  loud = play([(:loud, 1000)])
  audio = concat([loud, play([(:mute, 1000)]), "99".repeat(1000), loud])
  ran = tighten(Setup { audio }, "--slot 3 --min-pause 0.4 -o -")
  expect ran.exit_code == 0 and ran.stderr.contains("25 frames in 1 cut")
  expect ran.stdout.bytes
    == concat([loud, play([(:mute, 480)]), "//001122334455667788", "99".repeat(510), loud])
}

// The left channel has soft words between two gaps, while the right one hums.
fn over_hum(gap: Int) -> List<u8> {
  left =
    play([(:room, 400), (:loud, 1000), (:room, gap), (:soft, 1000), (:room, gap), (:loud, 1000)])
  interleave([left, play([(:hum, left.size / 2)])])
}

test "soft words on the left aren't cut while the right hums" {
  options = "--channels 2 --running-time 5.4 --slot 3.4 --min-pause 0.4"
  ran = tighten(Setup { audio: over_hum(1000) }, options)
  expect ran.exit_code == 1 and ran.stderr.ends_with("Couldn't save 0:00:00.800 (20 frames).\n")
  expect ran.audio() == over_hum(400)
}

test "behind a noise gate, soft last words aren't cut" {
  var levels: Levels = [(:loud, 2000), (:soft, 1000)]
  for _ in 0..3 { levels.extend([(:mute, 1000), (:loud, 3000)]) }
  levels.extend([(:mute, 1000), (:soft, 4000)])
  ran = tighten(Setup { audio: play(levels) }, "--slot 16 {show_edl}")
  expect ran.exit_code == 1 and ran.stderr.contains("Couldn't save 0:00:01.600")
  expect ran.stdout == edl_of([
    "00:00:00:00 00:00:03:05 00:00:00:00 00:00:03:05",
    "00:00:03:20 00:00:07:05 00:00:03:05 00:00:06:15",
    "00:00:07:20 00:00:11:05 00:00:06:15 00:00:10:00",
    "00:00:11:20 00:00:15:05 00:00:10:00 00:00:13:10",
    "00:00:15:20 00:00:20:00 00:00:13:10 00:00:17:15",
  ])
}

test "behind a noise gate, a soft second doesn't cost the last words ten minutes later" {
  gap = List.filled(2000, u8(0))
  phrase = gap + noise(-12, 3000)
  var audio = noise(-12, 2000) + noise(-34, 1000)
  for _ in 0..150 { audio.extend(phrase) }
  ran = tighten(Setup { audio: audio + gap + noise(-34, 4000) }, "--slot 538")
  expect ran.exit_code == 0 and ran.audio().ends_with(noise(-34, 4000))
}

// The room is learned, and then there's a mute from 0:14 to 0:15.
const first_mute: Levels = [
  (:loud, 2000),
  (:room, 400),
  (:loud, 11_600),
  (:mute, 1000),
  (:loud, 2000),
]

test "after one mute, the room is still a pause" {
  audio = play(first_mute + [(:room, 1000), (:loud, 1000)])
  ran = tighten(Setup { audio }, "--slot 17.8 {show_edl}")
  expect ran.exit_code == 0 and ran.stderr.contains("30 frames in 2 cuts")
  expect ran.stdout == edl_of([
    "00:00:00:00 00:00:14:05 00:00:00:00 00:00:14:05",
    "00:00:14:20 00:00:17:05 00:00:14:05 00:00:16:15",
    "00:00:17:20 00:00:19:00 00:00:16:15 00:00:17:20",
  ])
}

test "a blank leader is a pause, and isn't one of two mutes" {
  audio = play([(:mute, 1000)]) + play(first_mute + [(:room, 1000), (:loud, 1000)])
  ran = tighten(Setup { audio }, "--slot 18.2 {show_edl}")
  expect ran.exit_code == 0 and ran.stderr.contains("45 frames in 3 cuts")
  expect ran.stdout == edl_of([
    "00:00:00:00 00:00:00:05 00:00:00:00 00:00:00:05",
    "00:00:00:20 00:00:15:05 00:00:00:05 00:00:14:15",
    "00:00:15:20 00:00:18:05 00:00:14:15 00:00:17:00",
    "00:00:18:20 00:00:20:00 00:00:17:00 00:00:18:05",
  ])
}

test "after two mutes, the room isn't a pause until a minute has passed" {
  levels = first_mute
    + [(:mute, 1000), (:loud, 22_000), (:room, 1000), (:loud, 44_000), (:room, 1000), (:loud, 1000)]
  ran = tighten(Setup { audio: play(levels) }, "--slot 85 {show_edl}")
  expect ran.exit_code == 1 and ran.stderr.contains("Couldn't save 0:00:00.200")
  expect ran.stdout == edl_of([
    "00:00:00:00 00:00:14:05 00:00:00:00 00:00:14:05",
    "00:00:14:20 00:00:17:05 00:00:14:05 00:00:16:15",
    "00:00:17:20 00:01:25:05 00:00:16:15 00:01:24:00",
    "00:01:25:20 00:01:27:00 00:01:24:00 00:01:25:05",
  ])
}

// Whether a second of the room is taken for a pause, soon after these levels.
fn cuts_room_after(levels: [(Level, Int)], cue_sheet: Str) -> Bool {
  audio = play(levels) + play([(:loud, 1000), (:room, 1000), (:loud, 1000)])
  ran = tighten(Setup { audio, cue_sheet }, "--slot 0 {show_edl}")
  expect ran.exit_code == 1
  not ran.audio().ends_with(play([(:loud, 2), (:room, 1000), (:loud, 1000)]))
}

test "a cue's time and mutes don't count toward a gate, but its sound ends a silence" {
  // The second mute is cued.
  expect cuts_room_after(first_mute + [(:mute, 1000)], "17 18 silence")

  // A long hymn neither keeps two mutes apart, nor passes the minute after them.
  expect not cuts_room_after(first_mute + [(:loud, 70_000), (:mute, 1000)], "17 87 hymn")
  expect not cuts_room_after(first_mute + [(:mute, 1000), (:loud, 70_000)], "18 88 hymn")

  // There's a mute on each side of a hymn, but just one around a cued silence.
  expect not cuts_room_after(first_mute + [(:mute, 1000)], "15 17 hymn")
  expect cuts_room_after(first_mute, "14.4 14.6 silence")

  // Silence is a blank leader only if no sound came before it.
  expect cuts_room_after([(Level.mute, 2000)].list() + first_mute, "0 1 silence")
  expect not cuts_room_after([(Level.loud, 1000), (:mute, 1000)].list() + first_mute, "0 1 hymn")
}
