import ./recordings { mono, play }

const frame = 40ms
const hum = -38.0

// A room that has heard each level for so long, at 25 frames a second. If there's a level `beside`
// them, a second channel stays at that.
fn room_after(sounds: [(F64, Duration)], beside: F64? = none) -> Room {
  var room = Room(25, 6, if beside is none { 1 } else { 2 })
  for (level, time) in sounds {
    levels: List<F64> = if beside is some(other) { [level, other] } else { [level] }
    room.hear_for(time.ms() / frame.ms(), levels)
  }

  room
}

fn Room.hear_for(edit self, frames: Int, levels: [F64]) {
  for _ in 0..frames { @hear(levels) }
}

test "quiet is relative to the room" {
  background = each(-80.0, -60.0, -35.0)
  room = room_after([(-15.0, 2s), (background, 1s)])
  expect room.is_quiet([background + 6.0])
  expect not room.is_quiet([background + 7.0])
}

test "a soft voice after a loud one isn't a pause" {
  expect not room_after([(-10.0, 5s), (-65.0, 1s), (-50.0, 20s)]).is_quiet([-50.0])
}

test "a held note isn't a pause, however long it lasts" {
  expect not room_after([(-40.0, 200s)]).is_quiet([-40.0])
  expect not room_after([(-20.0, 5s), (-60.0, 1s), (-40.0, 200s)]).is_quiet([-40.0])
}

test "a pause stays quiet, however long it lasts" {
  expect room_after([(-20.0, 5s), (-60.0, 200s)]).is_quiet([-60.0])
}

test "a fan that starts becomes background after a minute" {
  expect not room_after([(-65.0, 1s), (-20.0, 30s), (-50.0, 1s)]).is_quiet([-50.0])
  expect room_after([(-65.0, 1s), (-20.0, 60s), (-50.0, 1s)]).is_quiet([-50.0])
}

test "a fan that stops is forgotten at once" {
  expect not room_after([(-20.0, 5s), (-50.0, 5s), (-65.0, 1s)]).is_quiet([-50.0])
}

test "a dropout of one frame doesn't hide the room" {
  var room = room_after([(-20.0, 5s), (-60.0, 1s)])
  for level in [-120.0, -60.0, -60.0, -60.0, -60.0] { room.hear([level]) }
  expect room.is_quiet([-60.0])
}

test "a blank leader is quiet, and doesn't hide the room" {
  expect room_after([]).is_quiet([-120.0])
  expect room_after([(-120.0, 3s), (-20.0, 2s), (-60.0, 1s)]).is_quiet([-60.0])
}

test "a mute at the desk doesn't hide the room" {
  expect room_after([(-20.0, 5s), (-60.0, 1s), (-120.0, each(1s, 100s))]).is_quiet([-60.0])
}

test "behind a noise gate, a soft voice isn't taken for the room" {
  expect not room_after([(-15.0, 5s), (-120.0, 1s), (-45.0, 5s), (-120.0, 1s)]).is_quiet([-45.0])
}

test "each channel is judged against its own room" {
  room = room_after([(-15.0, 2s), (-60.0, 1s)], beside: hum)
  expect room.is_quiet([-54.0, -32.0]) and room.is_quiet([-120.0, -120.0])
  expect not room.is_quiet([-53.0, hum]) and not room.is_quiet([-60.0, -31.0])
}

test "hum doesn't hide a held note, or a soft voice behind a gate" {
  expect not room_after([(-15.0, 5s), (-60.0, 1s), (-40.0, 200s)], beside: hum)
    .is_quiet([-40.0, hum])
  expect not room_after([(-15.0, 5s), (-120.0, 1s), (-40.0, 30s)], beside: hum)
    .is_quiet([-40.0, hum])
}

test "a channel that hovers around digital silence is quiet on both sides of it" {
  room = room_after([(-15.0, 2s), (-91.0, 1s), (-89.0, 1s)], beside: hum)
  expect room.is_quiet([each(-91.0, -89.0), hum])
}

test "a mute at the desk doesn't hide either channel's room" {
  var room = room_after([(-15.0, 2s), (-60.0, 1s)], beside: hum)
  room.hear_for(25 * each(1, 100), [-120.0, -120.0])
  expect room.is_quiet([-60.0, hum]) and not room.is_quiet([-40.0, hum])
}

type Decibels = Int where -120 <= it <= 0
type Frames = Int where 1 <= it <= 400  // At five a second, that can outlast the room's memory.

test "only digital silence is quiet within 12 dB of the loudest sound so far" (
  sounds: List<(Decibels, Frames)>,
  margin: Margin,
) {
  var room = Room(5, margin, 1), loudest = -120
  for (level, frames) in sounds {
    loudest = max(loudest, level)
    for _ in 0..frames {
      room.hear([F64(level)])
      expect not room.is_quiet([F64(max(loudest - 11, -89))])
    }
  }
}

// In frames, at 25 a second. Both are drawn near their limits: a fifth of a second, and a minute.
type SilentFrames = Int where 1 <= it <= 7 or it == 1600
type SoundingFrames = Int where 1 <= it <= 12 or 1490 <= it <= 1502
data Gap { frames: SilentFrames, is_on_both: Bool, then_loud: SoundingFrames }
type Gaps = List<Gap> where it.size <= 6

test "only digital silence is quiet from a second mute in a minute, until a minute has none" (
  leader: u8,
  gaps: Gaps,
) {
  var room = Room(25, 6, 2)
  room.hear_for(leader, [-120.0, -120.0])

  // Whatever was taken for the room, a level below it is quiet unless the rule says otherwise.
  for level in [-10.0, -10.0, -40.0, -40.0] { room.hear_for(5, [level, level]) }

  var now = 0, mutes = List<(Int, Int)>()
  for gap in gaps {
    room.hear_for(gap.frames, [-120.0, if gap.is_on_both { -90.0 } else { -10.0 }])
    if gap.is_on_both and gap.frames >= 5 { mutes.push((now, now + gap.frames)) }
    now += gap.frames

    for _ in 0..gap.then_loud {
      room.hear([-10.0, -10.0])
      is_gated = mutes.last_items(2) is [(_, first_end), (second_start, second_end)]
        and second_start - first_end < 1500
        and now - second_end < 1500
      expect room.is_quiet([-120.0, -89.0]) == not is_gated
      expect room.is_quiet([-120.0, -90.0])
      now += 1
    }
  }
}

type FrameRate = Int where it is 1 | 5 | 24 | 25 | 30 | 60
type Voice = Int where -80 <= it <= 0
type FewFrames = Int where 1 <= it <= 14
data Burst { left: Voice, right: Voice, frames: FewFrames }
type Bursts = List<Burst> where it.size <= 20

test "nothing is quiet that's over the margin above any fifth of a second that was heard" (
  bursts: Bursts,
  frames_per_second: FrameRate,
  margin: Margin,
) {
  fifth = frames_per_second.ceil_div(5)
  frames = bursts.flat_map(burst => List.filled(burst.frames, [burst.left, burst.right]))
  var room = Room(frames_per_second, margin, 2)
  for index, heard in frames.first_items(60 * frames_per_second) {
    room.hear([F64(heard[0]), F64(heard[1])])
    for end in fifth..=index + 1 {
      left = frames[end - fifth..end].map(levels => levels[0]).max() else panic("no frame")
      right = frames[end - fifth..end].map(levels => levels[1]).max() else panic("no frame")
      expect not room.is_quiet([F64(left + margin + 1), -120.0])
      expect not room.is_quiet([-120.0, F64(right + margin + 1)])
    }
  }
}

test "a fifth of a second is the room for a minute wherever it starts, and less than that isn't" {
  (gap, since, is_room) = each((5, 10, true), (5, 1499, true), (5, 1500, false), (4, 10, false))
  room = room_after([
    (-10.0, frame * each(50..55)),
    (-65.0, frame * gap),
    (-10.0, frame * (since - 10)),
    (-40.0, frame * 10),
  ])
  expect room.is_quiet([-65.0]) and room.is_quiet([-40.0]) == not is_room
}

test "the frames that a mute starts and ends in don't hide the room, wherever they are" {
  room = room_after([
    (-20.0, frame * each(50..55)),
    (-60.0, 1s),
    (-75.0, frame),
    (-120.0, frame * each(25..30)),
    (-75.0, frame),
    (-60.0, 1s),
  ])
  expect room.is_quiet([-60.0])
}

// The rest are the edges at which the room and the gate differ, as room.stet explains.

fn Room.hear_silence_around_a_hymn(edit self) {
  @hear_for(3, [-120.0])
  @pass_over(mono, play([(:loud, 40)]))
  @hear_for(3, [-120.0])
  @hear_for(50, [-20.0])
}

test "brief silence on each side of a cue's sound is a silent stretch, but isn't a mute" {
  var unlearned = room_after([(-60.0, 1s)])
  unlearned.hear_silence_around_a_hymn()
  expect not unlearned.is_quiet([-60.0])

  var learned = room_after([(-60.0, 1s), (-20.0, 2s)])
  for _ in 0..2 { learned.hear_silence_around_a_hymn() }
  expect learned.is_quiet([-60.0])
}

test "silence after an opening click is a mute, but isn't a silent stretch" {
  var room = room_after([(-20.0, frame * each(1..5)), (-120.0, 1s), (-20.0, 2s), (-60.0, 1s)])
  expect room.is_quiet([-60.0])
  room.hear_for(5, [-120.0])
  expect not room.is_quiet([-60.0])
}

test "at 24 frames a second, the gate's minute is 60 seconds and the room's memory is 62.5" {
  var gated = Room(24, 6, 1)
  for level in [-20.0, -60.0, -120.0, -20.0, -120.0] { gated.hear_for(24, [level]) }
  gated.hear_for(1440, [-60.0])
  expect not gated.is_quiet([-60.0])
  gated.hear([-60.0])
  expect gated.is_quiet([-60.0])

  // The threshold can't rise until the silent stretch is forgotten.
  var held = Room(24, 6, 1)
  for level in [-60.0, -120.0] { held.hear_for(24, [level]) }
  held.hear_for(1489, [-20.0])
  held.hear_for(10, [-60.0])
  expect not held.is_quiet([-60.0])
  held.hear([-60.0])
  expect held.is_quiet([-60.0])
}
