// Meeting the slot, and sharing the excess among the pauses.
import server/scenarios
import ../recordings { Video, by_turns }
import ../services {
  Demand, Misstatement, Parts, PauseMs, Plan, Service, SlightMisstatement, Source, Studio,
}
import ./any_service { broadcast }
import ./command { Setup, edl_of, sunday, tighten }

with scenarios

test "meets the slot, from a file or from standard input" {
  (source, operand) = each((Source.file, "in.raw"), (Source.stream, "-"), (Source.stream, ""))
  ran = tighten(Setup { ..sunday(), source }, operand)
  expect ran.exit_code == 0 and ran.stderr.ends_with("The result fits the slot.\n")
  expect ran.cuts()
    == "cut,in,out,join,first_frame,frames,first_sample,samples\n"
      + "1,00:00:01:14,00:00:02:14,00:00:01:14,39,25,1560,1000\n"
  expect ran.audio().size == 12_000 and ran.audio().ends_with(sunday().audio[6000..])
}

test "writes both files and exits with 1 if the slot can't be met" {
  ran = tighten(sunday(), "--slot 5 --min-pause 1")
  expect ran.exit_code == 1 and ran.stderr.ends_with("Couldn't save 0:00:01.160 (29 frames).\n")
  expect ran.audio().size == 2 * 6160 and ran.cuts().ends_with(",840\n")
}

test "a file meets its slot from one early gap" {
  ran = tighten(Setup { audio: by_turns([1000, 2400, 20_600]) }, "--slot 22 --min-pause 0.4")
  expect ran.exit_code == 0 and ran.stderr.ends_with("The result fits the slot.\n")
  expect ran.audio() == by_turns([1000, 400, 20_600])
}

test "a file that fits is unchanged, though its running time was overstated" {
  audio = by_turns([1000, 2000, 1000, 2000, 1000])
  ran = tighten(Setup { audio }, "--running-time 7.9 --slot 7 --min-pause 0.4")
  expect ran.exit_code == 0 and ran.stderr.contains("0 frames in 0 cuts")
  expect ran.audio() == audio
}

test "a file's pause with three times the spare time gives three times as much" {
  setup = Setup {
    audio: by_turns([1000, 2000, 1000, 800, 1000, 1600, 600]),
    cue_sheet: "1.000000\t0:03.00\tprayer Psalm 23 1 4\n",
  }

  ran = tighten(setup, "--slot 7.2 --min-pause 0.4")
  expect ran.exit_code == 0 and ran.stderr.contains("20 frames in 2 cuts")
  expect ran.audio() == by_turns([1000, 2000, 1000, 600, 1000, 1000, 600])
}

test "a file's pauses share the excess in proportion, or else give all that they can" (
  studio: Studio,
  parts: Parts,
  demand: Demand,
  error: SlightMisstatement,
  min_pause: u8,
) {
  // It ends with long speech, in which a forecast would hope for more pauses.
  var drawn = Service(studio, parts)
  drawn.play(:speech, 12_000)

  // A stream with no slot at all shows where the pauses are, and what each can spare.
  no_slot = Plan {
    running_time: drawn.length(),
    slot: 0,
    min_pause: drawn.samples_in(4 * Int(min_pause)),
  }

  spares = broadcast(drawn, no_slot).cuts
  excess = spares.sum(cut => cut.samples) * demand / 100
  plan = Plan {
    ..no_slot,
    source: :file,
    running_time: drawn.stated_length(error),
    slot: drawn.length() - excess,
  }

  drawn.check_shares(plan, spares, broadcast(drawn, plan).cuts)
}

test "a stream's early pauses give more than its later ones" {
  audio = by_turns([1000, 2000, 9000, 2000, 19_000, 2000, 5000])
  ran = tighten(Setup { audio, source: :stream }, "--slot 38 --min-pause 0.4 --edl -")
  expect ran.exit_code == 0 and ran.stderr.contains("50 frames in 3 cuts")
  expect ran.stdout == edl_of([
    "00:00:00:00 00:00:01:13 00:00:00:00 00:00:01:13",
    "00:00:02:11 00:00:12:17 00:00:01:13 00:00:11:19",
    "00:00:13:07 00:00:33:19 00:00:11:19 00:00:32:06",
    "00:00:34:06 00:00:40:00 00:00:32:06 00:00:38:00",
  ])
}

fn expect_to_fit(drawn: Service, running_time: Int, excess: Int) {
  plan = Plan { running_time, slot: drawn.length() - excess, min_pause: drawn.samples_in(500) }
  expect broadcast(drawn, plan).saved() >= excess
}

// Eight seconds can spare this many milliseconds, even at one frame a second.
type SmallExcess = Int where 1 <= it <= 2000

test "a long closing pause meets the slot, whatever the stated running time" (
  studio: Studio,
  parts: Parts,
  error: Misstatement,
  excess: SmallExcess,
) {
  var drawn = Service(studio, parts)
  drawn.play(:speech, 1000)
  drawn.play(:room, 8000)
  expect_to_fit(drawn, drawn.stated_length(error), drawn.samples_in(excess))
}

test "a long pause before the closing hymn meets the slot" (
  studio: Studio,
  parts: Parts,
  excess: SmallExcess,
) {
  var drawn = Service(studio, parts)
  drawn.play(:speech, 1000)
  drawn.play(:room, 8000)
  drawn.play(:speech, 20_000, is_protected: true)
  expect_to_fit(drawn, drawn.length(), drawn.samples_in(excess))
}

type PhraseMs = Int where 2000 <= it <= 4000
type Percent = Int where 1 <= it <= 50
data Phrase { speech: PhraseMs, pause: PauseMs, is_prayer: Bool }

// The slot needs this much of the time that the pauses can spare.
fn expect_sermon_to_fit(phrases: [Phrase], video: Video, percent: Percent) {
  var drawn = Service(Studio { rate: 1000, video, encoding: :s16le, channels: 1, line_end: :lf })
  var spare = 0
  for phrase in phrases {
    drawn.play(:speech, phrase.speech, phrase.is_prayer)
    drawn.play(:room, phrase.pause, phrase.is_prayer)
    if not phrase.is_prayer { spare += phrase.pause - 500 }
  }

  drawn.play(:speech, 2000)
  expect_to_fit(drawn, drawn.length(), spare * percent / 100)
}

test "a sermon meets a slot that needs up to half of its spare time" (
  phrases: [Phrase; 30],
  percent: Percent,
) {
  expect_sermon_to_fit(phrases, each(:pal, :ntsc), percent)
}

// This misleads the forecast as much as those phrases can.
test "a sermon meets the slot though the preacher speeds up" {
  slow = List.filled(5 * each(0..=6), Phrase { speech: 2000, pause: 2000, is_prayer: false })
  brisk = List.filled(30 - slow.size, Phrase { speech: 4000, pause: 1000, is_prayer: false })
  expect_sermon_to_fit(slow + brisk, :ntsc, 50)
}
