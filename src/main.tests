// These tests run the real main on a simulated machine.
import sim
import server/scenarios { CommandResult, read_file, read_file_bytes, run_command, write_file }
import ./cuts { Cut }
import ./recordings { Part, Video, noise, record }
import ./services { Misstatement, Parts, Plan, Service, SlightMisstatement, Source, Studio, advice }

// Seven seconds at 1,000 samples a second. The cue sheet protects the second pause.
fn service() -> List<u8> {
  record([(:speech, 1000), (:room, 2000), (:speech, 1000), (:room, 2000), (:speech, 1000)])
}

fn with_service(scene: fn()) {
  scenarios.run(main, autostart: false, () => {
    write_file("in.raw", service())
    write_file("cues.txt", "\u{feff}# Sunday\r\n0:04 0:06 silence Remembrance\r\n")
    scene()
  })
}

const usual_options = "--rate 1000 --channels 1 --fps 25 --running-time 7 --slot 6"
  + " --cues cues.txt --cuts cuts.csv -o out.raw"

// An option in `arguments` replaces the usual one, or an earlier one, before the command sees them.
fn tighten(arguments: Str, input: [u8] = []) -> CommandResult {
  var operands = List<Text>(), values = Map<Text, Text>(), option: Text? = none
  line = "{usual_options} {arguments}"
  for word in line.words() {
    if option.take() is some(name) {
      values[name] = word
    } else if word.starts_with("-") and word != "-" {
      option = word
    } else {
      operands.push(word)
    }
  }

  run_command((values.map((name, value) => "{name} {value}") + operands).join(" "), input)
}

fn refused(message: Str) -> CommandResult {
  CommandResult { exit_code: 2, stderr: "tighten: {message}\n" }
}

test "meets the slot, from a file or from standard input" with scenarios {
  source = each("in.raw", "-", "")
  with_service(() => {
    ran = tighten(source, if source == "in.raw" { [] } else { service() })
    expect ran.exit_code == 0 and ran.stderr.ends_with("The result fits the slot.\n")
    expect read_file("cuts.csv")
      == "cut,in,out,join,first_frame,frames,first_sample,samples\n"
        + "1,00:00:01:14,00:00:02:14,00:00:01:14,39,25,1560,1000\n"

    output = read_file_bytes("out.raw") else panic("no audio")
    expect output.size == 12_000 and output.ends_with(service()[6000..])
  })
}

test "writes both files and exits with 1 if the slot can't be met" with scenarios {
  with_service(() => {
    ran = tighten("in.raw --slot 5 --min-pause 1")
    expect ran.exit_code == 1 and ran.stderr.ends_with("Couldn't save 0:00:01.160 (29 frames).\n")
    expect read_file_bytes("out.raw")?.size == 2 * 6160
    expect read_file("cuts.csv")?.ends_with(",840\n") == true
  })
}

// Loud sound and digital silence by turns, each for so many milliseconds.
fn by_turns(lengths: [Int]) -> Text {
  var audio = ""
  for index, ms in lengths {
    audio.add((if index % 2 == 0 { "zz  " } else { "...." }).repeat(ms / 2))
  }

  audio
}

test "a file meets its slot from one early gap" with scenarios {
  with_service(() => {
    write_file("cues.txt", "")
    write_file("in.raw", by_turns([1000, 2400, 20_600]))
    ran = tighten("in.raw --running-time 24 --slot 22 --min-pause 0.4")
    expect ran.exit_code == 0 and ran.stderr.ends_with("The result fits the slot.\n")
    expect read_file("out.raw") == by_turns([1000, 400, 20_600])
  })
}

test "a file's pause with three times the spare time gives three times as much" with scenarios {
  with_service(() => {
    write_file("cues.txt", "1.000000\t0:03.00\tprayer Psalm 23 1 4\n")
    write_file("in.raw", by_turns([1000, 2000, 1000, 800, 1000, 1600, 600]))
    ran = tighten("in.raw --running-time 8 --slot 7.2 --min-pause 0.4")
    expect ran.exit_code == 0 and ran.stderr.contains("20 frames in 2 cuts")
    expect read_file("out.raw") == by_turns([1000, 2000, 1000, 600, 1000, 1000, 600])
  })
}

// At 25 frames a second, its pauses can spare 20, 10, 40 and 20 frames.
fn with_four_pauses(scene: fn()) {
  with_service(() => {
    write_file("cues.txt", "")
    write_file("in.raw", by_turns([1000, 1200, 1000, 800, 1000, 2000, 1000, 1200, 1000]))
    scene()
  })
}

const four_pauses = "in.raw --min-pause 0.4 --running-time 10.2"

fn edit_of(events: [Str]) -> Text {
  var text = "TITLE: TIGHTEN\nFCM: NON-DROP FRAME\n\n"
  for index, times in events { text.add("00{index + 1}  AX       V     C        {times}\n") }
  text
}

test "with two cuts, the longest pause and the earlier of the next two share the excess"
    with scenarios {
  with_four_pauses(() => {
    ran = tighten("{four_pauses} --slot 9 --max-cuts 2 -o -")
    expect ran.exit_code == 0 and ran.stderr.contains("30 frames in 2 cuts")
    expect ran.stdout == by_turns([1000, 800, 1000, 800, 1000, 1200, 1000, 1200, 1000])
  })
}

test "the three options work together, across midnight" with scenarios {
  with_four_pauses(() => {
    ran = tighten("{four_pauses} --slot 9 --max-cuts 2 --edl - --start-timecode 23:59:56:00")
    expect ran.exit_code == 0
    expect ran.stdout == edit_of([
      "23:59:56:00 23:59:57:10 00:00:00:00 00:00:01:10",
      "23:59:57:20 00:00:01:15 00:00:01:10 00:00:05:05",
      "00:00:02:10 00:00:06:05 00:00:05:05 00:00:09:00",
    ])
    expect read_file("cuts.csv")
      == "cut,in,out,join,first_frame,frames,first_sample,samples\n"
        + "1,23:59:57:10,23:59:57:20,00:00:01:10,35,10,1400,400\n"
        + "2,00:00:01:15,00:00:02:10,00:00:05:05,140,20,5600,800\n"
  })
}

test "the limit on cuts outranks the slot" with scenarios {
  with_four_pauses(() => {
    ran = tighten("{four_pauses} --slot 7.4 --max-cuts 1 --edl -")
    expect ran.exit_code == 1
    expect ran.stderr.ends_with(
      "Couldn't save 0:00:01.200 (30 frames).\nIt would fit with --max-cuts 3.\n"
    )
    expect ran.stdout == edit_of([
      "00:00:00:00 00:00:05:05 00:00:00:00 00:00:05:05",
      "00:00:06:20 00:00:10:05 00:00:05:05 00:00:08:15",
    ])
  })
}

test "a protected silence isn't among the longest pauses" with scenarios {
  with_four_pauses(() => {
    write_file("cues.txt", "0:05 0:07 silence\n")
    ran = tighten("{four_pauses} --slot 9.56 --max-cuts 1 --edl -")
    expect ran.exit_code == 0
    expect ran.stdout == edit_of([
      "00:00:00:00 00:00:01:07 00:00:00:00 00:00:01:07",
      "00:00:01:23 00:00:10:05 00:00:01:07 00:00:09:14",
    ])
  })
}

test "a closing pause is cut only if it's among the longest" with scenarios {
  (closing, kept) = each((1200, [1000, 400, 1000, 1200]), (1240, [1000, 1200, 1000, 400]))
  with_four_pauses(() => {
    write_file("in.raw", by_turns([1000, 1200, 1000, closing]))
    expect tighten("{four_pauses} --running-time 4.4 --slot 1 --max-cuts 1").exit_code == 1
    expect read_file("out.raw") == by_turns(kept)
  })
}

test "the parts of a very long pause count separately" with scenarios {
  with_four_pauses(() => {
    write_file("in.raw", by_turns([1000, 130_000, 1000]))
    ran = tighten("{four_pauses} --running-time 132 --slot 1 --max-cuts 2")
    expect ran.stderr.contains("3,000 frames in 2 cuts")
  })
}

test "a stream can't have a limit on cuts" with scenarios {
  with_service(() => {
    expect rerun("{each("", "-")} --max-cuts 2", service())
      == refused("--max-cuts can't know a stream's longest pauses, so name the file")
  })
}

test "a file that fits is unchanged, though its running time was overstated" with scenarios {
  with_service(() => {
    write_file("cues.txt", "")
    write_file("in.raw", by_turns([1000, 2000, 1000, 2000, 1000]))
    ran = tighten("in.raw --running-time 7.9 --slot 7 --min-pause 0.4")
    expect ran.exit_code == 0 and ran.stderr.contains("0 frames in 0 cuts")
    expect read_file("out.raw") == read_file("in.raw")
  })
}

test "the camera's timecode shifts a cut's in and out past midnight, and nothing else"
    with scenarios {
  with_service(() => {
    expect tighten("in.raw --start-timecode 23:59:58:00").exit_code == 0
    expect read_file("cuts.csv")?.lines().last()
      == "1,23:59:59:14,00:00:00:14,00:00:01:14,39,25,1560,1000"
  })
}

test "a stream's edit counts as the camera does, and ends with its real length" with scenarios {
  (start, counting, times) = each(
    ("10:00:59;28", "DROP FRAME", "10:00:59;28 10:01:02;00 00:00:00;00 00:00:02;00"),
    ("10:00:59:28", "NON-DROP FRAME", "10:00:59:28 10:01:01:28 00:00:00:00 00:00:02:00"),
  )
  with_service(() => {
    write_file("cues.txt", "")
    options = "--fps 29.97 --running-time 2.5 --slot 3 --edl - --start-timecode {start}"
    ran = tighten(options, by_turns([2020]))
    expect ran.exit_code == 0
    expect ran.stdout == "TITLE: TIGHTEN\nFCM: {counting}\n\n001  AX       V     C        {times}\n"
  })
}

test "a timecode that doesn't exist is refused by the option's name" with scenarios {
  with_service(() => {
    expect tighten("in.raw --fps 29.97 --start-timecode 10:01:00;00 --edl -")
      == refused("--start-timecode is a label that drop-frame timecode skips")
  })
}

// Runs over the last run's outputs. They have to stay if it's refused, and to be replaced if not.
fn rerun(arguments: Str, input: [u8] = []) -> CommandResult {
  outputs = ["out.raw", "cuts.csv", "edit.edl"]
  for name in outputs { write_file(name, "the last run's") }
  ran = tighten("--edl edit.edl {arguments}", input)
  for name in outputs {
    expect (read_file(name) == "the last run's") == (ran.exit_code == 2)
  }

  ran
}

// Runs a drawn service through the command, checks every rule, and returns the cuts and the
// summary.
fn broadcast_with_summary(drawn: Service, plan: Plan) -> (List<Cut>, Text) {
  var cuts = List<Cut>(), summary = ""
  scenarios.run(main, autostart: false, () => {
    write_file("cues.txt", drawn.cue_sheet())
    options = "{drawn.options(plan)} --edl edit.edl"
    ran = match plan.source {
      :stream => tighten(options, drawn.audio())
      :file => {
        write_file("in.raw", drawn.audio())
        tighten("in.raw {options}")
      }
    }

    if plan.source is :file and drawn.is_misstated(plan) {
      expect ran.exit_code == 2 and ran.stderr.contains(advice)
      expect read_file_bytes("out.raw") is none and read_file("cuts.csv") is none
      return
    }

    output = read_file_bytes("out.raw") else panic("no audio: {ran.stderr}")
    cuts = drawn.read_cuts(read_file("cuts.csv") else panic("no cut list"))
    drawn.check_cuts(plan, cuts)
    drawn.check_pauses(plan, output, cuts)
    drawn.check_edit(output, cuts)
    drawn.check_picture(read_file("edit.edl") else panic("no edit"), cuts)
    drawn.check_report(plan, output, ran.stderr, ran.exit_code)
    summary = ran.stderr
  })

  (cuts, summary)
}

fn broadcast(drawn: Service, plan: Plan) -> List<Cut> { broadcast_with_summary(drawn, plan).0 }

test "any service keeps the rules, whatever its stated running time" (
  studio: Studio,
  parts: Parts,
  error: Misstatement,
  excess: u16,
  min_pause: u8,
) with scenarios {
  drawn = Service(studio, parts)
  _ = broadcast(drawn, Plan {
    source: each(Source.all),
    running_time: drawn.stated_length(error),
    slot: max(drawn.length() - excess, 0),
    min_pause: drawn.samples_in(4 * Int(min_pause)),
  })
}

// The excess, as a percentage of all that the pauses can spare.
type Demand = Int where 0 <= it <= 120

test "a file's pauses share the excess in proportion, or else give all that they can" (
  studio: Studio,
  parts: Parts,
  demand: Demand,
  error: SlightMisstatement,
  min_pause: u8,
) with scenarios {
  // It ends with long speech, in which a forecast would hope for more pauses.
  var drawn = Service(studio, parts)
  drawn.play(:speech, 12_000)

  // A stream with no slot at all shows where the pauses are, and what each can spare.
  no_slot = Plan {
    running_time: drawn.length(),
    slot: 0,
    min_pause: drawn.samples_in(4 * Int(min_pause)),
  }

  spares = broadcast(drawn, no_slot)
  excess = spares.sum(cut => cut.samples) * demand / 100
  plan = Plan {
    ..no_slot,
    source: :file,
    running_time: drawn.stated_length(error),
    slot: drawn.length() - excess,
  }

  drawn.check_shares(plan, spares, broadcast(drawn, plan))
}

type FewCuts = Int where 1 <= it <= 4

test "with a limit on cuts, only the longest pauses share the excess, and a miss says what fits" (
  studio: Studio,
  pauses: [PauseMs; 4],
  parts: Parts,
  demand: Demand,
  max_cuts: FewCuts,
) with scenarios {
  var drawn = Service(studio, parts)
  for pause in pauses {
    drawn.play(:speech, 1000)
    drawn.play(:room, pause)
  }

  no_slot = Plan { running_time: drawn.length(), slot: 0, min_pause: drawn.samples_in(500) }
  spares = broadcast(drawn, no_slot)
  most = spares.sum(cut => cut.samples)
  excess = most * demand / 100
  plan = Plan { ..no_slot, source: :file, slot: drawn.length() - excess, max_cuts }
  ranked = spares.sorted_by(spare => (-spare.frames, spare.first_frame))
  (cuts, summary) = broadcast_with_summary(drawn, plan)
  expect cuts.size <= max_cuts
  drawn.check_shares(plan, ranked.first_items(max_cuts), cuts)

  (_, advised) = summary.cut_text("It would fit with --max-cuts ")
  expect (advised is not none) == (cuts.sum(cut => cut.samples) < excess <= most)
  if advised is some(rest) {
    limit = rest.trim_suffix(".\n").to_int() else panic("expected a limit")
    expect broadcast(drawn, Plan { ..plan, max_cuts: limit }).sum(cut => cut.samples) >= excess
    expect broadcast(drawn, Plan { ..plan, max_cuts: limit - 1 }).sum(cut => cut.samples) < excess
  }
}

fn expect_to_fit(drawn: Service, running_time: Int, excess: Int) {
  plan = Plan { running_time, slot: drawn.length() - excess, min_pause: drawn.samples_in(500) }
  expect broadcast(drawn, plan).sum(cut => cut.samples) >= excess
}

// Eight seconds can spare this many milliseconds, even at one frame a second.
type SmallExcess = Int where 1 <= it <= 2000

test "a long closing pause meets the slot, whatever the stated running time" (
  studio: Studio,
  parts: Parts,
  error: Misstatement,
  excess: SmallExcess,
) with scenarios {
  var drawn = Service(studio, parts)
  drawn.play(:speech, 1000)
  drawn.play(:room, 8000)
  expect_to_fit(drawn, drawn.stated_length(error), drawn.samples_in(excess))
}

test "a long pause before the closing hymn meets the slot" (
  studio: Studio,
  parts: Parts,
  excess: SmallExcess,
) with scenarios {
  var drawn = Service(studio, parts)
  drawn.play(:speech, 1000)
  drawn.play(:room, 8000)
  drawn.play(:speech, 20_000, is_protected: true)
  expect_to_fit(drawn, drawn.length(), drawn.samples_in(excess))
}

type PhraseMs = Int where 2000 <= it <= 4000
type PauseMs = Int where 1000 <= it <= 2000
type Percent = Int where 1 <= it <= 50
data Phrase { speech: PhraseMs, pause: PauseMs, is_prayer: Bool }

// The slot needs this much of the time that the pauses can spare.
fn expect_sermon_to_fit(phrases: [Phrase], video: Video, percent: Percent) {
  var drawn = Service(Studio { rate: 1000, video, encoding: :s16le, channels: 1, line_end: :lf })
  var spare = 0
  for phrase in phrases {
    drawn.play(:speech, phrase.speech, phrase.is_prayer)
    drawn.play(:room, phrase.pause, phrase.is_prayer)
    if not phrase.is_prayer { spare += phrase.pause - 500 }
  }

  drawn.play(:speech, 2000)
  expect_to_fit(drawn, drawn.length(), spare * percent / 100)
}

test "a sermon meets a slot that needs up to half of its spare time" (
  phrases: [Phrase; 30],
  percent: Percent,
) with scenarios {
  expect_sermon_to_fit(phrases, each(:pal, :ntsc), percent)
}

// This misleads the forecast as much as those phrases can.
test "a sermon meets the slot though the preacher speeds up" with scenarios {
  slow = List.filled(5 * each(0..=6), Phrase { speech: 2000, pause: 2000, is_prayer: false })
  brisk = List.filled(30 - slow.size, Phrase { speech: 4000, pause: 1000, is_prayer: false })
  expect_sermon_to_fit(slow + brisk, :ntsc, 50)
}
