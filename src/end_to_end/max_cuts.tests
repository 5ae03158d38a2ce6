// The limit on the number of cuts.
import server/scenarios
import ../recordings { by_turns }
import ../services { Demand, Parts, PauseMs, Plan, Service, Studio }
import ./any_service { Broadcast, broadcast }
import ./command { Setup, edl_of, four_pauses, refusal, sunday, tighten }

with scenarios

test "with two cuts, the longest pause and the earlier of the next two share the excess" {
  ran = tighten(four_pauses(), "--min-pause 0.4 --slot 9 --max-cuts 2 -o -")
  expect ran.exit_code == 0 and ran.stderr.contains("30 frames in 2 cuts")
  expect ran.stdout.bytes == by_turns([1000, 800, 1000, 800, 1000, 1200, 1000, 1200, 1000])
}

test "the limit on cuts outranks the slot" {
  ran = tighten(four_pauses(), "--min-pause 0.4 --slot 7.4 --max-cuts 1 --edl -")
  expect ran.exit_code == 1
  expect ran.stderr.ends_with(
    "Couldn't save 0:00:01.200 (30 frames).\nIt would fit with --max-cuts 3.\n"
  )
  expect ran.stdout == edl_of([
    "00:00:00:00 00:00:05:05 00:00:00:00 00:00:05:05",
    "00:00:06:20 00:00:10:05 00:00:05:05 00:00:08:15",
  ])
}

test "a protected silence isn't among the longest pauses" {
  setup = Setup { ..four_pauses(), cue_sheet: "0:05 0:07 silence\n" }
  ran = tighten(setup, "--min-pause 0.4 --slot 9.56 --max-cuts 1 --edl -")
  expect ran.exit_code == 0
  expect ran.stdout == edl_of([
    "00:00:00:00 00:00:01:07 00:00:00:00 00:00:01:07",
    "00:00:01:23 00:00:10:05 00:00:01:07 00:00:09:14",
  ])
}

test "a closing pause is cut only if it's among the longest" {
  (closing, kept) = each((1200, [1000, 400, 1000, 1200]), (1240, [1000, 1200, 1000, 400]))
  audio = by_turns([1000, 1200, 1000, closing])
  ran = tighten(Setup { audio }, "--running-time 4.4 --min-pause 0.4 --slot 1 --max-cuts 1")
  expect ran.exit_code == 1 and ran.audio() == by_turns(kept)
}

test "the parts of a very long pause count separately" {
  audio = by_turns([1000, 130_000, 1000])
  ran = tighten(Setup { audio }, "--min-pause 0.4 --slot 1 --max-cuts 2")
  expect ran.stderr.contains("3,000 frames in 2 cuts")
}

test "one cut takes only a minute of a very long pause, and a miss advises a second" {
  audio = by_turns([1000, 70_000, 1000])
  ran = tighten(Setup { audio }, "--min-pause 0.4 --slot 7 --max-cuts 1 --edl -")
  expect ran.exit_code == 1 and ran.stderr.contains("It would fit with --max-cuts 2.")
  expect ran.stdout == edl_of([
    "00:00:00:00 00:00:01:05 00:00:00:00 00:00:01:05",
    "00:01:01:05 00:01:12:00 00:00:01:05 00:00:12:00",
  ])
}

test "a stream can't have a limit on cuts" {
  expect refusal(Setup { ..sunday(), source: :stream }, "{each("", "-")} --max-cuts 2")
    == "--max-cuts can't know a stream's longest pauses, so name the file"
}

type FewCuts = Int where 1 <= it <= 4

test "with a limit on cuts, only the longest pauses share the excess, and a miss says what fits" (
  studio: Studio,
  pauses: [PauseMs; 4],
  parts: Parts,
  demand: Demand,
  max_cuts: FewCuts,
) {
  var drawn = Service(studio, parts)
  for pause in pauses {
    drawn.play(:speech, 1000)
    drawn.play(:room, pause)
  }

  no_slot = Plan { running_time: drawn.length(), slot: 0, min_pause: drawn.samples_in(500) }
  spares = broadcast(drawn, no_slot).cuts
  most = spares.sum(cut => cut.samples)
  excess = most * demand / 100
  plan = Plan { ..no_slot, source: :file, slot: drawn.length() - excess, max_cuts }
  ranked = spares.sorted_by(spare => (-spare.frames, spare.first_frame))
  Broadcast { cuts, summary } = broadcast(drawn, plan)
  expect cuts.size <= max_cuts
  drawn.check_shares(plan, ranked.first_items(max_cuts), cuts)

  (_, advised) = summary.cut_text("It would fit with --max-cuts ")
  expect (advised is not none) == (cuts.sum(cut => cut.samples) < excess <= most)
  if advised is some(rest) {
    limit = rest.trim_suffix(".\n").to_int() else panic("expected a limit")
    expect broadcast(drawn, Plan { ..plan, max_cuts: limit }).saved() >= excess
    expect broadcast(drawn, Plan { ..plan, max_cuts: limit - 1 }).saved() < excess
  }
}
