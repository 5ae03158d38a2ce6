// The fade-out at the end of the result.
import server/scenarios
import ../recordings { by_turns }
import ../services { FadeOutMs, Parts, Plan, Service, SlightMisstatement, Source, Studio }
import ./command { Setup, edl_of, refusal, seconds_text, sunday, tighten }

with scenarios

// A steady tone, whose samples are still text as it fades.
fn tone(samples: Int) -> List<u8> { "xx<<".repeat(samples / 2).into_bytes() }

test "the end fades to silence, and a fade of 0 is none" {
  (time, ending) = each(
    (
      "0.02",
      "rr66ff00ZZ**NN$$BB\u{1e}\u{1e}66\u{18}\u{18}**\u{12}\u{12}\u{1e}\u{1e}"
        + "\u{c}\u{c}\u{12}\u{12}\u{6}\u{6}\u{6}\u{6}\0\0",
    ),
    ("0", "xx<<".repeat(10)),
  )
  ran = tighten(Setup { audio: tone(200) }, "--slot 1 --fade-out {time}")
  expect ran.exit_code == 0 and ran.stderr.ends_with("The result fits the slot.\n")
  expect ran.audio() == concat([tone(180), ending])
}

test "a stream's fade counts back from its real end" {
  options = "--running-time 0.9 --slot 1 --fade-out 0:00.01 -o -"
  ran = tighten(Setup { audio: tone(400), source: :stream }, options)
  expect ran.exit_code == 0
  expect ran.stdout.bytes == concat([tone(390), "ll00TT$$<<\u{18}\u{18}$$\u{c}\u{c}\u{c}\u{c}\0\0"])
}

// A click at each of these levels, with three silent samples before it.
fn clicks(levels: [u8]) -> List<u8> { levels.flat_map(level => [0, 0, 0, 0, 0, 0, level, level]) }

// The pause is cut from 400 samples to 80, so a fade of 240 reaches back across its join.
fn clicks_with_pause() -> List<u8> { clicks([120; 100]) + clicks([0; 100]) + clicks([120; 20]) }

const across_join = "--slot 0.5 --min-pause 0.08 --fade-out 0.24"

// This is a click's level in that fade, where the result's last click is number 139.
fn faded_clicks(first: Int, end: Int) -> List<u8> {
  clicks(List.filled_by(end - first, offset => u8(2 * (139 - first - offset))))
}

test "the fade covers the result's last samples, across a join" {
  ran = tighten(Setup { audio: clicks_with_pause() }, across_join)
  expect ran.exit_code == 1 and ran.stderr.contains("Couldn't save 0:00:00.060")
  expect ran.audio()
    == clicks([120; 80]) + faded_clicks(80, 100) + clicks([0; 20]) + faded_clicks(120, 140)
}

test "protected passages aren't faded, on either side of a join" {
  cue_sheet = "0.840 0.860 prayer\n0.300 0.340 hymn\n"
  ran = tighten(Setup { audio: clicks_with_pause(), cue_sheet }, across_join)
  expect ran.exit_code == 1 and ran.stderr.contains("Didn't fade 0:00:00.040 of the ending")
  expect ran.audio()
    == clicks([120; 85])
      + faded_clicks(85, 100)
      + clicks([0; 20])
      + faded_clicks(120, 130)
      + clicks([120; 5])
      + faded_clicks(135, 140)
}

test "the fade goes on after a short prayer as if it hadn't been there" {
  setup = Setup { audio: tone(200), cue_sheet: "0.190 0.195 prayer\n" }
  ran = tighten(setup, "--slot 1 --fade-out 0.02 -o -")
  expect ran.exit_code == 0 and ran.stderr.contains("Didn't fade 0:00:00.005")
  expect ran.stdout.bytes == concat([
    tone(180),
    "rr66ff00ZZ**NN$$BB\u{1e}\u{1e}",
    "xx<<xx<<xx",
    "\u{c}\u{c}\u{12}\u{12}\u{6}\u{6}\u{6}\u{6}\0\0",
  ])
}

test "a result that ends in a hymn isn't faded, and the summary says so" {
  setup = Setup { audio: tone(200), cue_sheet: "0.1 9 hymn", source: each(Source.all) }
  ran = tighten(setup, "--slot 1 --fade-out 0.1")
  expect ran.exit_code == 0 and ran.audio() == setup.audio
  expect ran.stderr.lines().last_items(2) == [
    "Didn't fade 0:00:00.100 of the ending, since the cue sheet protects it.",
    "The result fits the slot.",
  ]
}

test "half a sample of fade rounds up, and each channel rounds toward zero" {
  start = "LLRR".repeat(38)
  options = "--running-time 0.04 --slot 1 --channels 2 --fade-out 0.0015"
  ran = tighten(Setup { audio: concat([start, "äAALLRR"]) }, options)
  expect ran.exit_code == 0
  expect ran.audio() == concat([start, [0x62, 0xd2, 0xa0, 0x20, 0, 0, 0, 0]])
}

test "a result that's shorter than the fade follows the same formula" {
  options = "--running-time 0.03 --slot 1 --channels 2 --format s24le --fade-out 0.06"
  ran = tighten(Setup { audio: "xxx\0\0x".repeat(30).into_bytes(), source: :stream }, options)
  levels = List.filled_by(30, sample => u8(58 - 2 * sample))
  expect ran.exit_code == 0
  expect ran.audio() == levels.flat_map(level => [level, level, level, 0, 0, level])
}

test "the longest fade leaves the pauses to be found as they were recorded" {
  options = "--slot 5.4 --min-pause 0.4 --max-cuts 1 --edl - --fade-out 10"
  ran = tighten(Setup { audio: by_turns([1000, 1200, 1000, 2000, 1000]) }, options)
  expect ran.exit_code == 0 and ran.stderr.contains("20 frames in 1 cut")
  expect ran.stdout == edl_of([
    "00:00:00:00 00:00:03:20 00:00:00:00 00:00:03:20",
    "00:00:04:15 00:00:06:05 00:00:03:20 00:00:05:10",
  ])
}

test "a fade that's too long or can't be read is refused by the option's name" {
  time = each("10.001", "10.000001", "1:00", "-1", "soon", "''")
  expect refusal(sunday(), "--fade-out {time}").contains("--fade-out")
}

test "a fade changes only the unprotected samples at the end, and no cut" (
  studio: Studio,
  parts: Parts,
  error: SlightMisstatement,
  excess: u16,
  fade_out_ms: FadeOutMs,
) {
  drawn = Service(studio, parts)
  plan = Plan {
    running_time: drawn.stated_length(error),
    slot: max(drawn.length() - excess, 0),
    min_pause: drawn.samples_in(200),
  }

  setup = Setup { audio: drawn.audio(), cue_sheet: drawn.cue_sheet(), source: each(Source.all) }
  options = "{drawn.options(plan)} --edl -"
  plain = tighten(setup, options)
  faded = tighten(setup, "{options} --fade-out {seconds_text(fade_out_ms)}")
  expect faded.exit_code == plain.exit_code and faded.stdout == plain.stdout
  expect faded.cuts() == plain.cuts()

  length = (fade_out_ms * studio.rate + 500) / 1000
  unfaded =
    drawn.check_fade_out(plain.audio(), faded.audio(), drawn.read_cuts(faded.cuts()), length)

  ms = (unfaded * 1000).ceil_div(studio.rate)
  notice = "Didn't fade 0:00:{(ms / 1000).zero_pad(2)}.{(ms % 1000).zero_pad(3)} of the ending, "
    + "since the cue sheet protects it.\n"
  expect faded.stderr.contains(notice) == (unfaded > 0)
  expect faded.stderr.replace(notice, "") == plain.stderr
}
