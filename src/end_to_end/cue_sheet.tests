// A cue is protected, or else the run is refused. cues.tests has the grammar's finer points.
import server/scenarios
import ../recordings { by_turns }
import ./command { Setup, edl_of, refusal, sunday, tighten }

with scenarios

fn refusal_of(cue_sheet: Str) -> Text { refusal(Setup { ..sunday(), cue_sheet }) }

test "a bad cue sheet stops the run before anything is written" {
  expect refusal_of("1 2 hymn\n\n4 3 prayer\n")
    == "cue sheet, line 3: the cue has to end after it starts"
}

test "a sheet whose lines end in a bare CR still protects its passages" {
  ran = tighten(Setup { ..sunday(), cue_sheet: "# Sunday\r0:01 0:03 prayer\r0:04 0:06 silence\r" })
  expect ran.exit_code == 1 and ran.audio() == sunday().audio
}

test "a cue after a word processor's line break isn't passed over" {
  expect refusal_of("0:04 0:06 silence Remembrance\u{2028}0:01 0:03 prayer\n")
    == "cue sheet, line 1: it has a soft line break or a page break, so use Return there"
}

test "a time such as 12.30 is refused, since it may mean minutes" {
  expect refusal_of("0.01 0.03 prayer\n")
    == "cue sheet, line 1: a time like 12.30 is unclear, so write 12:30 or 0:12.30"
}

test "a second cue on a line isn't taken for a title" {
  expect refusal_of("# Sunday\n0:00 0:01 hymn Be Thou My Vision 0:04 0:06 Prayer\n")
    == "cue sheet, line 2: the title holds another cue, so put each on its own line"
}

test "a cue that's joined onto a title isn't lost" {
  expect refusal_of("# Sunday\n0:00 0:01 prayer Opening0:04 0:06 Prayer\n")
    == "cue sheet, line 2: the title holds another cue, so put each on its own line"
}

test "a verse before a kind is still a title, and a comment is still a comment" {
  setup = Setup {
    audio: by_turns([1000, 2000, 1000, 2000, 1000]),
    cue_sheet: "0:01 0:03 prayer John 3:16 prayer for Psalm 23 hymn\n#0:04 0:06 silence\n",
  }

  ran = tighten(setup, "--slot 6.2 --min-pause 0.4 --edl -")
  expect ran.exit_code == 0 and ran.stderr.contains("20 frames in 1 cut")
  expect ran.stdout == edl_of([
    "00:00:00:00 00:00:04:15 00:00:00:00 00:00:04:15",
    "00:00:05:10 00:00:07:00 00:00:04:15 00:00:06:05",
  ])
}

test "cues may overlap, come in any order and run past the end" {
  setup = Setup {
    audio: by_turns([1000, 4000, 1000, 2000]),
    cue_sheet: "\u{feff}# Sunday\r0:06 0:30 Music Postlude\r2.5 3.5 silence\r0:02 0:03 prayer\r",
  }

  ran = tighten(setup, "--slot 6 --min-pause 0.4 --edl -")
  expect ran.exit_code == 1 and ran.stderr.contains("Couldn't save 0:00:00.320")
  expect ran.stdout == edl_of([
    "00:00:00:00 00:00:01:05 00:00:00:00 00:00:01:05",
    "00:00:01:20 00:00:03:18 00:00:01:05 00:00:03:03",
    "00:00:04:20 00:00:08:00 00:00:03:03 00:00:06:08",
  ])
}
