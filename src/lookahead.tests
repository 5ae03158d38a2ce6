import ./recordings { Video, mono, noise }

// Having just passed the first frame of this audio.
fn looking_at(audio: [u8], video: Video = :pal) -> Lookahead {
  timebase = Timebase { sample_rate: 1000, frame_rate: video.rate }
  var lookahead = Lookahead(mono, timebase, 6)
  lookahead.advance(audio[2 * timebase.samples_in(1)..])
  lookahead
}

// Noise is about 5 dB below its peak.
const soft_voice = -35.0

test "a gap counts if it's a fifth of a second long, and comes within ten seconds" {
  for (before, gap, counts) in [
    (40, 200, true),
    (40, 160, false),
    (9840, 200, true),
    (9880, 900, false),
  ] {
    audio = noise(-30, before) + noise(-54, gap) + noise(-30, 1000)
    expect looking_at(audio).hears_quieter_than([soft_voice]) == counts
  }
}

test "a gap counts wherever it falls among shorter ones" (runs: List<(Bool, u8)>) {
  var audio = noise(-30, 40), run = 0, longest = 0
  for (is_gap, length) in runs.first_items(40) {
    frames = Int(length) % 6
    audio.append(noise(if is_gap { -54 } else { -30 }, 40 * frames))
    if is_gap { run += frames } else if frames > 0 { run = 0 }
    longest = max(longest, run)
  }

  expect looking_at(audio).hears_quieter_than([soft_voice]) == (longest >= 5)
}

test "a sound that's within the margin isn't quieter" {
  expect not looking_at(noise(-34, 5000)).hears_quieter_than([soft_voice])
}

test "a gate's silence is quieter than any sound, but not than a converter's dither" {
  lookahead = looking_at(List.filled(2000, u8(0)))
  expect lookahead.hears_quieter_than([-89.0]) and not lookahead.hears_quieter_than([-90.0])
}

test "the levels are those of the next frames, given just the audio that's asked for" {
  video = each(Video.all)
  audio = noise(-30, 13_000)
  var lookahead = looking_at(audio, video)
  starts = List.filled_by(
    13 * video.frames / video.seconds + 1,
    frame => 2 * (frame * 1000 * video.seconds / video.frames),
  )
  levels =
    List.filled_by(starts.size - 1, frame => mono.levels(audio[starts[frame]..starts[frame + 1]]))
  for frame in 2..starts.size {
    lookahead.advance(audio[starts[frame]..].first_items(lookahead.bytes()))
    expect lookahead.levels.map(each => copy each)
      == levels[frame..].first_items(10 * video.rate.nominal)
  }
}
