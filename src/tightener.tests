import ./cuts { Cut }
import ./pcm { Encoding }
import ./recordings { Part, Sound, Video, interleave, mono, noise, record }
import ./services { FewChannels, saved_before }
import ./timebase { FrameRate, Timebase }

// A sample is a millisecond, and a frame is 40 samples.
fn plain_settings(running_time: Size, slot: Size) -> Settings {
  timebase = Timebase { sample_rate: 1000, frame_rate: FrameRate { nominal: 25 } }
  Settings { format: mono, timebase, running_time, slot, min_pause: 400, margin: 6 }
}

fn tighten(input: [u8], settings: Settings, passages: [Span] = []) -> (List<u8>, Outcome) {
  var tightener = Tightener(settings, Protection(passages)), output = List<u8>(), rest = input
  while rest.size >= tightener.next_frame_bytes() {
    size = tightener.next_frame_bytes()
    output.append(tightener.push(rest[..size], rest[size..]))
    rest = rest[size..]
  }

  (end, outcome) = tightener.finish(rest)
  (output + end, outcome)
}

fn one_pause() -> List<u8> { record([(:speech, 1000), (:room, 2000), (:speech, 1000)]) }

test "a pause gives up the excess, rounded up to a frame" {
  input = one_pause()
  (output, outcome) = tighten(input, plain_settings(4000, 3500))
  [cut] = outcome.list.cuts else panic("expected one cut")
  expect cut.frames == 13 and cut.samples == 520
  expect output[..cut.first_sample * 2] == input[..cut.first_sample * 2]
  expect output[(cut.first_sample + 10) * 2..] == input[(cut.first_sample + 530) * 2..]
}

test "a recording that fits is unchanged" {
  expect tighten(one_pause(), plain_settings(4000, each(4000, 9000))).0 == one_pause()
}

test "an intentional silence is unchanged" {
  passage = Span { start: 1000, end: 3000 }
  expect tighten(one_pause(), plain_settings(4000, 0), [passage]).0 == one_pause()
}

test "a pause at the very end is cut, and part of a frame is kept" {
  input = one_pause() + record([(:room, 2010)])
  (output, outcome) = tighten(input, plain_settings(6010, 0))
  expect outcome.list.cuts.last()
    == Cut { first_frame: 105, frames: 40, first_sample: 4200, samples: 1600 }
  expect outcome.input_samples == 6010
  expect output.ends_with(input.last_items(400))
}

test "a recording that outlasts its running time is still tightened" {
  expect tighten(one_pause(), plain_settings(2000, 2000)).1.list.samples == 1000
}

test "a closing pause makes up an overrun of less than a frame" {
  input = one_pause() + record([(:room, 2010)])
  expect tighten(input, plain_settings(6000, 5000)).1.output_samples() == 4970
}

test "a closing pause gives up what the real length needs, if that's less than was stated" {
  input = record([(:speech, 1000), (:room, 3000)])
  running_time = each(4900, 100_000)
  expect tighten(input, plain_settings(running_time, 4000)).0 == input
  expect tighten(input, plain_settings(running_time, 3000)).1.output_samples() == 3000
}

test "dead air is let out a minute at a time" {
  input = one_pause() + record([(:room, 130_000)])
  cuts = tighten(input, plain_settings(134_000, 0)).1.list.cuts
  expect cuts[1..].map(cut => cut.samples) == [60_000, 60_000, 8800]
}

// Either way, the soft words are the quietest sound in the room's memory until the pause comes.
test "soft words aren't cut with the pause after them, at the start or after a breathless minute" {
  lead_in = each(noise(-12, 2000), one_pause() + noise(-12, 61_000))
  words = lead_in + noise(-34, 3000)
  input = words + noise(-54, 2000) + noise(-12, 1000)
  (output, outcome) = tighten(input, plain_settings(input.size / 2, 0))
  cut = outcome.list.cuts.last() else panic("expected a cut")
  expect cut.first_sample > words.size / 2 and cut.samples == 1600
  expect output.contains(noise(-34, 3000))
}

test "a pause is spared just before a mute, since it could be a voice behind a gate" {
  input = one_pause() + noise(-12, 7000) + List.filled(4000, u8(0))
  expect tighten(input, plain_settings(13_000, 0)).1.list.cuts.map(cut => cut.first_sample)
    == [11_200]
}

type VoiceLevel = Int where -42 <= it <= -6  // The room is at least 12 dB below.
type VoiceMs = Int where 100 <= it <= 2000
type PauseMs = Int where 1000 <= it <= 3000
type Voices = List<(VoiceLevel, VoiceMs)> where 1 <= it.size <= 4
data Phrase { after_breathless_minute: Bool, voices: Voices, pause: PauseMs }
type Phrases = List<Phrase> where it.size <= 4

test "the pauses are cut and the words aren't, however a voice rises and falls" (
  phrases: Phrases,
  is_gated: Bool,
) {
  var input = List<u8>(), pauses = List<Span>()
  for phrase in phrases {
    if phrase.after_breathless_minute { input.append(noise(-6, 61_000)) }
    for (level, ms) in phrase.voices { input.append(noise(level, ms)) }
    pauses.push(Span { start: input.size / 2, end: input.size / 2 + phrase.pause })
    if is_gated {
      input.grow_by(2 * phrase.pause, 0)
    } else {
      input.append(noise(-54, phrase.pause))
    }
  }

  cuts = tighten(input, plain_settings(input.size / 2, 0)).1.list.cuts
  expect cuts.all(cut => pauses.any(pause => pause.holds(cut)))

  // The room is only believed once something much louder has been heard.
  for index, phrase in phrases {
    if is_gated or phrase.voices.any(voice => voice.0 >= -30) {
      expect cuts.any(cut => pauses[index].holds(cut))
    }
  }
}

// What a channel carries while nobody speaks on it. Dither hovers around digital silence.
table Background | level: Int? {
  nothing        | none
  dither         | -83
  room           | -54
  hum            | -32
}

fn Background.play(self, ms: Int) -> List<u8> {
  if @level is some(level) { noise(level, ms) } else { List.filled(2 * ms, u8(0)) }
}

type Backgrounds = List<Background> where 2 <= it.size <= 3
data Speaker { channel: u8, level: VoiceLevel, ms: VoiceMs }
type Speakers = List<Speaker> where 1 <= it.size <= 4
type Exchanges = List<(Speakers, PauseMs)> where 1 <= it.size <= 3

test "the pauses are cut and the words aren't, whatever the other channels carry" (
  backgrounds: Backgrounds,
  exchanges: Exchanges,
) {
  var input = List<u8>(), pauses = List<Span>(), length = 0
  for (speakers, pause) in exchanges {
    // Each exchange opens loudly, so that the room is believed.
    for speaker in [Speaker { channel: 0, level: -6, ms: 400 }].list() + speakers {
      var channels = backgrounds.map(background => background.play(speaker.ms))
      channel = Int(speaker.channel) % channels.size
      level = if backgrounds[channel] is :hum { max(speaker.level, -20) } else { speaker.level }
      channels[channel] = noise(level, speaker.ms)
      input.append(interleave(channels))
      length += speaker.ms
    }

    input.append(interleave(backgrounds.map(background => background.play(pause))))
    pauses.push(Span { start: length, end: length + pause })
    length += pause
  }

  format = Format { ..mono, channels: backgrounds.size }
  cuts = tighten(input, Settings { ..plain_settings(length, 0), format }).1.list.cuts
  expect cuts.all(cut => pauses.any(pause => pause.holds(cut)))
  expect pauses.all(pause => cuts.any(cut => pause.holds(cut)))
}

fn Span.holds(self, cut: Cut) -> Bool {
  @start <= cut.first_sample and cut.first_sample + cut.samples <= @end
}

test "an empty recording stays empty" {
  (output, outcome) = tighten([], plain_settings(4000, 3000))
  expect output.is_empty() and outcome.input_samples == 0
}

test "any service keeps the rules" (
  parts: List<Part>,
  video: Video,
  encoding: Encoding,
  channels: FewChannels,
  excess: u16,
  min_pause: u8,
) {
  // It opens with speech and a pause, so that the room is learned and most runs have cuts.
  var sounds: List<(Sound, Int)> = [(:speech, 1000), (:room, 1000)], length = 2000
  var passages = List<Span>(), untouchable: List<Span> = [Span { start: 0, end: 1000 }]
  for part in parts {
    span = Span { start: length, end: length + part.length() }
    sounds.push((part.sound, span.end - span.start))
    if part.is_protected { passages.push(span) }
    if part.is_protected or part.sound is :speech { untouchable.push(span) }
    length = span.end
  }

  settings = Settings {
    ..plain_settings(length, max(length - excess, 0)),
    format: Format { encoding, channels },
    timebase: Timebase { sample_rate: 1000, frame_rate: video.rate },
    min_pause: 4 * Int(min_pause),
  }

  input = record(sounds, settings.format)
  (output, outcome) = tighten(input, settings, passages.reversed())
  cuts = outcome.list.cuts
  width = encoding.bytes * channels

  // The cuts add up, and go less than a frame past what's needed.
  saved = cuts.sum(cut => cut.samples)
  expect input.size - output.size == saved * width
  expect (saved - excess) * video.frames < 1000 * video.seconds

  // At every cut, the sound is within a sample of the picture.
  var drift = 0
  for cut in cuts {
    offset = cut.first_frame * 1000 * video.seconds - cut.first_sample * video.frames
    drift += cut.frames * 1000 * video.seconds - cut.samples * video.frames
    expect cut.frames > 0 and 0 <= offset < video.frames and 0 <= drift < video.frames
  }

  // Speech and protected passages are intact, and the pause after each is long enough.
  for index, span in untouchable {
    moved = span.start - saved_before(cuts, span.start)
    expect output[moved * width..].starts_with(input[span.start * width..span.end * width])

    next = untouchable.get(index + 1)?.start else length
    removed = saved_before(cuts, next) - saved_before(cuts, span.end)
    expect removed == 0 or next - span.end - removed >= settings.min_pause
  }
}
