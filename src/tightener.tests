import ./cuts { Cut }
import ./recordings { Sound, mono, record }
import ./timebase { FrameRate }

// A sample is a millisecond, and a frame is 40 samples.
fn plain_settings(running_time: Size, slot: Size) -> Settings {
  timebase = Timebase { sample_rate: 1000, frame_rate: FrameRate { nominal: 25 } }
  Settings { format: mono, timebase, running_time, slot, min_pause: 400, margin: 6 }
}

fn tighten(input: [u8], settings: Settings, passages: [Span] = []) -> (List<u8>, Outcome) {
  var tightener = Tightener(settings, Protection(passages)), output = List<u8>(), rest = input
  while rest.size >= tightener.next_frame_bytes() {
    size = tightener.next_frame_bytes()
    output.append(tightener.push(rest[..size]))
    rest = rest[size..]
  }

  (end, outcome) = tightener.finish(rest)
  (output + end, outcome)
}

fn one_pause() -> List<u8> { record([(:speech, 1000), (:room, 2000), (:speech, 1000)]) }

test "a pause gives up the excess, rounded up to a frame" {
  input = one_pause()
  (output, outcome) = tighten(input, plain_settings(4000, 3500))
  [cut] = outcome.list.cuts else panic("expected one cut")
  expect cut.frames == 13 and cut.samples == 520
  expect output[..cut.first_sample * 2] == input[..cut.first_sample * 2]
  expect output[(cut.first_sample + 10) * 2..] == input[(cut.first_sample + 530) * 2..]
}

test "a recording that fits is unchanged" {
  expect tighten(one_pause(), plain_settings(4000, each(4000, 9000))).0 == one_pause()
}

test "an intentional silence is unchanged" {
  passage = Span { start: 1000, end: 3000 }
  expect tighten(one_pause(), plain_settings(4000, 0), [passage]).0 == one_pause()
}

test "a pause at the very end is cut, and part of a frame is kept" {
  input = one_pause() + record([(:room, 2010)])
  (output, outcome) = tighten(input, plain_settings(6010, 0))
  expect outcome.list.cuts.last()
    == Cut { first_frame: 105, frames: 40, first_sample: 4200, samples: 1600 }
  expect outcome.input_samples == 6010
  expect output.ends_with(input.last_items(400))
}

test "a recording that outlasts its running time is still tightened" {
  expect tighten(one_pause(), plain_settings(2000, 2000)).1.list.samples == 1000
}

test "dead air is let out a minute at a time" {
  input = one_pause() + record([(:room, 130_000)])
  cuts = tighten(input, plain_settings(134_000, 0)).1.list.cuts
  expect cuts[1..].map(cut => cut.samples) == [60_000, 60_000, 8800]
}

test "an empty recording stays empty" {
  (output, outcome) = tighten([], plain_settings(4000, 3000))
  expect output.is_empty() and outcome.input_samples == 0
}
