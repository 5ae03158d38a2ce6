// Why the output stays the tightened input as more audio goes through.
part of rules

proof fn all_saved(list: CutList, sample: Int) {
  require every cut in list.cuts { cut.end() <= sample }
  claim saved_before(list.cuts, sample) == list.samples
}

// Says on which side of a sample's start a byte is.
proof fn byte_in_sample(at: Int, sample: Int, width: Int) {
  require at >= 0, width > 0
  claim (at / width >= sample) == (at >= sample * width)
}

// Audio that's passed on unchanged.
pub proof fn keeping(list: CutList, width: Int, history: History, audio: [u8]) {
  require is_tightened(list, width, history.input, history.output)

  spec input = history.input + audio
  spec output = history.output + audio
  claim is_tightened(list, width, input, output)

  prove every at in history.input.size..input.size { comes_through(list, width, input, output, at) }
}

// A pause's audio, which is passed on as `joined` once `cut` has been added to the list.
pub proof fn cutting(
  earlier: CutList,
  list: CutList,
  cut: Cut,
  pause: Pause,
  width: Int,
  history: History,
  audio: [u8],
  joined: [u8],
) {
  spec start = pause.start(list.timebase)
  spec crossfade = list.timebase.sample_rate / 100
  spec input = history.input + audio
  spec output = history.output + joined

  require list.cuts == earlier.cuts + [cut], list.pauses == earlier.pauses + [pause]
  require list.timebase == earlier.timebase, cut.is_inside(pause, list.timebase)
  require is_tightened(earlier, width, history.input, history.output)
  require history.input.size == start * width, input.size == pause.end(list.timebase) * width
  require joined.size == audio.size - cut.samples * width
  require every index in 0..(cut.first_sample - start) * width { joined[index] == audio[index] }
  require every index in (cut.first_sample - start + crossfade) * width..joined.size {
    joined[index] == audio[index + cut.samples * width]
  }

  claim is_tightened(list, width, input, output)

  prove list.samples == earlier.samples + cut.samples
  prove every at in 0..input.size {
    is_cut_or_crossfaded(list, at / width) or comes_through(list, width, input, output, at)
  } by {
    sample = at / width
    byte_in_sample(at, start, width)
    byte_in_sample(at, cut.first_sample, width)
    byte_in_sample(at, cut.end() + crossfade, width)
    if sample < start {
      prove saved_before(list.cuts, sample) == saved_before(earlier.cuts, sample)
      prove if is_cut_or_crossfaded(earlier, sample) { is_cut_or_crossfaded(list, sample) }
    } else {
      all_saved(earlier, sample)
      if sample < cut.first_sample {
        prove saved_before(list.cuts, sample) == earlier.samples
        prove comes_through(list, width, input, output, at)
      } else if sample < cut.end() + crossfade {
        // The cut and its crossfade are the only part that changes.
        prove is_cut_or_crossfaded(list, sample)
      } else {
        prove comes_through(list, width, input, output, at)
      }
    }
  }
}

proof fn frames_in_order(timebase: Timebase, first: Int, second: Int) {
  require first >= 0, second >= 0
  claim if first <= second { timebase.start_of(first) <= timebase.start_of(second) }
}

// A byte is unchanged if its sample is.
proof fn same_sample(format: Format, before: [u8], after: [u8], at: Int) {
  spec width = format.sample_bytes()

  require 0 <= at < before.size, after.size == before.size, before.size % width == 0

  claim if sample_of(after, at / width, format) == sample_of(before, at / width, format) {
    after[at] == before[at]
  }
}
