// What a whole run has to keep to, as terms for claims. Nothing here is built into the program.
part proofs/rules

import ./cuts { Cut, CutList, Pause }
import ./pcm { Format }
import ./protection { Protection }
import ./timebase { Timebase }

// What a run has been through so far.
pub spec data History {
  input: List<u8> = [],
  output: List<u8> = [],
  was_quiet: List<Bool> = [],  // For each frame, whether it was unprotected and judged quiet.
}

pub spec fn History.after(self, taken: [u8], returned: [u8]) -> History {
  History { ..self, input: @input + taken, output: @output + returned }
}

pub spec fn History.is_pause(self, pause: Pause) -> Bool {
  end = pause.first_frame + pause.frames
  end <= @was_quiet.size and every frame in pause.first_frame..end { @was_quiet[frame] }
}

pub spec fn cuts_only_pauses(list: CutList, history: History) -> Bool {
  every pause in list.pauses { history.is_pause(pause) }
}

// No pause that was cut has a protected sample.
pub spec fn avoids_passages(list: CutList, protection: Protection) -> Bool {
  every pause in list.pauses {
    protection.is_clear(pause.start(list.timebase), pause.end(list.timebase))
  }
}

// With one frame fewer cut, a recording of this length would miss the slot.
pub spec fn cuts_no_more_than_needed(list: CutList, length: Int, slot: Int) -> Bool {
  list.frames == 0 or length - list.timebase.start_of(list.frames - 1) > slot
}

// A cut's crossfade takes the 10 ms after it, and never goes past the end of its pause.
pub spec fn is_cut_or_crossfaded(list: CutList, sample: Int) -> Bool {
  any index, cut in list.cuts {
    cut.first_sample <= sample < cut.end() + list.timebase.sample_rate / 100
      and sample < list.pauses[index].end(list.timebase)
  }
}

pub spec fn saved_before(cuts: [Cut], sample: Int) -> Int {
  cuts.sum(cut => if cut.end() <= sample { cut.samples } else { 0 })
}

// The input's byte `at` is in the output, earlier by just the cuts that are listed before it. A
// sample has `width` bytes.
pub spec fn comes_through(list: CutList, width: Int, input: [u8], output: [u8], at: Int) -> Bool {
  moved = at - saved_before(list.cuts, at / max(width, 1)) * width
  0 <= at < input.size and 0 <= moved < output.size and output[moved] == input[at]
}

// The output is the input without the listed cuts, but for their crossfades.
pub spec fn is_tightened(list: CutList, width: Int, input: [u8], output: [u8]) -> Bool {
  opaque
  width > 0
    and output.size == input.size - list.samples * width
    and (every cut in list.cuts { cut.end() * width <= input.size })
    and every at in 0..input.size {
      is_cut_or_crossfaded(list, at / width) or comes_through(list, width, input, output, at)
    }
}

// So a protected passage is in the output byte for byte, and in its place.
pub proof fn passages_come_through(
  list: CutList,
  width: Int,
  history: History,
  protection: Protection,
  at: Int,
) {
  require is_tightened(list, width, history.input, history.output),
    avoids_passages(list, protection)
  require 0 <= at < history.input.size, protection.covers(at / width)
  claim comes_through(list, width, history.input, history.output, at)

  prove not is_cut_or_crossfaded(list, at / width)
}

// So is a frame that wasn't quiet.
pub proof fn speech_comes_through(
  list: CutList,
  width: Int,
  history: History,
  frame: Size,
  at: Int,
) {
  spec timebase = list.timebase

  require is_tightened(list, width, history.input, history.output), cuts_only_pauses(list, history)
  require frame < history.was_quiet.size, not history.was_quiet[frame]
  require 0 <= at < history.input.size
  require timebase.start_of(frame) <= at / width < timebase.start_of(frame + 1)

  claim comes_through(list, width, history.input, history.output, at)

  prove every pause in list.pauses {
    not (pause.start(timebase) <= at / width < pause.end(timebase))
  } by {
    frames_in_order(timebase, frame + 1, pause.first_frame)
    frames_in_order(timebase, pause.first_frame + pause.frames, frame)
  }

  prove not is_cut_or_crossfaded(list, at / width)
}

pub spec fn sample_of(audio: [u8], at: Int, format: Format) -> [u8] {
  audio.slice(at * format.sample_bytes(), (at + 1) * format.sample_bytes()) else []
}

// What's `written` is what was `tightened`, with the last `length` samples faded unless they're
// protected.
pub spec fn fades_out(
  list: CutList,
  protection: Protection,
  format: Format,
  length: Int,
  tightened: [u8],
  written: [u8],
) -> Bool {
  opaque
  samples = tightened.size / format.sample_bytes()
  written.size == tightened.size
    and tightened.size == samples * format.sample_bytes()
    and every at in 0..samples {
      before = sample_of(tightened, at, format)
      after = sample_of(written, at, format)
      following = samples - 1 - at
      if following >= length or protection.covers_after(list.cuts, at) {
        after == before
      } else {
        format.is_scaled(before, after, following, length)
      }
    }
}

// So the result is as long as it was, and only its last `length` samples differ.
pub proof fn fade_changes_only_the_end(
  list: CutList,
  protection: Protection,
  format: Format,
  length: Size,
  tightened: [u8],
  written: [u8],
  at: Int,
) {
  require fades_out(list, protection, format, length, tightened, written)
  require 0 <= at < tightened.size - length * format.sample_bytes()
  claim written.size == tightened.size and written[at] == tightened[at]

  same_sample(format, tightened, written, at)
}

// No channel of any sample is louder for it.
pub proof fn fade_is_never_louder(
  list: CutList,
  protection: Protection,
  format: Format,
  length: Size,
  tightened: [u8],
  written: [u8],
  at: Int,
  channel: Int,
) {
  require fades_out(list, protection, format, length, tightened, written)
  require 0 <= at < tightened.size / format.sample_bytes(), 0 <= channel < format.channels
  claim format.encoding.stored(sample_of(written, at, format), channel).abs()
    <= format.encoding.stored(sample_of(tightened, at, format), channel).abs()
}

// And a protected passage is still there byte for byte, even if it's the last thing in the result.
pub proof fn passages_are_not_faded(
  list: CutList,
  protection: Protection,
  format: Format,
  length: Size,
  history: History,
  written: [u8],
  at: Int,
) {
  spec width = format.sample_bytes()

  require is_tightened(list, width, history.input, history.output),
    avoids_passages(list, protection)
  require fades_out(list, protection, format, length, history.output, written)
  require 0 <= at < history.input.size, protection.covers(at / width)

  claim comes_through(list, width, history.input, written, at)

  passages_come_through(list, width, history, protection, at)
  saved = saved_before(list.cuts, at / width)
  prove (at - saved * width) / width == at / width - saved
  same_sample(format, history.output, written, at - saved * width)
}
