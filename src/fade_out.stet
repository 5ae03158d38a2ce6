// Fades the end of the result to silence. It works on what the filter returns, so it has no say in
// the cuts.
import ./cuts { CutList }
import ./pcm { Format }
import ./protection { Protection, Span }
import ./rules { avoids_passages, fades_out, sample_of }
import ./settings { Settings }
import ./tightener { Outcome }

// Holds back the last `limit` bytes of the result, since a stream may end at any time.
pub type Tail {
  pub readonly limit: Size,
  buffer: List<u8> = [],
  released: Size = 0,  // How much of the buffer has been passed on already.
}
  claim @released <= @buffer.size <= @released + @limit

pub fn Tail.new(limit: Size) -> Tail { Tail { limit } }
pub fn Tail.held(self) -> [u8] { @buffer[@released..] }

// Takes more audio, and returns all that's now too far from the end to be faded.
pub fn Tail.push(edit self, take audio: List<u8>) -> List<u8> {
  claim result + @held() == (old self).held() + old audio
  claim @held().size == min((old self).held().size + old audio.size, @limit)

  if @limit == 0 { return audio }

  // Waiting until as much can go as has to be moved keeps the moves in proportion to the audio.
  if @released >= @limit {
    @buffer.remove_range(0, @released)
    @released = 0
  }

  @buffer.extend(audio)
  start = @released
  @released = max(@buffer.size - @limit, start)
  copy @buffer[start..@released]
}

// The last of the result's audio, and how many of its samples were protected from the fade.
pub data Ending { audio: List<u8>, unfaded: Size }

// Fades what the tail holds once the filter has finished. The rest was `released` before.
pub fn finish(
  tail: Tail,
  released: ProofOnly<List<u8>>,
  outcome: Outcome,
  settings: Settings,
  protection: Protection,
) -> Ending {
  spec tightened = outcome.history.output

  proved require released + tail.held() == tightened, avoids_passages(outcome.list, protection)
  proved require tightened.size
    == (outcome.input_samples - outcome.list.samples) * settings.format.sample_bytes()

  claim fades_out(
    outcome.list,
    protection,
    settings.format,
    settings.fade_out,
    tightened,
    released + result.audio,
  )

  fade = FadeOut {
    format: settings.format,
    length: settings.fade_out,
    end: outcome.output_samples(),
    protection: protection.after(outcome.list.cuts),
  }

  audio = fade.apply(tail.held())
  proof completes(fade, outcome.list, protection, released, tail.held(), audio)
  Ending { audio, unfaded: fade.protected_samples() }
}

// A fade over the `length` samples before `end`. Its positions are in the result, after the cuts.
data FadeOut { format: Format, length: Size, end: Size, protection: Protection }

// The samples that it covers, which are fewer than `length` if the whole result is.
fn FadeOut.span(self) -> Span { Span { start: max(@end - @length, 0), end: @end } }

// How many of those it has to leave as they are.
fn FadeOut.protected_samples(self) -> Size {
  span = @span()
  span.end - span.start - @protection.unprotected_samples(span)
}

// The result's sample `at` is right in `faded`, which starts where the fade does, as `audio` does.
spec fn FadeOut.turns(self, audio: [u8], faded: [u8], at: Int) -> Bool {
  before = sample_of(audio, at - @span().start, @format)
  after = sample_of(faded, at - @span().start, @format)
  if @protection.covers(at) {
    after == before
  } else {
    @format.is_scaled(before, after, @end - 1 - at, @length)
  }
}

// Takes the audio that the fade covers. Protected samples come through as they are, even here.
fn FadeOut.apply(self, audio: [u8]) -> List<u8> {
  require audio.size == min(@length, @end) * @format.sample_bytes()
  claim result.size == audio.size
  claim every at in @span().start..@end { @turns(audio, result, at) }

  width = @format.sample_bytes()
  start = @span().start
  var faded = List<u8>()
  for at in start..@end {
    invariant faded.size == (at - start) * width
    invariant every done in start..at { @turns(audio, faded, done) }

    sample = audio[(at - start) * width..][..width]
    if @protection.touches(Span { start: at, end: at + 1 }) {
      faded.extend(sample)
    } else {
      faded.append(@format.scale(sample, @end - 1 - at, @length))
    }
  }

  faded
}

// The audio that was `released` from the tail, and then what it `held` once that's been `faded`.
proof fn completes(
  fade: FadeOut,
  list: CutList,
  protection: Protection,
  released: [u8],
  held: [u8],
  faded: [u8],
) {
  spec start = fade.span().start
  spec width = fade.format.sample_bytes()

  require released.size + held.size == fade.end * width
  require held.size == min(fade.length, fade.end) * width, faded.size == held.size
  require every at in start..fade.end { fade.turns(held, faded, at) }
  require every at: Int {
    fade.protection.covers(at) == protection.covers_after(list.cuts, at)
  }

  claim fades_out(list, protection, fade.format, fade.length, released + held, released + faded)

  prove every at in start..fade.end {
    sample_of(released + held, at, fade.format) == sample_of(held, at - start, fade.format)
      and sample_of(released + faded, at, fade.format) == sample_of(faded, at - start, fade.format)
  }
}
