// Fades the end of the result to silence. It works on what the filter returns, so it has no say in
// the cuts.
import ./cuts { CutList }
import ./pcm { Format }
import ./protection { Protection, Span }
import ./rules { fades_out, sample_of }

// Holds back the last `limit` bytes of the result, since a stream may end at any time.
pub type Tail {
  pub readonly limit: Size,
  buffer: List<u8> = [],
  released: Size = 0,  // How much of the buffer has been passed on already.
}
  claim @released <= @buffer.size <= @released + @limit

pub fn Tail.new(limit: Size) -> Tail { Tail { limit } }
pub fn Tail.held(self) -> [u8] { @buffer[@released..] }

// Takes more audio, and returns all that's now too far from the end to be faded.
pub fn Tail.push(edit self, take audio: List<u8>) -> List<u8> {
  claim result + @held() == (old self).held() + old audio
  claim @held().size == min((old self).held().size + old audio.size, @limit)

  if @limit == 0 { return audio }

  // Waiting until as much can go as has to be moved keeps the moves in proportion to the audio.
  if @released >= @limit {
    @buffer.remove_range(0, @released)
    @released = 0
  }

  @buffer.extend(audio)
  start = @released
  @released = max(@buffer.size - @limit, start)
  copy @buffer[start..@released]
}

// A fade over the `length` samples before `end`. Its positions are in the result, after the cuts.
pub data FadeOut { format: Format, length: Size, end: Size, protection: Protection }

// The samples that it covers, which are fewer than `length` if the whole result is.
fn FadeOut.span(self) -> Span { Span { start: max(@end - @length, 0), end: @end } }

// How many of those it has to leave as they are.
pub fn FadeOut.protected_samples(self) -> Size {
  span = @span()
  span.end - span.start - @protection.unprotected_samples(span)
}

// The result's sample `at` is right in `faded`, which starts where the fade does, as `audio` does.
spec fn FadeOut.turns(self, audio: [u8], faded: [u8], at: Int) -> Bool {
  before = sample_of(audio, at - @span().start, @format)
  after = sample_of(faded, at - @span().start, @format)
  if @protection.covers(at) {
    after == before
  } else {
    @format.is_scaled(before, after, @end - 1 - at, @length)
  }
}

// Takes the audio that the fade covers. Protected samples come through as they are, even here.
pub fn FadeOut.apply(self, audio: [u8]) -> List<u8> {
  require audio.size == min(@length, @end) * @format.sample_bytes()
  claim result.size == audio.size
  claim every at in @span().start..@end { @turns(audio, result, at) }

  width = @format.sample_bytes()
  start = @span().start
  var faded = List<u8>()
  for at in start..@end {
    invariant faded.size == (at - start) * width
    invariant every done in start..at { @turns(audio, faded, done) }

    sample = audio[(at - start) * width..][..width]
    if @protection.touches(Span { start: at, end: at + 1 }) {
      faded.extend(sample)
    } else {
      faded.append(@format.scale(sample, @end - 1 - at, @length))
    }
  }

  faded
}

// The audio that was `released` from the tail, and then what it `held` once that's been `faded`.
pub proof fn completes(
  fade: FadeOut,
  list: CutList,
  protection: Protection,
  released: [u8],
  held: [u8],
  faded: [u8],
) {
  spec start = fade.span().start
  spec width = fade.format.sample_bytes()

  require released.size + held.size == fade.end * width
  require held.size == min(fade.length, fade.end) * width, faded.size == held.size
  require every at in start..fade.end { fade.turns(held, faded, at) }
  require every at: Int {
    fade.protection.covers(at) == protection.covers_after(list.cuts, at)
  }

  claim fades_out(list, protection, fade.format, fade.length, released + held, released + faded)

  prove every at in start..fade.end {
    sample_of(released + held, at, fade.format) == sample_of(held, at - start, fade.format)
      and sample_of(released + faded, at, fade.format) == sample_of(faded, at - start, fade.format)
  }
}
