// Fades the end of the result to silence. It works on what the filter returns, so it has no say in
// the cuts.
import ./cues { Protection, Span }
import ./pcm { Format }

// Holds back the last `limit` bytes of the result, since a stream may end at any time.
pub type Tail {
  pub readonly limit: Size,
  buffer: List<u8> = [],
  released: Size = 0,  // How much of the buffer has been passed on already.
}

pub fn Tail.new(limit: Size) -> Tail { Tail { limit } }
pub fn Tail.held(self) -> [u8] { @buffer[@released..] }

// Takes more audio, and returns all that's now too far from the end to be faded.
pub fn Tail.push(edit self, take audio: List<u8>) -> List<u8> {
  if @limit == 0 { return audio }

  // Waiting until as much can go as has to be moved keeps the moves in proportion to the audio.
  if @released >= @limit {
    @buffer.remove_range(0, @released)
    @released = 0
  }

  @buffer.extend(audio)
  start = @released
  @released = max(@buffer.size - @limit, start)
  copy @buffer[start..@released]
}

// A fade over the `length` samples before `end`. Its positions are in the result, after the cuts.
pub data Fade { format: Format, length: Size, end: Size, protection: Protection }

// The samples that it covers, which are fewer than `length` if the whole result is.
fn Fade.span(self) -> Span { Span { start: max(@end - @length, 0), end: @end } }

// How many of those it has to leave as they are.
pub fn Fade.protected_samples(self) -> Size {
  span = @span()
  span.end - span.start - @protection.unprotected_samples(span)
}

// Takes the audio that the fade covers. Protected samples come through as they are, even here.
pub fn Fade.apply(self, audio: [u8]) -> List<u8> {
  require audio.size == min(@length, @end) * @format.sample_bytes()

  width = @format.sample_bytes()
  start = @span().start
  var faded = List<u8>()
  for at in start..@end {
    sample = audio[(at - start) * width..][..width]
    if @protection.touches(Span { start: at, end: at + 1 }) {
      faded.extend(sample)
    } else {
      faded.append(@format.scale(sample, @end - 1 - at, @length))
    }
  }

  faded
}
