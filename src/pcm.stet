// Raw audio: signed little-endian integers, with the channels interleaved.

pub table Encoding | bytes: Int {
  s16le            | 2
  s24le            | 3
  s32le            | 4
}

pub type Channels = Int where 1 <= it <= 64
pub data Format { encoding: Encoding, channels: Channels }

// The power of -120 dB, which is added so that digital silence has a level too.
const least_power = 1e-12

pub fn Encoding.full_scale(self) -> Int { 1 << (8 * @bytes - 1) }

// The number that's stored at `index`, written out for claims.
pub spec fn Encoding.stored(self, audio: [u8], index: Int) -> Int {
  opaque
  at = index * @bytes
  low = byte(audio, at) + 0x100 * byte(audio, at + 1)
  bits = match self {
    :s16le => low
    :s24le => low + 0x1_0000 * byte(audio, at + 2)
    :s32le => low + 0x1_0000 * byte(audio, at + 2) + 0x100_0000 * byte(audio, at + 3)
  }

  if bits < @full_scale() { bits } else { bits - 2 * @full_scale() }
}

spec fn byte(audio: [u8], at: Int) -> Int { Int(audio.get(at) else 0) }

// Returns the value at `index`, which counts the values of every channel.
pub fn Encoding.value(self, audio: [u8], index: Int) -> Int {
  claim result == @stored(audio, index) and -@full_scale() <= result < @full_scale()

  at = index * @bytes
  var value = Int(i8.wrap(audio[at + @bytes - 1]))
  for offset in reverse 0..@bytes - 1 { value = value * 256 + audio[at + offset] }
  value
}

pub fn Encoding.put(self, edit audio: List<u8>, value: Int) {
  claim audio.size == old audio.size + @bytes

  // The value reads back, and so do those before it.
  spec count = old audio.size / @bytes
  claim every index in 0..count { @stored(audio, index) == @stored(old audio, index) }
  claim if old audio.size == count * @bytes and -@full_scale() <= value < @full_scale() {
    @stored(audio, count) == value
  }

  for offset in 0..@bytes { audio.push(u8.wrap(value >> (8 * offset))) }
}

pub fn Format.sample_bytes(self) -> Int { @encoding.bytes * @channels }

// The RMS level of each channel, in decibels below full scale. Channels aren't mixed, since a voice
// may be on just one of them, or in opposite phase on two.
pub fn Format.levels(self, audio: [u8]) -> List<F64> {
  require audio.size >= @sample_bytes()

  List.filled_by(@channels, channel => 10.0 * (@power(audio, channel) + least_power).log10())
}

// This is the variance, so that a converter's DC offset doesn't count as sound.
fn Format.power(self, audio: [u8], channel: Int) -> F64 {
  samples = audio.size / @sample_bytes()
  var sum = 0.0, sum_of_squares = 0.0
  for sample in 0..samples {
    value = F64(@encoding.value(audio, sample * @channels + channel))
    sum += value
    sum_of_squares += value * value
  }

  // Rounding can take the difference just below zero.
  mean = sum / F64(samples)
  max(sum_of_squares / F64(samples) - mean * mean, 0.0) / F64(@encoding.full_scale()).powi(2)
}

// Removes `removed` samples, starting at sample `at`. What follows is crossfaded with the start of
// what's removed, so the crossfade itself takes no time away.
pub fn Format.splice(
  self,
  audio: [u8],
  at: Size,
  removed: Size,
  longest_crossfade: Size,
) -> List<u8> {
  require (at + removed) * @sample_bytes() <= audio.size
  claim result.size == audio.size - removed * @sample_bytes()

  // But for the crossfade, it's what came before the cut and then what came after.
  claim every index in 0..at * @sample_bytes() { result[index] == audio[index] }
  claim every index in (at + longest_crossfade) * @sample_bytes()..result.size {
    result[index] == audio[index + removed * @sample_bytes()]
  }

  width = @sample_bytes()
  overlap = min(longest_crossfade, audio.size / width - at - removed) * width
  outgoing = audio[at * width..]
  incoming = outgoing[removed * width..]

  var joined = copy audio[..at * width]
  joined.append(@crossfade(outgoing[..overlap], incoming[..overlap]))
  joined.extend(incoming[overlap..])
  joined
}

// Goes evenly from one piece of audio into another of the same length.
fn Format.crossfade(self, outgoing: [u8], incoming: [u8]) -> List<u8> {
  require outgoing.size == incoming.size, outgoing.size % @sample_bytes() == 0
  claim result.size == outgoing.size

  samples = outgoing.size / @sample_bytes()
  var mixed = List<u8>()
  for index in 0..samples * @channels {
    invariant mixed.size == index * @encoding.bytes

    from = @encoding.value(outgoing, index)
    to = @encoding.value(incoming, index)
    @encoding.put(edit mixed, blend(from, to, index / @channels + 1, samples + 1))
  }

  mixed
}

fn blend(from: Int, to: Int, step: Int, steps: Int) -> Int {
  require 0 < step < steps

  // A join is never louder than what it joins, so it can't clip.
  claim min(from, to) <= result <= max(from, to)

  from + (to - from) * step / steps
}

pub spec fn Format.is_scaled(self, sample: [u8], scaled: [u8], part: Int, whole: Int) -> Bool {
  0 <= part < whole and scaled.size == sample.size and every channel in 0..@channels {
    @encoding.stored(scaled, channel) == @encoding.stored(sample, channel) * part / whole
  }
}

// Multiplies every channel of one sample by `part` / `whole`, and rounds toward zero.
pub fn Format.scale(self, sample: [u8], part: Size, whole: Size) -> List<u8> {
  require sample.size == @sample_bytes(), part < whole
  claim @is_scaled(sample, result, part, whole)

  var scaled = List<u8>()
  for channel in 0..@channels {
    invariant scaled.size == channel * @encoding.bytes
    invariant every done in 0..channel {
      @encoding.stored(scaled, done) == @encoding.stored(sample, done) * part / whole
    }

    @encoding.put(edit scaled, @encoding.value(sample, channel) * part / whole)
  }

  scaled
}
