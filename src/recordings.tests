// Makes recordings for tests.
import random
import ./pcm { Format }
import ./timebase { FrameRate }

pub const mono = Format { encoding: :s16le, channels: 1 }

// Each sound is noise, whose peak is this fraction of full scale.
pub table Sound | divisor: Int {
  speech        | 4
  room          | 500
}

pub type Tenths = Int where 0 <= it <= 25
pub data Part { sound: Sound, tenths: Tenths, extra_ms: u8, is_protected: Bool }

// In milliseconds.
pub fn Part.length(self) -> Int { 50 + 100 * @tenths + @extra_ms }

// Frames a second are `frames` / `seconds`, written out here so as not to rely on Timebase.
pub table Video | rate: FrameRate                          | frames: Int | seconds: Int {
  pal           | FrameRate { nominal: 25 }                | 25          | 1
  film          | FrameRate { nominal: 24 }                | 24          | 1
  ntsc          | FrameRate { nominal: 30, is_ntsc: true } | 30_000      | 1001
  slowest       | FrameRate { nominal: 1 }                 | 1           | 1
  fastest       | FrameRate { nominal: 240 }               | 240         | 1
}

// Plays each sound for so many samples.
pub fn record(sounds: [(Sound, Int)], format: Format = mono) -> List<u8> {
  var rng = random.new(1), audio = List<u8>()
  for (sound, samples) in sounds {
    peak = format.encoding.full_scale() / sound.divisor
    for _ in 0..samples * format.channels {
      format.encoding.put(edit audio, rng.below(2 * peak) - peak)
    }
  }

  audio
}

// Noise in one channel, whose peak is so many decibels below full scale.
pub fn noise(decibels: Int, samples: Int) -> List<u8> {
  peak = (32_767.0 * 10.0.pow(F64(decibels) / 20.0)).to_int() else panic("a level is finite")
  var rng = random.new(1), audio = List<u8>()
  for _ in 0..samples { mono.encoding.put(edit audio, rng.below(2 * peak) - peak) }
  audio
}

// Joins channels of the same length, each of them 16-bit.
pub fn interleave(channels: [List<u8>]) -> List<u8> {
  var audio = List<u8>()
  for at in 0..channels[0].size by 2 {
    for channel in channels { audio.extend(channel[at..at + 2]) }
  }

  audio
}

// Two 16-bit samples of each, spelled as text. They're at about -9, -38, -42 and -60 dB, and
// digital silence.
pub table Level | text: Str {
  loud          | "zz  "
  hum           | "aaad"
  soft          | "aaac"
  room          | "!aaa"
  mute          | "...."
}

pub type Levels = List<(Level, Int)>

// Plays each level for an even number of samples, in one channel.
pub fn play(levels: [(Level, Int)]) -> List<u8> {
  levels.flat_map(((level, samples)) => level.text.repeat(samples / 2).into_bytes())
}

// Plays loud sound and digital silence by turns.
pub fn by_turns(lengths: [Int]) -> List<u8> {
  play(
    List.filled_by(lengths.size, at => (if at % 2 == 0 { Level.loud } else { :mute }, lengths[at]))
  )
}
