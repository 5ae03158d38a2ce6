// Makes recordings for tests.
import random
import ./pcm { Format }

pub const mono = Format { encoding: :s16le, channels: 1 }

// Each sound is noise, whose peak is this fraction of full scale.
pub table Sound | divisor: Int {
  speech        | 4
  room          | 500
}

// Plays each sound for so many samples.
pub fn record(sounds: [(Sound, Int)], format: Format = mono) -> List<u8> {
  var rng = random.new(1), audio = List<u8>()
  for (sound, samples) in sounds {
    peak = format.encoding.full_scale() / sound.divisor
    for _ in 0..samples * format.channels {
      format.encoding.put(edit audio, rng.below(2 * peak) - peak)
    }
  }

  audio
}
