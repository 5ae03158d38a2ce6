fn encode(encoding: Encoding, values: [Int]) -> List<u8> {
  var audio = List<u8>()
  for value in values { encoding.put(edit audio, value) }
  audio
}

test "values are signed and little-endian" {
  expect encode(:s16le, [0x0102, -2]) == [2, 1, 0xfe, 0xff]
  expect encode(:s24le, [0x010203, -2]) == [3, 2, 1, 0xfe, 0xff, 0xff]
}

test "every encoding reads back its whole range" {
  encoding = each(Encoding.all)
  value = each(-encoding.full_scale(), -257, -1, 0, 255, encoding.full_scale() - 1)
  expect encoding.value(encode(encoding, [7, value]), 1) == value
}

test "each channel has its own level, whatever its phase" {
  encoding = each(Encoding.all)
  half = encoding.full_scale() / 2
  (values, expected) = each(
    ([half, 0, -half, 0], [-6.0, -120.0]),
    ([0, half, 0, -half], [-120.0, -6.0]),
    ([half, -half, -half, half], [-6.0, -6.0]),
  )
  levels = Format { encoding, channels: 2 }.levels(encode(encoding, values))
  expect levels.map(level => level.round()) == expected
}

test "a DC offset is silent" {
  mono = Format { encoding: :s16le, channels: 1 }
  expect mono.levels(encode(:s16le, [each(0, 900, -32_768); 100]))[0].round() == -120.0
}

test "each channel crossfades evenly, even from one extreme to the other" {
  stereo = Format { encoding: :s16le, channels: 2 }
  outgoing = encode(:s16le, [400, -32_768, 400, -32_768, 400, -32_768])
  incoming = encode(:s16le, [0, 32_767, 0, 32_767, 0, 32_767])
  expect stereo.crossfade(outgoing, incoming)
    == encode(:s16le, [300, -16_385, 200, -1, 100, 16_383])
}

test "a splice crossfades across the join, and less far if the audio ends" {
  mono = Format { encoding: :s16le, channels: 1 }
  audio = encode(:s16le, [1, 90, 90, 90, 0, 0, 2])
  expect mono.splice(audio, 1, 3, 2) == encode(:s16le, [1, 60, 30, 2])
  expect mono.splice(audio, 1, 5, 2) == encode(:s16le, [1, 46])
}

test "scaling keeps each channel's sign, even at full scale in the longest fade" {
  encoding = each(Encoding.all)
  most = encoding.full_scale()
  sample = encode(encoding, [-most, most - 1, -1])
  expect Format { encoding, channels: 3 }.scale(sample, 3_840_000, 7_680_000)
    == encode(encoding, [-most / 2, most / 2 - 1, 0])
}
