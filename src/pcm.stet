// The raw format of every recording: mono, signed 16-bit, little-endian, with no header.

pub const sample_bytes = 2

// Sound stays in this form from the read to the write, since converting it would take two more
// passes. These functions count its samples, and not its bytes.
pub inline fn count(sound: [u8]) -> Size { sound.size / sample_bytes }

pub inline fn get(sound: [u8], at: Size) -> i16 {
  require at < count(sound)

  i16.wrap(sound.load_le16(at * sample_bytes))
}

pub inline fn set(edit sound: [u8], at: Size, sample: i16) {
  require at < count(sound)

  sound.store_le16(at * sample_bytes, u16.wrap(sample))
}

pub inline fn part(sound: [u8], start: Size, end: Size) -> edit [u8] {
  require start <= end <= count(sound)

  sound[start * sample_bytes..end * sample_bytes]
}

pub fn silence(size: Size) -> List<u8> { List.filled(size * sample_bytes, u8(0)) }

// Tests write their samples as numbers, and convert them with these two.
pub simd fn decode(bytes: [u8]) -> List<i16> {
  require bytes.size % sample_bytes == 0
  claim result.size * sample_bytes == bytes.size

  bytes.load_le16s(bits => i16.wrap(bits))
}

pub simd fn encode(samples: [i16]) -> List<u8> {
  claim result.size == samples.size * sample_bytes

  var bytes = List.filled(samples.size * sample_bytes, u8(0))
  for i, sample in samples { bytes.store_le16(i * sample_bytes, u16.wrap(sample)) }
  bytes
}

expect encode([1, -2, -32_768]) == [1, 0, 0xfe, 0xff, 0, 0x80]

test "samples read back as they were written" (samples: List<i16>) {
  expect decode(encode(samples)) == samples
}
