// The plain versions of all the SIMD functions. They say what those have to compute, and the
// command never runs them. Keep them free of the SIMD code's helpers and constants.

import ./audio { Gain, Weight }

fn sample(sound: [u8], i: Size) -> Int {
  require i < sound.size / 2

  Int(i16.wrap(sound.load_le16(2 * i)))
}

// Divides by `unit`, rounds a half upward, stops at full scale and stores that as sample `i`.
fn store(edit sound: [u8], i: Size, scaled: Int, unit: Int) {
  require i < sound.size / 2, unit > 0

  sound.store_le16(2 * i, u16.wrap((scaled + unit / 2).floor_div(unit).clamp(-32_768, 32_767)))
}

pub fn apply_gain(edit sound: [u8], gain: Gain) {
  for i in 0..sound.size / 2 { store(edit sound, i, sample(sound, i) * Int(gain), 4096) }
}

pub fn crossfade(edit sound: [u8], weights: [Weight], other: [u8], other_weights: [Weight]) {
  require other.size == sound.size
  require weights.size == sound.size / 2, other_weights.size == weights.size

  for i in 0..sound.size / 2 {
    sum = sample(sound, i) * Int(weights[i]) + sample(other, i) * Int(other_weights[i])
    store(edit sound, i, sum, 16_384)
  }
}

pub fn mix_in(edit sound: [u8], other: [u8], weight: Weight) {
  require other.size == sound.size

  for i in 0..sound.size / 2 {
    store(edit sound, i, sample(sound, i) * 16_384 + sample(other, i) * Int(weight), 16_384)
  }
}

pub fn fill_from_loop(edit sound: [u8], looped: [u8], first: Size) {
  require first < looped.size
  claim every i in 0..sound.size { sound[i] == looped[(first + i) % looped.size] }

  for i in 0..sound.size { sound[i] = looped[(first + i) % looped.size] }
}

// The samples that raw bytes stand for. What's measured is defined on these.
pub spec fn samples(sound: [u8]) -> [i16] {
  claim result.size == sound.size / 2
  claim every i in 0..result.size { result[i] == from_bytes(sound[2 * i], sound[2 * i + 1]) }

  range_list(0, sound.size / 2).map(i => from_bytes(sound[2 * i], sound[2 * i + 1]))
}

spec fn from_bytes(low: u8, high: u8) -> i16 { i16.wrap(u16(low) | u16(high) << 8) }

pub spec fn energy(heard: [i16]) -> Int { heard.sum(value => value * value) }

// The energy of the frame that begins at `start`. All is silent past the end.
pub spec fn frame_energy(heard: [i16], start: Int, frame_size: Int) -> Int {
  require 0 <= start <= heard.size, frame_size > 0

  energy(heard[start..min(start + frame_size, heard.size)])
}

// Whether `peak` is the furthest that any sample is from 0.
pub spec fn is_peak(heard: [i16], peak: Int) -> Bool {
  (every value in heard { -peak <= value <= peak })
    and (peak == 0 or any value in heard { value == peak or value == -peak })
}

// Whether `gain` takes none of the samples past full scale.
pub spec fn never_clips(heard: [i16], gain: Gain) -> Bool {
  every value in heard { -32_768 * 4096 <= value * gain <= 32_767 * 4096 }
}

// Whether the `width` samples from `start` have the least energy of any such window. Of equally
// quiet ones, it has to be the one that starts nearest to `mark`, and then the earliest.
pub spec fn is_quietest(heard: [i16], width: Int, mark: Int, start: Int) -> Bool {
  0 <= width and 0 <= start <= heard.size - width and every other in 0..heard.size - width + 1 {
    (energy(heard[start..start + width]), (start - mark).abs(), start)
      <= (energy(heard[other..other + width]), (other - mark).abs(), other)
  }
}
