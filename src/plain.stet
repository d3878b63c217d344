// The plain versions of the SIMD functions in kernels.stet. They say what those have to compute,
// and the command never runs them. Keep them free of the kernels' helpers and constants.

import ./audio { Gain, Weight }

fn sample(sound: [u8], i: Size) -> Int {
  require i < sound.size / 2

  Int(i16.wrap(sound.load_le16(2 * i)))
}

// Divides by `unit`, rounds a half upward, stops at full scale and stores that as sample `i`.
fn store(edit sound: [u8], i: Size, scaled: Int, unit: Int) {
  require i < sound.size / 2, unit > 0

  sound.store_le16(2 * i, u16.wrap((scaled + unit / 2).floor_div(unit).clamp(-32_768, 32_767)))
}

pub fn apply_gain(edit sound: [u8], gain: Gain) {
  for i in 0..sound.size / 2 { store(edit sound, i, sample(sound, i) * Int(gain), 4096) }
}

pub fn crossfade(edit sound: [u8], weights: [Weight], other: [u8], other_weights: [Weight]) {
  require other.size == sound.size
  require weights.size == sound.size / 2, other_weights.size == weights.size

  for i in 0..sound.size / 2 {
    sum = sample(sound, i) * Int(weights[i]) + sample(other, i) * Int(other_weights[i])
    store(edit sound, i, sum, 16_384)
  }
}

pub fn mix_in(edit sound: [u8], other: [u8], weight: Weight) {
  require other.size == sound.size

  for i in 0..sound.size / 2 {
    store(edit sound, i, sample(sound, i) * 16_384 + sample(other, i) * Int(weight), 16_384)
  }
}

pub fn fill_from_loop(edit sound: [u8], looped: [u8], first: Size) {
  require first < looped.size
  claim every i in 0..sound.size { sound[i] == looped[(first + i) % looped.size] }

  for i in 0..sound.size { sound[i] = looped[(first + i) % looped.size] }
}
