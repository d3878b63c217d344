// The SIMD loops that make audio, in place. They use only integers, so every processor gives the
// same samples.

import ./audio { Gain, Weight, full_weight, gain_bits, weight_bits }
import ./pcm
import ./plain

// Rounds away `bits` fractional bits, and saturates, as a vector pack instruction does.
inline fn narrow(scaled: i32, bits: Int) -> i16 {
  require 1 <= bits <= 14

  i16(((scaled + (i32(1) << (bits - 1))) >> bits).clamp(-32_768, 32_767))
}

pub simd fn apply_gain(edit sound: [u8], gain: Gain) {
  claim same as plain.apply_gain

  // A gain that doesn't clip leaves every sample within half a step of its exact value.
  claim if plain.never_clips(plain.samples(old sound), gain) {
    every i, before in plain.samples(old sound) {
      (plain.samples(sound)[i] * 4096 - before * gain).abs() <= 2048
    }
  }

  for i in 0..pcm.count(sound) {
    pcm.set(edit sound, i, narrow(i32(pcm.get(sound, i)) * i32(gain), gain_bits))
  }
}

pub simd fn crossfade(edit sound: [u8], weights: [Weight], other: [u8], other_weights: [Weight]) {
  require other.size == sound.size
  require weights.size == sound.size / 2, other_weights.size == weights.size
  claim same as plain.crossfade

  for i in 0..pcm.count(sound) {
    own = i32(pcm.get(sound, i)) * i32(weights[i])
    sum = own + i32(pcm.get(other, i)) * i32(other_weights[i])
    pcm.set(edit sound, i, narrow(sum, weight_bits))
  }
}

pub simd fn mix_in(edit sound: [u8], other: [u8], weight: Weight) {
  require other.size == sound.size
  claim same as plain.mix_in

  for i in 0..pcm.count(sound) {
    sum = i32(pcm.get(sound, i)) * full_weight + i32(pcm.get(other, i)) * i32(weight)
    pcm.set(edit sound, i, narrow(sum, weight_bits))
  }
}

// Fills `sound` with `looped`, played over and over from its byte `first`.
pub simd fn fill_from_loop(edit sound: [u8], looped: [u8], first: Size) {
  require first < looped.size
  claim same as plain.fill_from_loop

  var done: Size = 0, from = first
  while done < sound.size {
    invariant done == sound.size or from == (first + done) % looped.size

    // So far, copying a run at a time has done what the plain version does by a division each.
    invariant every i in 0..done { sound[i] == looped[(first + i) % looped.size] }

    run = min(sound.size - done, looped.size - from)
    for i in 0..run { sound[done + i] = looped[from + i] }
    done += run
    from = 0
  }
}
