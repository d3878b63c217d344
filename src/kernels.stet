// The SIMD loops that make audio. They use only integers, so every processor gives the same
// samples.

import ./audio { Curve, Gain, Weight, full_weight, gain_bits, weight_bits }
import ./plain

// Rounds away `bits` fractional bits, and saturates, as a vector pack instruction does.
inline fn narrow(scaled: i32, bits: Int) -> i16 {
  require 1 <= bits <= 14

  i16(((scaled + (i32(1) << (bits - 1))) >> bits).clamp(-32_768, 32_767))
}

pub simd fn apply_gain(edit samples: [i16], gain: Gain) {
  claim same as plain.apply_gain

  for i in 0..samples.size { samples[i] = narrow(i32(samples[i]) * i32(gain), gain_bits) }
}

pub simd fn crossfade(outgoing: [i16], incoming: [i16], curve: Curve) -> List<i16> {
  require outgoing.size == curve.rising.size, incoming.size == curve.rising.size
  claim same as plain.crossfade

  var mixed = List.filled(outgoing.size, i16(0))
  for i in 0..mixed.size {
    sum = i32(outgoing[i]) * i32(curve.falling[i]) + i32(incoming[i]) * i32(curve.rising[i])
    mixed[i] = narrow(sum, weight_bits)
  }

  mixed
}

pub simd fn mix_in(edit samples: [i16], sound: [i16], weight: Weight) {
  require sound.size == samples.size
  claim same as plain.mix_in

  for i in 0..samples.size {
    samples[i] = narrow(i32(samples[i]) * full_weight + i32(sound[i]) * i32(weight), weight_bits)
  }
}

// Fills `samples` with `sound`, played over and over from its sample `first`.
pub simd fn fill_from_loop(edit samples: [i16], sound: [i16], first: Size) {
  require first < sound.size
  claim same as plain.fill_from_loop

  var done: Size = 0, from = first
  while done < samples.size {
    invariant done == samples.size or from == (first + done) % sound.size

    // So far, copying a run at a time has done what the plain version does by a division each.
    invariant every i in 0..done { samples[i] == sound[(first + i) % sound.size] }

    run = min(samples.size - done, sound.size - from)
    for i in 0..run { samples[done + i] = sound[from + i] }
    done += run
    from = 0
  }
}
