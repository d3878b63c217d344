// The plain versions of the SIMD functions in kernels.stet. They say what those have to compute,
// and the command never runs them. Keep them free of the kernels' helpers and constants.

import ./audio { Curve, Gain, Weight }

// Divides by `unit`, rounds a half upward, and stops at full scale.
fn to_sample(scaled: Int, unit: Int) -> i16 {
  require unit > 0

  i16((scaled + unit / 2).floor_div(unit).clamp(-32_768, 32_767))
}

pub fn apply_gain(edit samples: [i16], gain: Gain) {
  for i in 0..samples.size { samples[i] = to_sample(Int(samples[i]) * Int(gain), 4096) }
}

pub fn crossfade(outgoing: [i16], incoming: [i16], curve: Curve) -> List<i16> {
  require outgoing.size == curve.rising.size, incoming.size == curve.rising.size

  var mixed = List.filled(outgoing.size, i16(0))
  for i in 0..mixed.size {
    sum = Int(outgoing[i]) * Int(curve.falling[i]) + Int(incoming[i]) * Int(curve.rising[i])
    mixed[i] = to_sample(sum, 16_384)
  }

  mixed
}

pub fn mix_in(edit samples: [i16], sound: [i16], weight: Weight) {
  require sound.size == samples.size

  for i in 0..samples.size {
    samples[i] = to_sample(Int(samples[i]) * 16_384 + Int(sound[i]) * Int(weight), 16_384)
  }
}

pub fn fill_from_loop(edit samples: [i16], sound: [i16], first: Size) {
  require first < sound.size
  claim every i in 0..samples.size { samples[i] == sound[(first + i) % sound.size] }

  for i in 0..samples.size { samples[i] = sound[(first + i) % sound.size] }
}
