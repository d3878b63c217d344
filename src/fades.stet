// Equal-power crossfades, which keep two unrelated sounds at a steady loudness as one gives way to
// the other. With straight lines, the background would dip by 3 dB at every cut.

import math { pi }
import ./audio { Curve, Weight, full_weight }
import ./kernels

// A quarter of a sine wave, read at the middle of each sample so that it's the same both ways.
fn equal_power(size: Size) -> Curve {
  claim result.rising.size == size

  rising = List.filled_by(size, i => {
    share = (pi / 2.0 * (F64(i) + 0.5) / F64(size)).sin()
    Weight((share * F64(full_weight)).round().to_int() else panic("a sine is finite"))
  })

  falling = rising.reversed()
  Curve { rising, falling }
}

// Makes `samples` grow out of `other`.
pub fn fade_in(edit samples: [i16], other: [i16]) {
  require samples.size == other.size

  mixed = kernels.crossfade(other, samples, equal_power(samples.size))
  samples.copy_from(mixed)
}

// Makes `samples` give way to `other`.
pub fn fade_out(edit samples: [i16], other: [i16]) {
  require samples.size == other.size

  mixed = kernels.crossfade(samples, other, equal_power(samples.size))
  samples.copy_from(mixed)
}

test "a fade runs from one sound to the other" {
  var entering = [i16(1000); 4], leaving = [i16(1000); 4]
  fade_in(edit entering, [0; 4])
  fade_out(edit leaving, [0; 4])
  expect entering == [195, 556, 831, 981]
  expect leaving == [981, 831, 556, 195]
}

test "the power is steady all through a fade" (size: u8) {
  curve = equal_power(size)
  for i in 0..size {
    power = Int(curve.rising[i]).pow(2) + Int(curve.falling[i]).pow(2)
    expect (power - full_weight.pow(2)).abs() < 2 * full_weight
  }
}
