// Equal-power crossfades, which keep two unrelated sounds at a steady loudness as one gives way to
// the other. With straight lines, the background would dip by 3 dB at every cut.

import math { pi }
import ./audio { Curve, Span, Weight, full_weight }
import ./kernels
import ./pcm

// A longer fade's weights are worked out as they're needed, so that they take little memory.
const longest_kept = 1 << 18

// A quarter of a sine wave, read at the middle of each sample so that it's the same both ways.
fn rising_weight(at: Size, size: Size) -> Weight {
  share = (pi / 2.0 * (F64(at) + 0.5) / F64(size)).sin()
  Weight((share * F64(full_weight)).round().to_int() else panic("a sine is finite"))
}

// Returns the weights for `part` of a fade that's `size` samples long.
fn equal_power(size: Size, part: Span) -> Curve {
  require part.end <= size
  claim result.rising.size == part.size()

  rising = List.filled_by(part.size(), i => rising_weight(part.start + i, size))
  if part.size() == size { return Curve { falling: rising.reversed(), rising } }
  falling = List.filled_by(part.size(), i => rising_weight(size - 1 - part.start - i, size))
  Curve { rising, falling }
}

// Whether a sound grows out of the other one, or gives way to it.
pub type Direction = enters | leaves

// Nearly every fade has the length that the engineer chose, so that one's weights are kept.
pub type Fader { usual: Curve }

pub fn Fader.new(usual_size: Size) -> Fader {
  size = if usual_size <= longest_kept { usual_size } else { 0 }
  Fader { usual: equal_power(size, Span { start: 0, end: size }) }
}

// Crossfades two sounds, which begin at sample `start` of a fade that's `size` samples long.
pub fn Fader.apply(
  self,
  edit sound: [u8],
  direction: Direction,
  other: [u8],
  start: Size,
  size: Size,
) {
  require other.size == sound.size, start + pcm.count(sound) <= size

  end = start + pcm.count(sound)
  if size == @usual.rising.size {
    blend(edit sound, direction, other, @usual.rising[start..end], @usual.falling[start..end])
  } else {
    curve = equal_power(size, Span { start, end })
    blend(edit sound, direction, other, curve.rising, curve.falling)
  }
}

fn blend(edit sound: [u8], direction: Direction, other: [u8], rising: [Weight], falling: [Weight]) {
  require other.size == sound.size, rising.size == pcm.count(sound), falling.size == rising.size

  match direction {
    :enters => kernels.crossfade(edit sound, rising, other, falling)
    :leaves => kernels.crossfade(edit sound, falling, other, rising)
  }
}

test "a fade runs from one sound to the other" {
  fader = Fader(each(4, 5))
  var entering = pcm.encode([1000; 4]), leaving = pcm.encode([1000; 4])
  fader.apply(edit entering, :enters, pcm.silence(4), 0, 4)
  fader.apply(edit leaving, :leaves, pcm.silence(4), 0, 4)
  expect pcm.decode(entering) == [195, 556, 831, 981]
  expect pcm.decode(leaving) == [981, 831, 556, 195]
}

test "the power is steady all through a fade" (size: u8) {
  curve = equal_power(size, Span { start: 0, end: size })
  for i in 0..size {
    power = Int(curve.rising[i]).pow(2) + Int(curve.falling[i]).pow(2)
    expect (power - full_weight.pow(2)).abs() < 2 * full_weight
  }
}
