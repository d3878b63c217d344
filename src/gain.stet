// Chooses the gain that brings a retake to the level of the reading.

import ./audio { Gain, unity_gain }
import ./loudness { Power }
import ./nudge { Nudge, power_ratio }

// `gain` is less than `wanted` if that would clip, or is more than a Gain can hold.
pub data Match { gain: Gain, wanted: Size }

pub fn decibels(gain: Size) -> Text {
  (20.0 * (F64(gain) / F64(unity_gain)).log10()).round_to(2).to_fixed(2)
}

expect decibels(4095) == "0.00" and decibels(4093) == "-0.01"

// Returns the gain that takes a retake, whose speech has the level `own`, to the level `target`
// plus `nudge`. With no target, it's nudged from its own level. None of its samples is further from
// 0 than `peak`.
pub fn matching(peak: u16, own: Power, target: Power?, nudge: Nudge = 0) -> Match {
  require own > 0

  // No sample clips, and the retake is never muted.
  claim every sample: i16 {
    if -Int(peak) <= sample <= peak { -32_768 * 4096 <= Int(sample) * result.gain <= 32_767 * 4096 }
  }

  claim 1 <= result.gain <= result.wanted

  // The retake is no louder than its goal, and one more step would pass that, clip or not fit.
  spec goal = (target else own) * power_ratio(nudge)
  claim result.gain == 1 or own * result.gain * result.gain <= goal
  claim own * (result.gain + 1) * (result.gain + 1) > goal
    or peak * (result.gain + 1) > 32_767 * 4096
    or result.gain == 65_535

  wanted = max(((target else own) * power_ratio(nudge) / own).isqrt(), 1)
  loudest_safe = Int(i16.max_value()) * unity_gain / max(Int(peak), 1)
  Match { gain: Gain(min(wanted, min(loudest_safe, Int(Gain.max_value())))), wanted }
}

test "a gain is the ratio of the amplitudes" {
  expect matching(100, 10_000, 160_000) == Match { gain: 4 * 4096, wanted: 4 * 4096 }
  expect matching(100, 10_000, 2500) == Match { gain: 2048, wanted: 2048 }
  expect matching(100, 10_000, none) == Match { gain: 4096, wanted: 4096 }
}

test "a gain stops short of clipping, and at the ends of its range" {
  expect matching(16_384, 10_000, 160_000) == Match { gain: 8191, wanted: 4 * 4096 }
  expect matching(1, 1, 1 << 30) == Match { gain: 65_535, wanted: 1 << 27 }
  expect matching(32_767, 1 << 30, 1) == Match { gain: 1, wanted: 1 }
}

test "a nudge is added before the gain is rounded or limited" {
  expect matching(16_384, 10_000, 160_000, -12) == Match { gain: 4115, wanted: 4115 }
  expect matching(1, 1, 1024, -12) == Match { gain: 32_923, wanted: 32_923 }
  expect matching(32_767, 1 << 30, 1, 12) == Match { gain: 1, wanted: 1 }
  expect matching(32_767, 1 << 30, 144, 12) == Match { gain: 5, wanted: 5 }
}

test "a nudge takes no gain past clipping or the ends of its range" {
  expect matching(16_384, 10_000, none, 12) == Match { gain: 8191, wanted: 16_306 }
  expect matching(32_768, 1 << 30, 1 << 30, 12) == Match { gain: 4095, wanted: 16_306 }
  expect matching(1, 1, 64, 12) == Match { gain: 65_535, wanted: 130_451 }
  expect matching(32_767, 1 << 30, 100, -12) == Match { gain: 1, wanted: 1 }
}
